// Who may see and do what. Queries and mutations get their rows from these functions, and don't
// test the user themselves.
import calls
import server/backend { Staff, Tx, User }
import server/private_rows
import ../share/contacts { Contact }
import ./roles
import ./state { Listing, SavedContact, State }

// ## Listings

pub fn own_listing(db: State, user: User) -> Listing? { db.listings.get(user.id) }

pub fn all_listings(db: State, _: Staff) -> List<(Text, Listing)> { db.listings.all().to_list() }

// A change goes by its `tx`, since that's who the rules take the caller to be.
pub fn listing_to_check(db: State, tx: Tx, owner_id: Str) -> Listing {
  roles.check_at_least(tx.role, :staff)
  if owner_id == tx.user_id {
    fail calls.forbidden("A colleague has to check your own listing.")
  }

  db.listings.get(owner_id) else fail calls.not_found("That listing has been deleted.")
}

// ## Addresses

pub fn own_contact(db: State, user: User) -> Contact? {
  claim if result is not none { db.contacts.row(user.id)?.owner == user.id }

  stored = try db.contacts.get(user.id)
  as_contact(try stored.read(private_rows.read_as(user.id)))
}

fn as_contact(saved: SavedContact) -> Contact {
  Contact { street: saved.street, postcode: saved.postcode, phone: saved.phone }
}
