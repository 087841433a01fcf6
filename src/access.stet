// Who may see and do what. Queries and mutations get their rows from these functions, and don't
// test the user themselves.
import server/backend { User }
import server/private_rows
import ../share/contacts { Contact }
import ./state { Listing, SavedContact, State }

pub fn own_listing(db: State, user: User) -> Listing? { db.listings.get(user.id) }

pub fn own_contact(db: State, user: User) -> Contact? {
  claim if result is not none { db.contacts.row(user.id)?.owner == user.id }

  stored = try db.contacts.get(user.id)
  as_contact(try stored.read(private_rows.read_as(user.id)))
}

fn as_contact(saved: SavedContact) -> Contact {
  Contact { street: saved.street, postcode: saved.postcode, phone: saved.phone }
}
