// A member's own listing.
import calls { Edit, Seen }
import server/backend { Tx, User }
import server/private_rows { Private }
import ../share/contacts { Contact }
import ../share/homes { Home }
import ../share/stages { Standing }
import ./access
import ./state { Listing, SavedContact, State }

// All that a member fills in.
pub data Details { home: Home, contact: Contact }

pub data OwnListing { details: Details, standing: Standing, office_note: Text }

export query mine(user: User, db: State) -> OwnListing? {
  listing = try access.own_listing(db, user)
  OwnListing {
    details: details_of(db, user, listing),
    standing: listing.standing,
    office_note: listing.office_note,
  }
}

fn details_of(db: State, user: User, listing: Listing) -> Details {
  contact = access.own_contact(db, user) else panic("a listing is saved with its contact")
  Details { home: listing.home, contact }
}

fn save_contact(edit db: State, owner_id: Str, contact: Contact) {
  Contact { street, postcode, phone } = contact
  db.contacts.put(owner_id, Private(owner_id, SavedContact { street, postcode, phone }))
}

fn existing(db: State, user: User) -> Listing {
  access.own_listing(db, user) else fail calls.not_found("Your listing has been deleted.")
}

export mutation create(user: User, edit db: State, edit tx: Tx, details: Details) {
  if db.listings.has(user.id) { fail calls.invalid("You've already listed your flat.") }
  email = tx.members.get(user.id)?.name else panic("the caller has an account")
  db.listings.insert(user.id, Listing { email, home: details.home, sent_at: tx.now })
  save_contact(edit db, user.id, details.contact)
}

export mutation update(user: User, edit db: State, edit tx: Tx, change: Edit<Details>) -> Details {
  var listing = existing(db, user)
  details = change.over(details_of(db, user, listing))
  if listing.standing is :sent_back or details.home.flat_number != listing.home.flat_number {
    listing.standing = :unchecked
    listing.sent_at = tx.now
  }

  listing.home = details.home
  db.listings.put(user.id, listing)
  save_contact(edit db, user.id, details.contact)
  details
}

export mutation set_paused(user: User, edit db: State, is_paused: Bool) {
  var listing = existing(db, user)
  if not listing.standing.is_checked {
    fail calls.invalid("The office hasn't put your listing on the board.")
  }

  listing.standing = if is_paused { :paused } else { :on_board }
  db.listings.put(user.id, listing)
}

export mutation delete(user: User, edit db: State, seen: Seen<Details>) {
  listing = access.own_listing(db, user) else return
  seen.check_unchanged(details_of(db, user, listing))
  db.listings.remove(user.id)
  db.contacts.remove(user.id)
}
