// A member's own listing.
import calls { Edit, Seen }
import server/backend { Tx, User }
import server/private_rows { Private }
import ../share/contacts { Contact }
import ../share/homes { Flat, Home }
import ../share/stages { Standing }
import ./access
import ./lifecycle
import ./rules
import ./state { Listing, SavedContact, State }

// All that a member fills in.
pub data Details { home: Home, contact: Contact }

pub data OwnListing {
  details: Details,
  standing: Standing,
  office_note: Text,
  is_in_agreed_swap: Bool,
}

export query mine(user: User, db: State) -> OwnListing? {
  listing = try access.own_listing(db, user)
  OwnListing {
    details: details_of(db, user, listing),
    standing: listing.standing,
    office_note: listing.office_note,
    is_in_agreed_swap: db.is_in_agreed_swap(user.id),
  }
}

fn details_of(db: State, user: User, listing: Listing) -> Details {
  contact = access.own_contact(db, user) else panic("a listing is saved with its contact")
  Details { home: listing.home, contact }
}

fn save_contact(edit db: State, owner_id: Str, contact: Contact) {
  Contact { street, postcode, phone } = contact
  db.contacts.put(owner_id, Private(owner_id, SavedContact { street, postcode, phone }))
}

// The details are saved as they were sent, and the address goes into no name or listing, where
// others might see it.
spec fn saves(before: State, after: State, owner_id: Str, details: Details) -> Bool {
  Contact { street, postcode, phone } = details.contact
  earlier = before.listings.row(owner_id)
  identical(
    after.contacts.row(owner_id),
    some(Private(owner_id, SavedContact { street, postcode, phone })),
  )
    and identical(after.names, before.names)
    and after.listings.differs_only_at(before.listings, owner_id)
    and after.listings.row(owner_id) is some(listing)
    and listing.home == details.home
    and listing.office_note == (earlier?.office_note else "")
    and (if earlier is some(was) { listing.email == was.email })
}

fn existing(db: State, user: User) -> Listing {
  access.own_listing(db, user) else fail calls.not_found("Your listing has been deleted.")
}

export mutation create(user: User, edit db: State, edit tx: Tx, details: Details) {
  claim if succeeds { saves(old db, db, user.id, details) }

  if db.listings.has(user.id) { fail calls.invalid("You've already listed your flat.") }

  email = tx.members.get(user.id)?.name else panic("the caller has an account")
  lifecycle.save_listing(edit db, user.id, Listing { email, home: details.home, sent_at: tx.now })
  save_contact(edit db, user.id, details.contact)
}

// The office checks the flat number, the current rent, and all of the flat but its description.
fn needs_new_check(saved: Home, changed: Home) -> Bool {
  changed.flat_number != saved.flat_number
    or changed.current_rent != saved.current_rent
    or changed.flat != Flat { ..saved.flat, description: changed.flat.description }
}

export mutation update(user: User, edit db: State, edit tx: Tx, change: Edit<Details>) -> Details {
  claim if succeeds { saves(old db, db, user.id, result) }

  // A checked listing stays as it stood, unless one of the facts that were checked has changed.
  claim if succeeds and (old db).listings.row(user.id) is some(was) and was.standing.is_checked {
    db.listings.row(user.id)?.standing
      == if rules.has_same_facts(was.home, result.home) { was.standing } else { :unchecked }
  }

  var listing = existing(db, user)
  details = change.over(details_of(db, user, listing))
  if listing.standing is :sent_back or needs_new_check(listing.home, details.home) {
    listing.standing = :unchecked
    listing.sent_at = tx.now
  }

  if details.home != listing.home { lifecycle.lapse_proposals(edit db, edit tx, user.id) }
  listing.home = details.home
  lifecycle.save_listing(edit db, user.id, listing)
  save_contact(edit db, user.id, details.contact)
  details
}

export mutation set_paused(user: User, edit db: State, edit tx: Tx, is_paused: Bool) {
  var listing = existing(db, user)
  if not listing.standing.is_checked {
    fail calls.invalid("The office hasn't put your listing on the board.")
  }

  if is_paused { lifecycle.lapse_proposals(edit db, edit tx, user.id) }
  listing.standing = if is_paused { :paused } else { :on_board }
  lifecycle.save_listing(edit db, user.id, listing)
}

export mutation delete(user: User, edit db: State, edit tx: Tx, seen: Seen<Details>) {
  seen.check_unchanged(details_of(db, user, existing(db, user)))
  lifecycle.lapse_proposals(edit db, edit tx, user.id)
  lifecycle.delete_listing(edit db, user.id)
}
