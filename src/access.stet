// Who may see and do what. Queries and mutations get their rows from these functions, and don't
// test the user themselves.
import calls
import time
import server/backend { Staff, Tx, User }
import server/private_rows
import ../share/contacts { Contact }
import ../share/homes { Home }
import ./roles { Role }
import ./schedules
import ./secrets { is_party }
import ./state { Listing, SavedContact, State }
import ./swap_rows { Swap }

fn is_office(user: User) -> Bool { user.role >= Role.staff.rank() }

// ## Listings

pub fn own_listing(db: State, user: User) -> Listing? { db.listings.get(user.id) }

pub fn all_listings(db: State, _: Staff) -> List<(Text, Listing)> { db.listings.all().to_list() }

// A change goes by its `tx`, since that's who the rules take the caller to be.
pub fn listing_to_check(db: State, tx: Tx, owner_id: Str) -> Listing {
  roles.check_at_least(tx.role, :staff)
  if owner_id == tx.user_id {
    fail calls.forbidden("A colleague has to check your own listing.")
  }

  db.listings.get(owner_id) else fail no_such_listing()
}

// Someone whose account is disabled can't sign in to delete their listing, so the office may.
pub fn listing_to_delete(db: State, tx: Tx, owner_id: Str) -> Listing {
  roles.check_at_least(tx.role, :staff)
  if tx.members.get(owner_id)?.disabled != true {
    fail calls.forbidden("The office can only delete the listing of a disabled account.")
  }

  db.listings.get(owner_id) else fail no_such_listing()
}

fn no_such_listing() -> calls.CallError { calls.not_found("That listing has been deleted.") }

// ## The board
// These homes are whole, for matching. board.stet sends only the part that members may see.

// The user's own home, if the office has checked it.
pub fn checked_home(db: State, user: User) -> Home? {
  listing = try db.listings.get(user.id)
  if listing.standing.is_checked { listing.home } else { none }
}

fn may_see_board(db: State, user: User) -> Bool {
  is_office(user) or checked_home(db, user) is not none
}

// Everyone else's homes that are on offer, by their owners' ids.
pub fn board(db: State, user: User) -> List<(Text, Home)>? {
  claim if result is some(rows) {
    every id: Text {
      (id != user.id and secrets.on_offer(db, id) is not none) == rows.any(row => row.0 == id)
    }
  }

  if not may_see_board(db, user) { return none }
  db.homes_on_offer().filter(((id, _)) => id != user.id)
}

pub fn home_on_board(db: State, user: User, owner_id: Str) -> Home {
  if may_see_board(db, user) and owner_id != user.id and db.home_on_offer(owner_id) is some(home) {
    return home
  }

  fail calls.not_found("That flat isn't on the board any more.")
}

// ## Swaps

// The newest comes first.
pub fn own_swaps(db: State, user: User) -> List<(Text, Swap)> {
  db.swaps.all_with_key(it => it.member, user.id).reversed().to_list()
}

// The newest comes first.
pub fn own_swaps_with(db: State, user: User, other_id: Str) -> List<(Text, Swap)> {
  db.swaps.all_with_key(it => it.pair, (user.id, other_id)).reversed().to_list()
}

pub fn own_swap(db: State, user: User, id: Str) -> Swap {
  if db.swaps.get(id) is some(found) and found.terms.involves(user.id) { return found }
  fail no_such_swap()
}

// The office hears of a swap only once both households have agreed to it.
pub fn swap(db: State, user: User, id: Str) -> Swap {
  if db.swaps.get(id) is some(found) and may_see_swap(user, found) { return found }
  fail no_such_swap()
}

// The newest comes first.
pub fn agreed_swaps(db: State, _: Staff) -> List<(Text, Swap)> {
  db.swaps.all().reversed().to_list().filter(((_, found)) => found.stage.was_agreed)
}

pub fn swap_to_decide(db: State, tx: Tx, id: Str) -> Swap {
  roles.check_at_least(tx.role, :staff)
  found = db.swaps.get(id) else fail no_such_swap()
  if not found.stage.was_agreed { fail no_such_swap() }
  if found.terms.involves(tx.user_id) {
    fail calls.forbidden("A colleague has to decide on your own swap.")
  }

  found
}

// A receiver's next move ends their contribution, so its payer has an interest in the day.
pub fn check_may_settle_move(db: State, tx: Tx, found: Swap, day: time.Date) {
  if schedules.would_shorten(db, tx.user_id, found.terms, day) {
    fail calls.forbidden(
      "A colleague has to do this, since that moving day would shorten a contribution that you pay."
    )
  }
}

fn no_such_swap() -> calls.CallError { calls.not_found("There's no such swap.") }

fn may_see_swap(user: User, found: Swap) -> Bool {
  found.terms.involves(user.id) or (is_office(user) and found.stage.was_agreed)
}

// Someone who works in the office is just a household in a swap of their own.
pub fn may_see_costs(user: User, found: Swap, owner_id: Str) -> Bool {
  owner_id == user.id or (is_office(user) and not found.terms.involves(user.id))
}

pub fn may_see_identity(user: User, found: Swap, owner_id: Str) -> Bool {
  owner_id == user.id or found.stage.was_agreed
}

// ## Addresses

pub fn own_contact(db: State, user: User) -> Contact? {
  claim if result is not none { db.contacts.row(user.id)?.owner == user.id }

  stored = try db.contacts.get(user.id)
  as_contact(try stored.read(private_rows.read_as(user.id)))
}

// The only way to another household's address.
pub fn contact_in_swap(db: State, user: User, swap_id: Str, owner_id: Str) -> Contact? {
  claim if result is not none {
    db.contacts.row(owner_id)?.owner == owner_id
      and db.swaps.row(swap_id) is some(agreed)
      and agreed.stage is :agreed | :approved
      and is_party(agreed, owner_id)
      and (is_party(agreed, user.id) or user.role >= Role.staff.rank())
  }

  found = try db.swaps.get(swap_id)
  if not (found.stage.holds_flats and found.terms.involves(owner_id)) { return none }
  if not may_see_swap(user, found) { return none }
  stored = try db.contacts.get(owner_id)
  as_contact(try stored.read(private_rows.read_as(owner_id)))
}

fn as_contact(saved: SavedContact) -> Contact {
  Contact { street: saved.street, postcode: saved.postcode, phone: saved.phone }
}
