// The tests that `State.rules` makes of every change. NOTES.md has the rules in a user's words.
// They repeat what the mutations check, and share no helper with them, so one slip can't fool both.
import server/saved_state { Tx }
import ./roles { Role }
import ./state { State }

fn is_office(tx: Tx) -> Bool { tx.role >= Role.staff.rank() }

pub fn only_own_name(before: State, after: State, tx: Tx) -> Bool {
  is_office(tx) or after.names.all_changes(before.names, (id, _, _) => id == tx.user_id)
}

// ## Listings

pub fn only_own_listing(before: State, after: State, tx: Tx) -> Bool {
  after.listings.all_changes(before.listings, (owner_id, old_row, new_row) => {
    owner_id == tx.user_id or (is_office(tx) and old_row?.home == new_row?.home)
  })
}

pub fn only_own_contact(before: State, after: State, tx: Tx) -> Bool {
  after.contacts.all_changes(before.contacts, (owner_id, _, new_row) => {
    owner_id == tx.user_id and (new_row is none or new_row?.owner == owner_id)
  })
}

// The check is of one flat number, so it doesn't carry over to another.
pub fn office_checks_listings(before: State, after: State, tx: Tx) -> Bool {
  after.listings.all_changes(before.listings, (owner_id, old_row, new_row) => {
    listing = new_row else return true
    was_checked = old_row is some(earlier)
      and earlier.standing.is_checked
      and earlier.home.flat_number == listing.home.flat_number
    not listing.standing.is_checked or was_checked or (is_office(tx) and owner_id != tx.user_id)
  })
}
