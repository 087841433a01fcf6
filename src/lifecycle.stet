// Moves swaps and listings from one stage to the next. The callers have checked who is asking.
import calls
import server/backend { Tx }
import ../share/stages { Stage }
import ./notices
import ./state { Listing, State }
import ./swap_rows { Party, Step, Swap }

// Saves a swap at its next stage, and tells each household that didn't take this step.
pub fn advance(edit db: State, edit tx: Tx, id: Str, take swap: Swap, stage: Stage) {
  for member_id in [swap.terms.downsizer.member_id, swap.terms.grower.member_id] {
    if member_id != tx.user_id { notices.tell(edit tx, member_id, :swap_moved(id, stage)) }
  }

  swap.stage = stage
  swap.history.push(Step { stage, at: tx.now, by_id: tx.user_id })
  db.swaps.put(id, swap)
}

// The second household says yes, which takes both flats off the board.
pub fn agree(edit db: State, edit tx: Tx, id: Str, swap: Swap) {
  if not (is_current(db, swap.terms.downsizer) and is_current(db, swap.terms.grower)) {
    fail calls.invalid("One of the listings has changed since this was proposed.")
  }

  advance(edit db, edit tx, id, swap, :agreed)
  lapse_proposals(edit db, edit tx, swap.terms.downsizer.member_id)
  lapse_proposals(edit db, edit tx, swap.terms.grower.member_id)
}

fn is_current(db: State, party: Party) -> Bool { db.home_on_offer(party.member_id) == party.home }

// Ends each proposal that this member has made or been sent, since its terms no longer stand.
pub fn lapse_proposals(edit db: State, edit tx: Tx, member_id: Str) {
  for id in db.swaps.all_with_key(it => it.member, member_id).keys() {
    swap = db.swaps.get(id) else continue
    if swap.stage is :proposed { advance(edit db, edit tx, id, swap, :lapsed) }
  }
}

pub fn take_off_board(edit db: State, edit tx: Tx, member_id: Str, reason: Str) {
  listing = db.listings.get(member_id) else return
  lapse_proposals(edit db, edit tx, member_id)
  db.listings.put(member_id, Listing { ..listing, standing: :sent_back, office_note: reason })
}

pub fn delete_listing(edit db: State, member_id: Str) {
  if db.is_in_agreed_swap(member_id) { panic("a listing outlasts its agreed swap") }
  db.listings.remove(member_id)
  db.contacts.remove(member_id)
}

// Someone who can't sign in can't answer anyone. A swap that's approved is left to the office.
pub fn remove_member(edit db: State, edit tx: Tx, member_id: Str) {
  if db.swaps.all_with_key(it => it.held_member, member_id).keys().first() is some(id)
      and db.swaps.get(id) is some(swap)
      and swap.stage is :agreed {
    advance(edit db, edit tx, id, swap, :called_off)
  }

  take_off_board(edit db, edit tx, member_id, "Your account was disabled for a while.")
}
