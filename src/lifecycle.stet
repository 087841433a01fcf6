// Moves swaps and listings from one stage to the next. The callers have checked who is asking.
import calls
import server/backend { Tx }
import ../share/stages { Stage }
import ./notices { News }
import ./secrets
import ./state { Listing, State }
import ./swap_rows { Party, Step, Swap, Terms }

// Saves the caller's proposal, and returns its id.
pub fn propose(edit db: State, edit tx: Tx, terms: Terms) -> Text {
  id = tx.new_id()
  history: List<Step> = [Step { stage: :proposed, at: tx.now, by_id: tx.user_id }]
  db.swaps.insert(id, Swap { terms, proposer_id: tx.user_id, stage: :proposed, history })
  tell_households(edit tx, terms, :swap_moved(id, :proposed))
  id
}

pub fn advance(edit db: State, edit tx: Tx, id: Str, swap: Swap, stage: Stage) {
  save_step(edit db, tx, id, swap, stage)
  tell_households(edit tx, swap.terms, :swap_moved(id, stage))
}

fn save_step(edit db: State, tx: Tx, id: Str, swap: Swap, stage: Stage) {
  db.swaps.put(id, swap.after(Step { stage, at: tx.now, by_id: tx.user_id }))
}

// Whoever took the step knows of it already.
fn tell_households(edit tx: Tx, terms: Terms, news: News) {
  claim tx.user_id == old tx.user_id and tx.role == old tx.role

  for member_id in [terms.downsizer.member_id, terms.grower.member_id] {
    if member_id != tx.user_id { notices.tell(edit tx, member_id, news) }
  }
}

// The second household says yes.
pub fn agree(edit db: State, edit tx: Tx, id: Str, swap: Swap) {
  clear_way_to_agree(edit db, edit tx, id, swap.terms)
  advance(edit db, edit tx, id, swap, :agreed)
}

// The swap is agreed again, and waits for the office as if it hadn't decided.
pub fn take_back_decline(edit db: State, edit tx: Tx, id: Str, declined: Swap) {
  clear_way_to_agree(edit db, edit tx, id, declined.terms)
  save_step(edit db, tx, id, Swap { ..declined, moving_day: none, office_note: "" }, :agreed)
  tell_households(edit tx, declined.terms, :decline_taken_back(id))
}

// An agreement takes both flats off the board, so their other proposals lapse.
fn clear_way_to_agree(edit db: State, edit tx: Tx, id: Str, terms: Terms) {
  lapse_proposals(edit db, edit tx, terms.downsizer.member_id, keep: id)
  lapse_proposals(edit db, edit tx, terms.grower.member_id, keep: id)
  if not (is_current(db, terms.downsizer) and is_current(db, terms.grower)) {
    fail calls.invalid("One of the listings has changed since this was proposed.")
  }
}

pub fn is_current(db: State, party: Party) -> Bool {
  db.home_on_offer(party.member_id) == party.home
}

// Ends each proposal that this member has made or been sent, since its terms no longer stand.
pub fn lapse_proposals(edit db: State, edit tx: Tx, member_id: Str, keep: Str = "") {
  // The proofs about rules and privacy need to know that this does nothing else.
  claim only_lapsed(old db, db)
  claim holds_the_same(old db, db)
  claim tx.user_id == old tx.user_id and tx.role == old tx.role

  for swap_id in db.swaps.all_with_key(it => it.member, member_id).keys() {
    invariant only_lapsed(old db, db)
    invariant tx.user_id == old tx.user_id and tx.role == old tx.role

    swap = db.swaps.get(swap_id) else panic("no swap is ever deleted")
    if swap.stage is :proposed and swap_id != keep {
      advance(edit db, edit tx, swap_id, swap, :lapsed)
    }
  }
}

spec fn only_lapsed(before: State, after: State) -> Bool {
  identical(after, State { ..before, swaps: after.swaps })
    and every id: Text { is_same_or_lapsed(before.swaps.row(id), after.swaps.row(id)) }
}

spec fn holds_the_same(before: State, after: State) -> Bool {
  (every number: Int {
    secrets.is_flat_in_agreed_swap(after, number) == secrets.is_flat_in_agreed_swap(before, number)
  })
    and (every id: Text {
      secrets.is_in_agreed_swap(after, id) == secrets.is_in_agreed_swap(before, id)
    })
}

spec fn is_same_or_lapsed(before: Swap?, after: Swap?) -> Bool {
  identical(before, after)
    or (before is some(was)
      and after is some(now)
      and was.stage is :proposed
      and identical(now, Swap { ..was, stage: :lapsed, history: now.history })
      and (was.history.is_empty() or now.history.first() == was.history.first()))
}

pub fn take_off_board(edit db: State, edit tx: Tx, member_id: Str, reason: Str) {
  listing = db.listings.get(member_id) else return
  lapse_proposals(edit db, edit tx, member_id)
  db.listings.put(member_id, Listing { ..listing, standing: :sent_back, office_note: reason })
}

fn check_listing_may_change(db: State, member_id: Str) {
  if db.is_in_agreed_swap(member_id) {
    fail calls.invalid("Your listing can't change while it's in an agreed swap.")
  }
}

pub fn save_listing(edit db: State, member_id: Str, listing: Listing) {
  check_listing_may_change(db, member_id)
  db.listings.put(member_id, listing)
}

pub fn delete_listing(edit db: State, member_id: Str) {
  check_listing_may_change(db, member_id)
  db.listings.remove(member_id)
  db.contacts.remove(member_id)
}

// Someone who can't sign in can't answer anyone. A swap that's approved is left to the office.
pub fn remove_member(edit db: State, edit tx: Tx, member_id: Str) {
  if db.swaps.all_with_key(it => it.held_member, member_id).keys().first() is some(id)
      and db.swaps.get(id) is some(swap)
      and swap.stage is :agreed {
    advance(edit db, edit tx, id, swap, :called_off)
  }

  take_off_board(edit db, edit tx, member_id, "Your account was disabled for a while.")
}
