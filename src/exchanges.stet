// What the office does with a swap that both households have agreed to.
import calls { Seen }
import time
import server/backend { Now, Staff, Tx, User }
import ../share/stages { Reason, Stage }
import ./access
import ./berlin
import ./lifecycle
import ./notices
import ./schedules
import ./secrets
import ./state { State }
import ./swap_rows { Step, Swap, Terms }
import ./swaps { ShownSwap }

// All that a colleague could have changed since a swap was shown.
pub data Position { key id: Text, stage: Stage, moving_day: time.Date? }

// The newest comes first.
export query list(staff: Staff, db: State) -> List<ShownSwap> {
  user = User.of_staff(staff)
  access.agreed_swaps(db, staff).map(((id, swap)) => swaps.shown(db, user, id, swap))
}

export query today(_: Staff, now: Now) -> time.Date { berlin.date(now) }

fn swap_to_decide(db: State, tx: Tx, seen: Seen<Position>) -> Swap {
  id = seen.value.id
  swap = access.swap_to_decide(db, tx, id)
  if not swap.stage.holds_flats { fail calls.invalid(swap.stage.summary) }
  seen.check_unchanged(Position { id, stage: swap.stage, moving_day: swap.moving_day })
  swap
}

// Approving a swap again changes its moving day.
export mutation approve(
  _: Staff,
  edit db: State,
  edit tx: Tx,
  seen: Seen<Position>,
  moving_day: time.Date,
) {
  swap = swap_to_decide(db, tx, seen)
  access.check_may_settle_move(db, tx, swap, moving_day)
  if swap.moving_day == moving_day { return }
  if moving_day < berlin.date(tx.now) {
    fail calls.invalid("That day has already passed.", field: "moving_day")
  }

  lifecycle.advance(edit db, edit tx, seen.value.id, Swap { ..swap, moving_day }, :approved)
}

export mutation decline(
  _: Staff,
  edit db: State,
  edit tx: Tx,
  seen: Seen<Position>,
  reason: Reason,
) {
  swap = swap_to_decide(db, tx, seen)
  declined = Swap { ..swap, moving_day: none, office_note: reason }
  lifecycle.advance(edit db, edit tx, seen.value.id, declined, :declined)
}

// Neither listing is true once the households have moved, so both go, with their addresses.
export mutation complete(_: Staff, edit db: State, edit tx: Tx, seen: Seen<Position>) {
  swap = swap_to_decide(db, tx, seen)
  if swap.stage is not :approved { fail calls.invalid("This swap has to be approved first.") }
  if swap.moving_day is some(day) {
    access.check_may_settle_move(db, tx, swap, day)
    if not swap.stage.is_handover_due(day, berlin.date(tx.now)) {
      fail calls.invalid("The moving day hasn't come yet.")
    }

    tell_payer(db, edit tx, swap.terms.downsizer.member_id, day)
    tell_payer(db, edit tx, swap.terms.grower.member_id, day)
  }

  lifecycle.advance(edit db, edit tx, seen.value.id, swap, :completed)
  lifecycle.delete_listing(edit db, swap.terms.downsizer.member_id)
  lifecycle.delete_listing(edit db, swap.terms.grower.member_id)
}

// A move ends the contribution that the member gets from their last one, unless that's over by
// then.
fn tell_payer(db: State, edit tx: Tx, member_id: Str, day: time.Date) {
  (id, earlier) = db.last_move(member_id) else return
  if earlier.terms.downsizer.member_id == member_id and schedules.would_end(db, id, earlier, day) {
    notices.tell(edit tx, earlier.terms.grower.member_id, :contribution_ends(id))
  }
}

// ## Taking back a decline

const time_to_take_back = 336h

// A swap can be declined again, so the time says which decline was shown.
pub data Decline { key id: Text, at: Moment }

// Returns none unless the swap was declined, and there's still time to take that back.
fn recent_decline(id: Str, swap: Swap, now: Moment) -> Decline? {
  at = try swap.history.last()?.at
  if swap.stage is :declined and now - at < time_to_take_back { Decline { id, at } } else { none }
}

// The page asks, since the browser's clock may be wrong.
export query has_recent_decline(staff: Staff, db: State, now: Now, id: Text) -> Bool {
  recent_decline(id, access.swap(db, User.of_staff(staff), id), now) is not none
}

export mutation take_back(_: Staff, edit db: State, edit tx: Tx, seen: Seen<Decline>) {
  spec was = (old db).swaps.row(seen.value.id)
  spec step = Step { stage: :agreed, at: old tx.now, by_id: old tx.user_id }

  // It's the same swap, with no moving day or reason, and one more step in its history.
  claim if succeeds {
    was is some(declined)
      and declined.stage is :declined
      and db.swaps.row(seen.value.id) is some(swap)
      and swap.stage is :agreed
      and swap.terms == declined.terms
      and swap.moving_day is none
      and swap.office_note == ""
      and swap.history == declined.history + [step]
  }

  // It can't be completed after a swap that payments would take for a household's next move.
  claim if succeeds and was is some(declined) {
    every later_id: Text {
      if later_id > seen.value.id {
        not secrets.is_move_of(old db, declined.terms.downsizer.member_id, later_id)
          and not secrets.is_move_of(old db, declined.terms.grower.member_id, later_id)
      }
    }
  }

  id = seen.value.id
  swap = access.swap_to_decide(db, tx, id)
  if swap.stage is not :declined { fail calls.invalid(swap.stage.summary) }
  decline = recent_decline(id, swap, tx.now)
    else fail calls.invalid("A decline can only be taken back for 14 days.")
  seen.check_unchanged(decline)
  check_still_stands(db, id, swap)
  lifecycle.take_back_decline(edit db, edit tx, id, swap)

  // No move is added or lost, so no payment changes.
  prove every member_id: Text {
    every month: Int {
      every paid_id: Text {
        schedules.has_moved_again(db, member_id, paid_id, month)
          == schedules.has_moved_again(old db, member_id, paid_id, month)
      }
    }
  } by {
    prove every other_id: Text {
      secrets.is_move_of(db, member_id, other_id) == secrets.is_move_of(old db, member_id, other_id)
    }
  }
}

// The decline freed both households, so either may have gone on to something else.
fn check_still_stands(db: State, id: Text, swap: Swap) {
  Terms { downsizer, grower, .. } = swap.terms
  if db.is_flat_in_agreed_swap(downsizer.home.flat_number)
      or db.is_flat_in_agreed_swap(grower.home.flat_number) {
    fail calls.invalid("One of the flats is now in another agreed swap.")
  }

  // Even if they've moved back since. Payments take a household's moves in the order of the ids.
  if db.move_after(downsizer.member_id, id) is not none
      or db.move_after(grower.member_id, id) is not none {
    fail calls.invalid("One of the households has completed another swap since.")
  }

  // These share their words, so that the office can't tell whether there was a proposal.
  is_unchanged = lifecycle.is_current(db, downsizer) and lifecycle.is_current(db, grower)
  if not is_unchanged or db.someone_said_no_since(id, swap) {
    fail calls.invalid(
      "Since the decline, either a listing has changed or left the board, or one household has said no to the other."
    )
  }
}
