// What another swap would mean for the contributions from earlier ones. Matching counts none of
// them, so a member and the office are told.
import time
import server/backend { Now, Staff, User }
import ../share/money { Euros }
import ../share/months { Month }
import ./access
import ./account
import ./berlin
import ./schedules
import ./state { State }
import ./swap_rows { Swap }

pub type Effect = ends | still_owed

// `id` is the earlier swap's, and `last_month` is as things stand.
pub data CarryOver {
  key id: Text,
  effect: Effect,
  payer: Text,
  receiver: Text,
  amount: Euros,
  last_month: Month?,
}

// Who would move, and when. Until the office has set a day, that's the soonest that it could be.
pub data Move { member_ids: List<Text>, day: time.Date }

export query mine(user: User, db: State, now: Now) -> List<CarryOver> {
  today = berlin.date(now)
  move = Move { member_ids: [user.id], day: today }
  among(db, access.own_swaps(db, user), move, today)
}

// For both households of a swap that's agreed or approved.
export query into_swap(staff: Staff, db: State, now: Now, id: Text) -> List<CarryOver> {
  next = access.swap(db, User.of_staff(staff), id)
  if not next.stage.holds_flats { return [] }
  today = berlin.date(now)
  among(db, access.agreed_swaps(db, staff), move_in(next, today), today)
}

// The proofs of privacy know that each of `map`'s calls returned, which they don't of
// `filter_map`'s.
fn among(db: State, swaps: [(Text, Swap)], move: Move, today: time.Date) -> List<CarryOver> {
  swaps.map(((id, swap)) => carry_over(db, id, swap, move, today)).filter_map(it => it)
}

pub fn move_in(swap: Swap, today: time.Date) -> Move {
  Move {
    member_ids: [swap.terms.downsizer.member_id, swap.terms.grower.member_id],
    day: swap.moving_day else today,
  }
}

pub fn carry_over(db: State, id: Str, swap: Swap, move: Move, today: time.Date) -> CarryOver? {
  if swap.stage is not :completed { return none }
  (payer_id, receiver_id) = (swap.terms.grower.member_id, swap.terms.downsizer.member_id)
  schedule = try schedules.of(db, id, swap)
  span = schedule.actual
  effect = if move.member_ids.has(receiver_id) and schedule.is_cut_by_move(move.day) {
    Effect.ends
  } else if move.member_ids.has(payer_id) and span.has_any_from(months.of(today.year_month())) {
    Effect.still_owed
  } else {
    return none
  }

  CarryOver {
    id,
    effect,
    payer: account.name_of(db, payer_id),
    receiver: account.name_of(db, receiver_id),
    amount: swap.terms.contribution,
    last_month: span.last,
  }
}
