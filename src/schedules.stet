// The months in which a swap's contribution is paid.
import ../share/months { Month, Span }
import ./state { State }
import ./swap_rows { Swap }

// `actual` is what's left of the agreed months, if the contribution has been ended early.
pub data Schedule { agreed: Span, actual: Span, office_reason: Text?, has_receiver_moved: Bool }

// Returns none if the swap has no contribution, or no moving day.
pub fn of(db: State, id: Str, swap: Swap) -> Schedule? {
  if swap.terms.contribution == 0 { return none }
  agreed = Span.starting(months.first_from(try swap.moving_day), swap.terms.years())
  ending = db.early_ends.get(id)
  allowed = ending.map(it => agreed.ending_by(months.of(it.last_month))) else agreed
  actual =
    receivers_next_start(db, id, swap).map(start => allowed.ending_by(start - 1)) else allowed
  Schedule { agreed, actual, office_reason: ending?.reason, has_receiver_moved: actual != allowed }
}

// The first month of the next swap that the receiver completed. It's looked up, and not saved at
// that handover, so that it also covers the handovers that an earlier release recorded.
fn receivers_next_start(db: State, id: Str, swap: Swap) -> Month? {
  (_, next) = try db.move_after(swap.terms.downsizer.member_id, id)
  months.first_from(try next.moving_day)
}
