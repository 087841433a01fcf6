// The months in which a swap's contribution is paid.
import ../share/months { Span }
import ./state { State }
import ./swap_rows { Swap }

// `actual` is what's left of the agreed months, if the contribution has been ended early.
pub data Schedule { agreed: Span, actual: Span, office_reason: Text? }

// Returns none if the swap has no contribution, or no moving day.
pub fn of(db: State, id: Str, swap: Swap) -> Schedule? {
  if swap.terms.contribution == 0 { return none }
  agreed = Span.starting(months.first_from(try swap.moving_day), swap.terms.years())
  ending = db.early_ends.get(id)
  actual = ending.map(it => agreed.ending_by(months.of(it.last_month))) else agreed
  Schedule { agreed, actual, office_reason: ending?.reason }
}
