// The months in which a swap's contribution is paid.
import ../share/months { Span }
import ./swap_rows { Swap }

// Returns none if the swap has no contribution, or no moving day.
pub fn agreed_months(swap: Swap) -> Span? {
  if swap.terms.contribution == 0 { return none }
  Span.starting(months.first_from(try swap.moving_day), swap.terms.years())
}
