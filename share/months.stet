// How long a contribution runs, and in which months.
import time
import ./money { Euros }

pub const max_years = 30

// Where this is optional, none means that there's no end.
pub type Years = Int where 1 <= it <= max_years, "Choose 1 to 30 whole years, or no end."

pub fn total(monthly: Euros, years: Years) -> Euros { monthly * (12 * years) }

// A calendar month, counted from January of the year 0. A moving day can be as late as the year
// 9999, where time.YearMonth stops, and a term runs on from there.
pub type Month = Int

pub fn of(month: time.YearMonth) -> Month { 12 * Int(month.year) + month.month - 1 }

pub fn year(month: Month) -> Int { month.floor_div(12) }

// January is 1.
pub fn number_in_year(month: Month) -> Int { month.floor_mod(12) + 1 }

// The first month that begins on or after this day.
pub fn first_from(day: time.Date) -> Month {
  of(day.year_month()) + if day.day == 1 { 0 } else { 1 }
}

// The months that have a payment, including `first` and `last`. `last` is none if there's no end.
pub data Span { first: Month, last: Month? }

pub fn Span.starting(first: Month, years: Years?) -> Span {
  Span { first, last: years.map(count => first + 12 * count - 1) }
}

// The same months, but none after this one. If that leaves none, `last` is just before `first`.
pub fn Span.ending_by(self, month: Month) -> Span {
  if @has_any_from(month + 1) { Span { ..self, last: max(month, @first - 1) } } else { self }
}

pub fn Span.has(self, month: Month) -> Bool { @first <= month and @has_any_from(month) }

// Whether there's a payment in this month or a later one.
pub fn Span.has_any_from(self, month: Month) -> Bool {
  last = @last else return true
  max(month, @first) <= last
}

pub fn Span.payment_count(self) -> Int? { @last.map(last => last - @first + 1) }

// `actual` is what's left of the agreed months, if the contribution has been ended early.
pub data Schedule { agreed: Span, actual: Span, office_reason: Text?, has_receiver_moved: Bool }

pub fn Schedule.has_ended_early(self) -> Bool { @actual != @agreed }

// Whether its receiver's moving again on this day would drop any of a contribution's months.
pub fn Schedule.is_cut_by_move(self, day: time.Date) -> Bool {
  @actual.has_any_from(first_from(day))
}
