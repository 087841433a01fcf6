fn month(year: Int, number: Int) -> Month { 12 * year + number - 1 }

fn day(text: Str) -> time.Date { time.Date.parse(text) else panic("not a date") }

test "the first month is the first that begins on or after the moving day" {
  expect first_from(day("2027-03-20")) == month(2027, 4)
  expect first_from(day("2027-04-01")) == month(2027, 4)
  expect first_from(day("2027-04-02")) == month(2027, 5)
  expect first_from(day("2027-12-31")) == month(2028, 1)
}

test "there are twelve payments for each year" {
  span = Span.starting(month(2027, 4), 5)
  expect span.last == month(2032, 3) and span.payment_count() == 60
  expect Span.starting(month(2027, 4), none).payment_count() is none
}

test "a month's year and number read back" (date: time.Date) {
  counted = of(date.year_month())
  expect (year(counted), number_in_year(counted)) == (Int(date.year), Int(date.month))
}
