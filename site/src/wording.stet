// How amounts and flats are put into words.
import locale
import ../../share/costs { Side }
import ../../share/homes { Rooms, Wish }
import ../../share/money { Euros }

// Cents are shown only if there are some.
pub fn euros(amount: Euros) -> Text {
  locale.money(amount, "EUR", decimals: if amount.units % 100 == 0 { 0 } else { 2 })
}

// Compares a new monthly cost with the current one.
pub fn difference(current: Euros, next: Euros) -> Text {
  if next < current { return "{euros(current - next)} less than today" }
  if next > current { return "{euros(next - current)} more than today" }
  "the same as today"
}

pub fn rooms(count: Rooms) -> Text {
  if count == 1 { "1 room" } else { "{locale.number(count)} rooms" }
}

pub fn wish(wanted: Wish) -> Text {
  "At least {rooms(wanted.min_rooms)}" + if wanted.needs_step_free { ", step-free" } else { "" }
}

pub table direction(side: Side) -> Str {
  :downsizer => "less space"
  :grower    => "more space"
}
