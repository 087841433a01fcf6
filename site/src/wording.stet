// How amounts and flats are put into words.
import locale
import ../../share/money { Euros }

// Cents are shown only if there are some.
pub fn euros(amount: Euros) -> Text {
  locale.money(amount, "EUR", decimals: if amount.units % 100 == 0 { 0 } else { 2 })
}

// Compares a new monthly cost with the current one.
pub fn difference(current: Euros, next: Euros) -> Text {
  if next < current { return "{euros(current - next)} less than today" }
  if next > current { return "{euros(next - current)} more than today" }
  "the same as today"
}
