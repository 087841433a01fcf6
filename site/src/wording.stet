// Puts one value into a few words. sentences.stet has the whole sentences.
import locale
import time
import ../../share/contacts { Contact }
import ../../share/costs { Side }
import ../../share/homes { Rooms, Wish }
import ../../share/money { Euros }
import ../../share/months { Month, Years }
import ../../src/board { Prospect }

// Cents are shown only if there are some.
pub fn euros(amount: Euros) -> Text {
  locale.money(amount, "EUR", decimals: if amount.units % 100 == 0 { 0 } else { 2 })
}

pub fn rooms(count: Rooms) -> Text {
  if count == 1 { "1 room" } else { "{locale.number(count)} rooms" }
}

pub fn wish(wanted: Wish) -> Text {
  "At least {rooms(wanted.min_rooms)}" + if wanted.needs_step_free { ", step-free" } else { "" }
}

pub fn years(count: Years) -> Text { count.with_noun("year", "years") }

// What a household has chosen, or a contribution's term.
pub fn term(count: Years?) -> Text { count.map(years) else "No end" }

pub fn month(counted: Month) -> Text {
  "{locale.month_name(time.Month(months.number_in_year(counted)))} {months.year(counted)}"
}

pub fn last_month(last: Month?) -> Text { last.map(month) else "No end" }

pub fn until(last: Month?) -> Text { last.map(it => "until {month(it)}") else "with no end" }

pub table direction(side: Side) -> Str {
  :downsizer => "less space"
  :grower    => "more space"
}

pub fn prospect(found: Prospect) -> Text {
  match found {
    :matches(costs) if costs.years is some(count) =>
      "A match at {euros(costs.monthly())} for {years(count)}"
    :matches(costs) => "A match at {euros(costs.monthly())}"
    :turned_down => "They said no"
    :short_by(amount) => "{euros(amount)} over your budget"
    :blocked(obstacle) => obstacle.text
    :unknown => ""
  }
}

pub fn address(contact: Contact) -> Text { "{contact.street}, {contact.postcode} Berlin" }
