// How amounts and flats are put into words.
import locale
import time
import ../../share/contacts { Contact }
import ../../share/costs { Costs, Side }
import ../../share/homes { Home, Rooms, Wish }
import ../../share/money { Euros }
import ../../share/months { Month, Years }
import ../../src/board { Prospect }

// Cents are shown only if there are some.
pub fn euros(amount: Euros) -> Text {
  locale.money(amount, "EUR", decimals: if amount.units % 100 == 0 { 0 } else { 2 })
}

// Compares a new monthly cost with the current one, and says how long that lasts.
pub fn difference(costs: Costs) -> Text {
  (current, next) = (costs.current_rent, costs.monthly())
  lasting = if costs.years is some(count) { ", for {years(count)}" } else { "" }
  if next < current { return "{euros(current - next)} less than today{lasting}" }
  if next > current { return "{euros(next - current)} more than today{lasting}" }
  "the same as today{lasting}"
}

pub fn rooms(count: Rooms) -> Text {
  if count == 1 { "1 room" } else { "{locale.number(count)} rooms" }
}

pub fn wish(wanted: Wish) -> Text {
  "At least {rooms(wanted.min_rooms)}" + if wanted.needs_step_free { ", step-free" } else { "" }
}

pub fn years(count: Years) -> Text { count.with_noun("year", "years") }

// What a household has chosen, or a contribution's term.
pub fn term(count: Years?) -> Text { count.map(years) else "No end" }

pub fn month(counted: Month) -> Text {
  "{locale.month_name(time.Month(months.number_in_year(counted)))} {months.year(counted)}"
}

pub fn last_month(last: Month?) -> Text { last.map(month) else "No end" }

pub table direction(side: Side) -> Str {
  :downsizer => "less space"
  :grower    => "more space"
}

pub fn aim(home: Home) -> Text {
  match home.wish.aim {
    :downsize(saving) => "Smaller flats in which you'd pay at most {euros(home.current_rent - saving)} a month, while any contribution runs."
    :grow(budget) =>
      "Larger flats in which you'd pay at most {euros(budget)} a month, contribution included."
  }
}

// Goes wherever a member's own saving or budget is.
pub const figure_warning = "Another household can work your figure out from its matches, so give one that you'd be content with."

pub fn prospect(found: Prospect) -> Text {
  match found {
    :matches(costs) if costs.years is some(count) =>
      "A match at {euros(costs.monthly())} for {years(count)}"
    :matches(costs) => "A match at {euros(costs.monthly())}"
    :turned_down => "They said no"
    :short_by(amount) => "{euros(amount)} over your budget"
    :blocked(obstacle) => obstacle.text
    :unknown => ""
  }
}

// Says who pays whom, to one of the two households.
pub fn contribution(costs: Costs) -> Text {
  amount = euros(costs.contribution)
  match costs.side {
    _ if costs.contribution == 0 => "No contribution is needed. You each just pay your new rent."
    :downsizer =>
      "A contribution of {amount} a month to you is the least that gives you your saving."
    :grower => "A contribution of {amount} a month from you is the least that lets them move."
  }
}

// For a contribution that's above zero.
pub fn term_and_total(monthly: Euros, agreed: Years?) -> Text {
  count = agreed else return "The contribution has no end."
  "The contribution runs for {years(count)}, and comes to {euros(months.total(monthly, count))} in all."
}

// Says how long a household's contribution runs, and what it pays once that's over.
pub fn outlook(costs: Costs) -> Text? {
  if costs.contribution == 0 { return none }
  running = term_and_total(costs.contribution, costs.years)
  if costs.years is none { return running }
  "{running} After that you'd pay {euros(costs.next_rent)} a month."
}

pub fn rent_warning(costs: Costs) -> Text? {
  if costs.side is not :downsizer or costs.next_rent <= costs.current_rent { return none }
  "After {years(try costs.years)}, you'd pay {euros(costs.next_rent - costs.current_rent)} a month more than today."
}

// Goes under the question below, so that nobody says yes without having the term in front of them.
pub fn agreement_detail(costs: Costs, what_follows: Text) -> Text {
  [outlook(costs), rent_warning(costs), some(what_follows)].filter_map(it => it).join(" ")
}

// The question that a household answers when it proposes or accepts.
pub fn agreement(costs: Costs) -> Text {
  (amount, rent) = (euros(costs.contribution), euros(costs.next_rent))
  match costs.side {
    _ if costs.contribution == 0 => "Agree to a rent of {rent}, with no contribution?"
    :downsizer => "Agree to get {amount} a month towards a rent of {rent}?"
    :grower => "Agree to pay {amount} a month on top of a rent of {rent}?"
  }
}

pub fn address(contact: Contact) -> Text { "{contact.street}, {contact.postcode} Berlin" }
