// How amounts and flats are put into words.
import locale
import time
import ../../share/contacts { Contact }
import ../../share/costs { Costs, Side }
import ../../share/homes { Home, Rooms, Wish }
import ../../share/money { Euros }
import ../../share/months { Month, Years }
import ../../src/board { Prospect }
import ../../src/carry_overs { CarryOver }
import ./bills { Bill }

// Cents are shown only if there are some.
pub fn euros(amount: Euros) -> Text {
  locale.money(amount, "EUR", decimals: if amount.units % 100 == 0 { 0 } else { 2 })
}

// Follows a new monthly cost. It compares that with the current one, and says how long it lasts.
pub fn difference(bill: Bill) -> Text {
  unit = if bill.carry_overs.is_empty() { "a month" } else { "a month in all" }
  comparison = change(bill).map(it => "{it} than today") else "the same as today"
  lasting = if bill.costs.years is some(count) { ", for {years(count)}" } else { "" }
  "{unit}, {comparison}{lasting}"
}

fn change(bill: Bill) -> Text? {
  (today, after) = (bill.today(), bill.after())
  if after < today { return "{euros(today - after)} less" }
  if after > today { return "{euros(after - today)} more" }
  none
}

pub fn rooms(count: Rooms) -> Text {
  if count == 1 { "1 room" } else { "{locale.number(count)} rooms" }
}

pub fn wish(wanted: Wish) -> Text {
  "At least {rooms(wanted.min_rooms)}" + if wanted.needs_step_free { ", step-free" } else { "" }
}

pub fn years(count: Years) -> Text { count.with_noun("year", "years") }

// What a household has chosen, or a contribution's term.
pub fn term(count: Years?) -> Text { count.map(years) else "No end" }

pub fn month(counted: Month) -> Text {
  "{locale.month_name(time.Month(months.number_in_year(counted)))} {months.year(counted)}"
}

pub fn last_month(last: Month?) -> Text { last.map(month) else "No end" }

pub table direction(side: Side) -> Str {
  :downsizer => "less space"
  :grower    => "more space"
}

pub fn aim(home: Home) -> Text {
  match home.wish.aim {
    :downsize(saving) => "Smaller flats in which you'd pay at most {euros(home.current_rent - saving)} a month, while any contribution runs."
    :grow(budget) =>
      "Larger flats in which you'd pay at most {euros(budget)} a month, contribution included."
  }
}

// Goes wherever a member's own saving or budget is.
pub const figure_warning = "Another household can work your figure out from its matches, so give one that you'd be content with."

pub fn prospect(found: Prospect) -> Text {
  match found {
    :matches(costs) if costs.years is some(count) =>
      "A match at {euros(costs.monthly())} for {years(count)}"
    :matches(costs) => "A match at {euros(costs.monthly())}"
    :turned_down => "They said no"
    :short_by(amount) => "{euros(amount)} over your budget"
    :blocked(obstacle) => obstacle.text
    :unknown => ""
  }
}

// Says who pays whom, to one of the two households.
pub fn contribution(costs: Costs) -> Text {
  amount = euros(costs.contribution)
  match costs.side {
    _ if costs.contribution == 0 => "No contribution is needed. You each just pay your new rent."
    :downsizer =>
      "A contribution of {amount} a month to you is the least that gives you your saving."
    :grower => "A contribution of {amount} a month from you is the least that lets them move."
  }
}

// For a contribution that's above zero.
pub fn term_and_total(monthly: Euros, agreed: Years?, subject: Str = "The contribution") -> Text {
  count = agreed else return "{subject} has no end."
  "{subject} runs for {years(count)}, and comes to {euros(months.total(monthly, count))} in all."
}

// Says how long a household's contribution runs, and what it pays once that's over.
pub fn outlook(bill: Bill) -> Text? {
  costs = bill.costs
  if costs.contribution == 0 { return none }
  subject = if bill.carry_overs.is_empty() { "The contribution" } else { "The new contribution" }
  running = term_and_total(costs.contribution, costs.years, subject: subject)
  if costs.years is none { return running }
  "{running} After that you'd pay {euros(costs.next_rent)} a month{without_owed(bill)}."
}

pub fn rent_warning(bill: Bill) -> Text? {
  rise = euros(try bill.rise_after_term())
  "After {years(try bill.costs.years)}, you'd pay {rise} a month more than today{without_owed(bill)}."
}

// What's owed today may or may not have ended by the time that the new contribution does.
fn without_owed(bill: Bill) -> Str {
  if bill.still_owed() > 0 { ", leaving out what you owe from before" } else { "" }
}

// For a household with earlier contributions, whose words about one swap mustn't pass for the
// whole.
pub fn leaving_out(words: Text, carry_overs: [CarryOver]) -> Text {
  if carry_overs.is_empty() {
    words
  } else {
    "{words} That leaves out {contributions(carry_overs)}."
  }
}

pub fn contributions(carry_overs: [CarryOver]) -> Str {
  if carry_overs.size == 1 { "your earlier contribution" } else { "your earlier contributions" }
}

pub fn in_all(bill: Bill) -> Text? {
  if bill.carry_overs.is_empty() { return none }
  counted = bill.carry_overs.map(it => match it.effect {
    :ends => "the {euros(it.amount)} a month from {it.payer}, which would end"
    :still_owed => "the {euros(it.amount)} a month that you owe {it.receiver} {until(it)}"
  })

  (today, after) = (euros(bill.today()), euros(bill.after()))
  sums = "In all, you pay {today} a month today, and would pay {after}"
  "{sums}, which is {change(bill) else "the same"}. That counts {counted.join(", and ")}."
}

pub fn until(debt: CarryOver) -> Text {
  debt.last_month.map(last => "until {month(last)}") else "with no end"
}

pub fn shortfall(bill: Bill) -> Text? {
  amount = euros(try bill.shortfall())
  match bill.costs.side {
    :downsizer => "You'd be {amount} short of your saving."
    :grower => "You'd be {amount} over your budget."
  }
}

// Goes under the question below, so that nobody says yes without having the term in front of them,
// and what they'd pay in all.
pub fn agreement_detail(bill: Bill, what_follows: Text) -> Text {
  [in_all(bill), shortfall(bill), outlook(bill), rent_warning(bill), some(what_follows)]
    .filter_map(it => it)
    .join(" ")
}

// The question that a household answers when it proposes or accepts.
pub fn agreement(costs: Costs) -> Text {
  (amount, rent) = (euros(costs.contribution), euros(costs.next_rent))
  match costs.side {
    _ if costs.contribution == 0 => "Agree to a rent of {rent}, with no contribution?"
    :downsizer => "Agree to get {amount} a month towards a rent of {rent}?"
    :grower => "Agree to pay {amount} a month on top of a rent of {rent}?"
  }
}

pub fn address(contact: Contact) -> Text { "{contact.street}, {contact.postcode} Berlin" }
