// What the page says about a household's money. bills.stet does the sums.
import ../../share/costs { Costs }
import ../../share/homes { Home }
import ../../share/money { Euros }
import ../../share/months { Years }
import ../../src/carry_overs { CarryOver }
import ./bills { Bill }
import ./wording { euros }

// ## A household's own limit

pub fn what_matches(home: Home) -> Text {
  match home.wish.aim {
    :downsize(saving) => "Smaller flats in which you'd pay at most {euros(home.current_rent - saving)} a month, while any contribution runs."
    :grow(budget) =>
      "Larger flats in which you'd pay at most {euros(budget)} a month, contribution included."
  }
}

// Goes wherever a member's own saving or budget is.
pub const figure_warning = "Another household can work your figure out from its matches, so give one that you'd be content with."

// ## One swap

// Follows a new monthly cost. It compares that with the current one, and says how long it lasts.
pub fn difference(bill: Bill) -> Text {
  unit = if bill.carry_overs.is_empty() { "a month" } else { "a month in all" }
  comparison = change(bill).map(it => "{it} than today") else "the same as today"
  lasting = if bill.costs.years is some(count) { ", for {wording.years(count)}" } else { "" }
  "{unit}, {comparison}{lasting}"
}

fn change(bill: Bill) -> Text? {
  (today, after) = (bill.today(), bill.after())
  if after < today { return "{euros(today - after)} less" }
  if after > today { return "{euros(after - today)} more" }
  none
}

// For one of the two households.
pub fn who_pays(costs: Costs) -> Text {
  amount = euros(costs.contribution)
  match costs.side {
    _ if costs.contribution == 0 => "No contribution is needed. You each just pay your new rent."
    :downsizer =>
      "A contribution of {amount} a month to you is the least that gives you your saving."
    :grower => "A contribution of {amount} a month from you is the least that lets them move."
  }
}

// For a contribution that's above zero.
pub fn term_and_total(monthly: Euros, term: Years?, subject: Str = "The contribution") -> Text {
  count = term else return "{subject} has no end."
  total = months.total(monthly, count)
  "{subject} runs for {wording.years(count)}, and comes to {euros(total)} in all."
}

// Says how long a household's contribution runs, and what it pays once that's over.
pub fn outlook(bill: Bill) -> Text? {
  costs = bill.costs
  if costs.contribution == 0 { return none }
  subject = if bill.carry_overs.is_empty() { "The contribution" } else { "The new contribution" }
  running = term_and_total(costs.contribution, costs.years, subject: subject)
  if costs.years is none { return running }
  "{running} After that you'd pay {euros(costs.next_rent)} a month{without_owed(bill)}."
}

pub fn rise_warning(bill: Bill) -> Text? {
  (rise, term) = (euros(try bill.rise_after_term()), wording.years(try bill.costs.years))
  "After {term}, you'd pay {rise} a month more than today{without_owed(bill)}."
}

// What's owed today may or may not have ended by the time that the new contribution does.
fn without_owed(bill: Bill) -> Str {
  if bill.still_owed() > 0 { ", leaving out what you owe from before" } else { "" }
}

// ## With carry-overs from earlier swaps

pub fn sums_with_carry_overs(bill: Bill) -> Text? {
  if bill.carry_overs.is_empty() { return none }
  counted = bill.carry_overs.map(it => match it.effect {
    :ends => "the {euros(it.amount)} a month from {it.payer}, which would end"
    :still_owed =>
      "the {euros(it.amount)} a month that you owe {it.receiver} {wording.until(it.last_month)}"
  })

  (today, after) = (euros(bill.today()), euros(bill.after()))
  sums = "In all, you pay {today} a month today, and would pay {after}"
  "{sums}, which is {change(bill) else "the same"}. That counts {counted.join(", and ")}."
}

pub fn shortfall_warning(bill: Bill) -> Text? {
  amount = euros(try bill.shortfall())
  match bill.costs.side {
    :downsizer => "You'd be {amount} short of your saving."
    :grower => "You'd be {amount} over your budget."
  }
}

// Keeps words about one swap from passing for the whole.
pub fn leaving_out(words: Text, carry_overs: [CarryOver]) -> Text {
  if carry_overs.is_empty() { return words }
  "{words} That leaves out {your_carry_overs(carry_overs)}."
}

pub fn your_carry_overs(carry_overs: [CarryOver]) -> Str {
  if carry_overs.size == 1 { "your earlier contribution" } else { "your earlier contributions" }
}
