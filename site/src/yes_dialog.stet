// The question that a household answers before it proposes a swap, or agrees to one.
import widgets/dialog
import ../../share/costs { Costs }
import ./bills { Bill }
import ./sentences
import ./wording { euros }

// Nobody says yes without having the term in front of them, and what they'd pay in all.
pub fn says_yes(bill: Bill, what_follows: Text) -> Bool {
  parts = [
    sentences.sums_with_carry_overs(bill),
    sentences.shortfall_warning(bill),
    sentences.outlook(bill),
    sentences.rise_warning(bill),
    some(what_follows),
  ]

  detail = parts.filter_map(it => it).join(" ")
  await dialog.confirm(question(bill.costs), detail: detail, accept: "Yes, I agree")
}

fn question(costs: Costs) -> Text {
  (amount, rent) = (euros(costs.contribution), euros(costs.next_rent))
  match costs.side {
    _ if costs.contribution == 0 => "Agree to a rent of {rent}, with no contribution?"
    :downsizer => "Agree to get {amount} a month towards a rent of {rent}?"
    :grower => "Agree to pay {amount} a month on top of a rent of {rent}?"
  }
}
