// Says which contributions from earlier swaps would end with another, and which are still owed.
import ../../share/months
import ../../src/carry_overs { CarryOver }
import ../../src/swaps { ShownSwap }
import ./wording { euros }

pub view OwnCarryOvers(carry_overs: List<CarryOver>) {
  for it in carry_overs {
    <p class="alert warning notice carry-over">
      match it.effect {
        :ends => "If you complete another swap, the {euros(it.amount)} a month from {it.payer} would end. Your matches don't count it, so allow for losing it."
        :still_owed => "You still owe {it.receiver} {owed(it)}, even if you swap again. Your matches don't count it, so allow for paying it too."
      }
    </p>
  }
}

pub view CarryOversForOffice(swap: ShownSwap) {
  live carry_overs = Server.carry_overs.into_swap(swap.id)

  for it in @carry_overs else [] {
    <p class="alert warning notice carry-over">
      match it.effect {
        :ends => "From an earlier swap, {it.receiver} gets {euros(it.amount)} a month from {it.payer}. Completing this one ends that{when_it_ends(swap)}."
        :still_owed => "From an earlier swap, {it.payer} still owes {it.receiver} {owed(it)}."
      }
      " The figures below don't count it."
    </p>
  }
}

fn owed(debt: CarryOver) -> Text {
  "{euros(debt.amount)} a month {wording.until(debt.last_month)}"
}

fn when_it_ends(swap: ShownSwap) -> Text {
  day = swap.moving_day else return ""
  " with {wording.month(months.first_from(day) - 1)}"
}
