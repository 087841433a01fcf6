// Three households swap again and again, and the office ends contributions, beside a plain model
// that keeps a list of the months that are paid for each swap.
import time { YearMonth }
import server/scenarios { move_clock }
import ../share/homes { Home }
import ../share/money { Euros, Rent }
import ./helpers/accounts { joined, signed_in }
import ./helpers/dates { date, today }
import ./helpers/households { emre_home, helga_home, with_years }
import ./helpers/member_steps { agree, put_on_board }
import ./helpers/office_steps { approve_swap, end_contribution, record_handover }
import ./main { play }
import ./payments

type Name = ann | bo | cy
type FewYears = Int where 1 <= it <= 2
type Days = Int where 0 <= it <= 70
type Choice = Int where 0 <= it < 6
type MonthsAhead = Int where -1 <= it <= 13

const pairs: [(Name, Name)] = [
  (:ann, :bo), (:bo, :ann), (:ann, :cy), (:cy, :ann), (:bo, :cy), (:cy, :bo),
]

// The handover is recorded `late` days after the moving day.
data Swapping { pair: Choice, years: FewYears?, is_free: Bool, late: Days }
data Ending { swap: Choice, ahead: MonthsAhead }

// No run gets this far, so a contribution with no end has every month until then.
const horizon = date("2032-12-01").year_month()

data Paid { id: Text, payer: Name, receiver: Name, amount: Euros, months: List<YearMonth> }

// `flats` has each household's flat number.
type Model { paid: List<Paid> = [], flats: List<Int> = [100, 30, 9] }

// Returns the id of the swap that the two have agreed to.
fn Model.list_and_agree(
  self,
  receiver: Name,
  payer: Name,
  years: FewYears?,
  amount: Euros,
) -> Text {
  larger = Home { ..with_years(helga_home, years), current_rent: Rent(770 - amount) }
  sides = [(receiver, larger), (payer, with_years(emre_home, none))].sorted_by(side => Int(side.0))
  for (name, home) in sides {
    put_on_board(signed_in(name.name), Home { ..home, flat_number: @flats[Int(name)] })
  }

  // They take turns, so that nobody proposes to one household a fourth time.
  (proposer, asked) = (sides[@paid.size % 2].0, sides[1 - @paid.size % 2].0)
  agree(signed_in(proposer.name), signed_in(asked.name))
}

fn Model.swap(edit self, deed: Swapping) {
  (receiver, payer) = pairs[deed.pair]
  (amount, moving_day) = (Euros.units(if deed.is_free { 0 } else { 1 + @paid.size }), today())
  id = @list_and_agree(receiver, payer, deed.years, amount)
  approve_swap(id, "{moving_day}")
  move_clock(24h * deed.late)
  office = signed_in("admin")
  record_handover(id)

  for edit earlier in @paid {
    if earlier.receiver == receiver or earlier.receiver == payer {
      earlier.months.retain(month => month.first_day() < moving_day)
    }
  }

  var due = moving_day.year_month().through(horizon).filter(it => it.first_day() >= moving_day)
  if deed.years is some(count) { due.truncate(12 * count) }
  if deed.is_free { due.clear() }
  @paid.push(Paid { id, payer, receiver, amount, months: due })
  @flats.swap(Int(receiver), Int(payer))
}

fn Model.end(edit self, deed: Ending) {
  edit chosen = @paid[deed.swap % @paid.size]
  last = today().year_month().plus_months(deed.ahead) else panic("that's within the calendar")
  if deed.ahead >= 0 and chosen.months.any(month => month > last) {
    end_contribution(chosen.id, "{last}")
    chosen.months.retain(month => month <= last)
  } else {
    expect end_contribution(chosen.id, "{last}") fails e and e.kind is :invalid
  }
}

test "in any order, each month's list is the plain model's" (steps: [(Days, Swapping, Ending?); 5])
    with scenarios {
  set_time_limit(2m)
  play(() => {
    for name in Name.all { _ = joined(name.name) }
    var model = Model {}
    for (gap, swapping, ending) in steps {
      model.swap(swapping)
      move_clock(24h * gap)
      if ending is some(deed) { model.end(deed) }
    }

    office = signed_in("admin")
    for month in date("2027-02-01").year_month().through(horizon) {
      expected = model.paid
        .filter(it => it.months.has(month))
        .map(it => (model.flats[Int(it.payer)], model.flats[Int(it.receiver)], it.amount))
      listed = office.send(Server.payments.list(month))
      expect listed.rows.map(it => (it.payer.flat_number, it.receiver.flat_number, it.amount))
        == expected.sorted()
      expect listed.total == expected.sum(it => it.2)
    }
  })
}
