// What a household pays in all, before and after a swap. The server's figures are about one swap,
// so that its partner learns nothing of earlier ones, and only the household's own page adds those.
import ../../share/costs { Costs }
import ../../share/homes { Aim }
import ../../share/money { Euros }
import ../../src/carry_overs { CarryOver, Effect }
import ../../src/listings { OwnListing }

pub type Bill { pub readonly costs: Costs, pub readonly earlier: List<CarryOver>, aim: Aim? }

// For someone else's figures, or a swap that's over.
pub fn of_swap_alone(costs: Costs) -> Bill { Bill { costs, earlier: [], aim: none } }

// A screen awaits both of these, so that it never shows a figure without them. Until a swap is
// over, the listing says what the swap does.
pub data Finances { listing: OwnListing?, earlier: List<CarryOver> }

pub fn Finances.bill(self, costs: Costs) -> Bill {
  Bill { costs, earlier: @earlier, aim: @listing?.details.home.wish.aim }
}

pub fn Bill.total(self, effect: Effect) -> Euros {
  @earlier.filter(it => it.effect == effect).sum(it => it.amount)
}

pub fn Bill.today(self) -> Euros { @costs.current_rent + @total(:still_owed) - @total(:ends) }

pub fn Bill.after(self) -> Euros { @costs.monthly() + @total(:still_owed) }

// How far the household would be over its budget, or short of its saving.
pub fn Bill.shortfall(self) -> Euros? {
  limit = match try @aim {
    :downsize(saving) => @today() - saving
    :grow(budget) => budget
  }

  if @after() > limit { @after() - limit } else { none }
}
