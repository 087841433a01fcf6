// What a household pays, before and after a swap. The page does all such sums here, and whatever
// shows them takes a Bill.
//
// The server sends a bill in parts, so that a partner learns nothing of earlier swaps. `Costs` are
// the figures of this one swap, and each `CarryOver` is a contribution from an earlier one.
import ../../share/costs { Costs }
import ../../share/homes { Aim }
import ../../share/money { Euros }
import ../../src/carry_overs { CarryOver, Effect }
import ../../src/listings { OwnListing }
import ../../src/swaps { ShownSwap }
import ./swap_parts

pub type Bill { pub readonly costs: Costs, pub readonly carry_overs: List<CarryOver>, aim: Aim? }

// For someone else's figures, or a swap that's over.
pub fn of_swap_alone(costs: Costs) -> Bill { Bill { costs, carry_overs: [], aim: none } }

// For the viewer's own figures. A screen awaits their listing and their carry-overs, so that it
// never shows a figure without them. Only a screen can await a query, so each has those two lines.
pub fn of_match(costs: Costs, listing: OwnListing?, carry_overs: List<CarryOver>) -> Bill {
  Bill { costs, carry_overs, aim: listing?.details.home.wish.aim }
}

// Until a swap is over, the listing says what the swap does.
pub fn of_own_swap(swap: ShownSwap, listing: OwnListing?, carry_overs: List<CarryOver>) -> Bill {
  costs = swap_parts.sides(swap).0.costs else panic("a household is sent its own costs")
  if swap_parts.is_open(swap) {
    of_match(costs, listing, carry_overs)
  } else {
    of_swap_alone(costs)
  }
}

fn Bill.sum_of(self, effect: Effect) -> Euros {
  @carry_overs.filter(it => it.effect == effect).sum(it => it.amount)
}

pub fn Bill.still_owed(self) -> Euros { @sum_of(:still_owed) }

pub fn Bill.today(self) -> Euros { @costs.current_rent + @still_owed() - @sum_of(:ends) }

pub fn Bill.after(self) -> Euros { @costs.monthly() + @still_owed() }

// How far the household would be over its budget, or short of its saving.
pub fn Bill.shortfall(self) -> Euros? {
  limit = match try @aim {
    :downsize(saving) => @today() - saving
    :grow(budget) => budget
  }

  if @after() > limit { @after() - limit } else { none }
}

// How much more than today a downsizer would pay once the new contribution has ended. What they
// still owe is left out of both, since it may or may not have ended by then.
pub fn Bill.rise_after_term(self) -> Euros? {
  rise = @costs.next_rent - (@costs.current_rent - @sum_of(:ends))
  if @costs.side is :downsizer and @costs.years is not none and rise > 0 { rise } else { none }
}
