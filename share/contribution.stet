// Works out the monthly contribution that a growing household pays to a downsizer. The server
// matches by this, and the welcome screen's example uses it too.
import ./money { Euros, Rent, Saving }

// `next_rent` is what a new occupant pays for the flat that this household would move into.
pub data Downsizer { current_rent: Rent, saving: Saving, next_rent: Rent }
pub data Grower { budget: Rent, next_rent: Rent }

spec fn gives_saving(downsizer: Downsizer, amount: Euros) -> Bool {
  downsizer.current_rent - (downsizer.next_rent - amount) >= downsizer.saving
}

spec fn is_affordable(grower: Grower, amount: Euros) -> Bool {
  grower.next_rent + amount <= grower.budget
}

// The least that gives the downsizer their saving, whether or not anyone can afford it.
pub fn needed(downsizer: Downsizer) -> Euros {
  claim result >= 0 and gives_saving(downsizer, result)
  claim every less: Euros {
    if 0 <= less < result { not gives_saving(downsizer, less) }
  }

  shortfall = downsizer.next_rent - (downsizer.current_rent - downsizer.saving)
  if shortfall > 0 { shortfall } else { 0 }
}

// The smallest amount that satisfies both households, or none if no amount does.
pub fn suggest(downsizer: Downsizer, grower: Grower) -> Euros? {
  claim if result is some(amount) {
    amount >= 0 and gives_saving(downsizer, amount) and is_affordable(grower, amount)
  }

  claim every other: Euros {
    if other >= 0 and gives_saving(downsizer, other) and is_affordable(grower, other) {
      result is some(amount) and amount <= other
    }
  }

  // While it runs, nobody pays more for less space, and nobody is paid to live in a flat.
  claim if result is some(amount) { downsizer.next_rent - amount <= downsizer.current_rent }
  claim if result is some(amount) and downsizer.saving <= downsizer.current_rent {
    amount <= downsizer.next_rent
  }

  amount = needed(downsizer)
  if grower.next_rent + amount <= grower.budget { amount } else { none }
}
