// Decides whether two homes make a direct swap, and at what contribution.
import ../share/contribution { Downsizer, Grower }
import ../share/homes { Flat, Home, Obstacle, Wish }
import ../share/money { Euros }
import ../share/months { Years }

// A growing household is told how far its own budget falls short. A downsizer isn't, since that
// would give the other's budget away.
pub type Fit = matches(Euros) | short_by(Euros) | blocked(Obstacle)

// How `theirs` fits the household that lives in `mine`.
pub fn fit(mine: Home, theirs: Home) -> Fit {
  // There's a match just when the flats suit and some amount satisfies both, and it has the least.
  claim if result is :matches(amount) { works(mine, theirs, amount) or works(theirs, mine, amount) }
  claim every other: Euros {
    if works(mine, theirs, other) or works(theirs, mine, other) {
      result is :matches(amount) and amount <= other
    }
  }

  // Nobody gets a contribution that's more than the rent of the flat that they move into.
  claim if result is :matches(amount) and mine.wish.aim is :downsize(_) {
    amount <= theirs.flat.new_rent
  }

  (downsizer, grower) =
    budgets(mine, theirs) else budgets(theirs, mine) else return :blocked(:same_direction)
  if flaw(theirs.flat, mine) is some(obstacle) { return :blocked(obstacle) }
  if flaw(mine.flat, theirs) is not none { return :blocked(:mine_does_not_suit) }
  if contribution.suggest(downsizer, grower) is some(amount) {
    if amount > 0 and years_obstacle(mine, theirs) is some(obstacle) { return :blocked(obstacle) }
    return :matches(amount)
  }

  if mine.wish.aim is :downsize(_) { return :blocked(:over_their_budget) }
  :short_by(grower.next_rent + contribution.needed(downsizer) - grower.budget)
}

// A contribution's term is the downsizer's choice, whichever of the two that is.
pub fn term(one: Home, other: Home, amount: Euros) -> Years? {
  if amount == 0 { return none }
  if one.side() is :downsizer { one.wish.years } else { other.wish.years }
}

// What the brief asks of a swap in which `larger` is given up for `smaller`.
pub spec fn works(larger: Home, smaller: Home, amount: Euros) -> Bool {
  larger.wish.aim is :downsize(saving)
    and smaller.wish.aim is :grow(budget)
    and larger.flat.rooms > smaller.flat.rooms
    and meets(smaller.flat, larger.wish)
    and meets(larger.flat, smaller.wish)
    and amount >= 0
    and larger.current_rent - (smaller.flat.new_rent - amount) >= saving
    and larger.flat.new_rent + amount <= budget
    and (amount == 0 or length(larger.wish) <= length(smaller.wish))
}

// No end is longer than any number of years.
spec fn length(wish: Wish) -> Int {
  if wish.years is some(years) { years } else { months.max_years + 1 }
}

spec fn meets(flat: Flat, wish: Wish) -> Bool {
  flat.rooms >= wish.min_rooms and (flat.is_step_free or not wish.needs_step_free)
}

// Returns none unless the first household is downsizing and the second is growing.
fn budgets(larger: Home, smaller: Home) -> (Downsizer, Grower)? {
  :downsize(saving) = larger.wish.aim else return none
  :grow(budget) = smaller.wish.aim else return none
  (
    Downsizer { current_rent: larger.current_rent, saving, next_rent: smaller.flat.new_rent },
    Grower { budget, next_rent: larger.flat.new_rent },
  )
}

// Neither household is told how many years apart they are.
fn years_obstacle(mine: Home, theirs: Home) -> Obstacle? {
  match mine.side() {
    :downsizer if is_longer(mine.wish.years, theirs.wish.years) => :over_their_years
    :grower if is_longer(theirs.wish.years, mine.wish.years) => :over_my_years
    else => none
  }
}

fn is_longer(needed: Years?, longest: Years?) -> Bool {
  limit = longest else return false
  years = needed else return true
  years > limit
}

// Why the household that lives in `home` wouldn't move into `flat`, money aside.
fn flaw(flat: Flat, home: Home) -> Obstacle? {
  if flat.rooms < home.wish.min_rooms { return :too_few_rooms }
  if home.wish.aim is :downsize(_) and flat.rooms >= home.flat.rooms { return :not_smaller }
  if home.wish.needs_step_free and not flat.is_step_free { return :has_steps }
  none
}
