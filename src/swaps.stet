// Swaps, as their two households and the office see them.
import time
import server/backend { User }
import ../share/contacts { Contact }
import ../share/costs { Costs }
import ../share/homes { Flat }
import ../share/money { Euros }
import ../share/months { Schedule, Years }
import ../share/stages { Stage }
import ./access
import ./account
import ./schedules
import ./state { State }
import ./swap_rows { Party, Step, Swap }

pub type Viewpoint = proposer | asked | office

pub data Identity { name: Text, flat_number: Int }
pub data Reach { email: Text, contact: Contact }

// Each optional is none if the viewer may not see it. `costs` has the household's current rent.
pub data Household {
  id: Text,
  flat: Flat,
  is_mine: Bool,
  costs: Costs?,
  identity: Identity?,
  reach: Reach?,
}

pub data Event { stage: Stage, at: Moment, by: Text? }

pub data ShownSwap {
  key id: Text,
  stage: Stage,
  viewpoint: Viewpoint,
  contribution: Euros,
  years: Years?,  // none if there's no end, or no contribution
  downsizer: Household,
  grower: Household,
  history: List<Event>,
  moving_day: time.Date?,
  schedule: Schedule?,
  office_note: Text,
}

export query mine(user: User, db: State) -> List<ShownSwap> {
  access.own_swaps(db, user).map(((id, swap)) => shown(db, user, id, swap))
}

export query one(user: User, db: State, id: Text) -> ShownSwap {
  shown(db, user, id, access.swap(db, user, id))
}

pub fn shown(db: State, user: User, id: Str, swap: Swap) -> ShownSwap {
  // Everyone is shown the figure and the term that were saved, and each household the rent of the
  // other's flat.
  claim result.contribution == swap.terms.contribution
  claim if result.contribution > 0 { result.years == swap.terms.downsizer.home.wish.years }
  claim shows_costs(result.downsizer, swap.terms.downsizer, swap.terms.grower, result)
  claim shows_costs(result.grower, swap.terms.grower, swap.terms.downsizer, result)

  terms = swap.terms
  ShownSwap {
    id,
    stage: swap.stage,
    viewpoint: viewpoint(user, swap),
    contribution: terms.contribution,
    years: terms.years(),
    downsizer: household(db, user, id, swap, terms.downsizer, moving_to: terms.grower.home.flat),
    grower: household(db, user, id, swap, terms.grower, moving_to: terms.downsizer.home.flat),
    moving_day: swap.moving_day,
    schedule: schedules.of(db, id, swap),
    office_note: swap.office_note,
    history: swap.history.map(step => Event {
      stage: step.stage,
      at: step.at,
      by: taken_by(db, user, swap, step),
    }),
  }
}

spec fn shows_costs(shown: Household, party: Party, other: Party, swap: ShownSwap) -> Bool {
  costs = shown.costs else return not shown.is_mine
  costs.contribution == swap.contribution
    and costs.years == swap.years
    and costs.current_rent == party.home.current_rent
    and costs.next_rent == other.home.flat.new_rent
    and (costs.side is :downsizer) == (party.home.wish.aim is :downsize(_))
}

fn viewpoint(user: User, swap: Swap) -> Viewpoint {
  if not swap.terms.involves(user.id) { return :office }
  if swap.proposer_id == user.id { :proposer } else { :asked }
}

fn household(
  db: State,
  user: User,
  swap_id: Str,
  swap: Swap,
  party: Party,
  moving_to: Flat,
) -> Household {
  id = party.member_id
  costs = party.home.costs_in(moving_to, swap.terms.contribution, swap.terms.years())
  identity = Identity { name: account.name_of(db, id), flat_number: party.home.flat_number }
  Household {
    id,
    flat: party.home.flat,
    is_mine: id == user.id,
    costs: if access.may_see_costs(user, swap, id) { costs } else { none },
    identity: if access.may_see_identity(user, swap, id) { identity } else { none },
    reach: reach(db, user, swap_id, id),
  }
}

fn reach(db: State, user: User, swap_id: Str, owner_id: Str) -> Reach? {
  contact = try access.contact_in_swap(db, user, swap_id, owner_id)
  Reach { email: try db.listings.get(owner_id)?.email, contact }
}

// A lapse names nobody, since it may be a third household's doing.
fn taken_by(db: State, user: User, swap: Swap, step: Step) -> Text? {
  if step.stage is :lapsed { return none }
  if not swap.terms.involves(step.by_id) { return "the office" }
  if step.by_id == user.id { return "you" }
  if access.may_see_identity(user, swap, step.by_id) {
    account.name_of(db, step.by_id)
  } else {
    "the other household"
  }
}
