// The flats that are on offer, and what each would mean for the member who is looking.
import calls
import server/backend { User }
import ../share/costs { Costs, Side }
import ../share/homes { Flat, Home, Obstacle }
import ../share/money { Euros }
import ./access
import ./matching
import ./secrets
import ./state { State }
import ./swap_rows { Party }

// It's `:unknown` for someone in the office who has no checked listing to compare.
pub type Prospect = matches(Costs) | turned_down | short_by(Euros) | blocked(Obstacle) | unknown

// Another household's listing, with nothing that says who they are or what they pay.
pub data Offer { key id: Text, flat: Flat, side: Side, prospect: Prospect }

// Returns none for someone who may not see the board yet.
export query list(user: User, db: State) -> List<Offer>? {
  // No flat that's on offer is left out.
  claim succeeds and (result is not none) == secrets.may_see_board(user, db)
  claim if succeeds and result is some(offers) {
    every id: Text {
      (id != user.id and secrets.on_offer(db, id) is not none)
        == offers.any(shown => shown.id == id)
    }
  }

  claim if succeeds and result is some(offers) {
    every shown in offers { is_true_to_listings(db, user, shown) }
  }

  (try access.board(db, user)).map(((id, home)) => offer(db, user, id, home))
}

export query one(user: User, db: State, id: Text) -> Offer {
  claim if succeeds { result.id == id and is_true_to_listings(db, user, result) }

  offer(db, user, id, access.home_on_board(db, user, id))
}

spec fn is_true_to_listings(db: State, user: User, shown: Offer) -> Bool {
  secrets.on_offer(db, shown.id) is some(theirs)
    and shown.flat == theirs.flat
    and is_right_for(db, user, shown, theirs)
}

// A match is held back just while a no stands.
spec fn is_right_for(db: State, user: User, shown: Offer, theirs: Home) -> Bool {
  mine = secrets.checked_home(user, db) else return true
  (me, other) =
    (Party { member_id: user.id, home: mine }, Party { member_id: shown.id, home: theirs })
  is_right(shown.prospect, mine, theirs)
    and if matching.fit(mine, theirs) is :matches(_) {
      (shown.prospect is :turned_down) == no_stands(db, me, other)
    }
}

// `other` has turned down these very listings, and neither household has proposed since. Later
// swaps have greater ids.
spec fn no_stands(db: State, me: Party, other: Party) -> Bool {
  any id: Text {
    db.swaps.row(id) is some(swap)
      and swap.stage is :turned_down
      and swap.proposer_id == me.member_id
      and ((swap.terms.downsizer == me and swap.terms.grower == other)
        or (swap.terms.downsizer == other and swap.terms.grower == me))
      and every later_id: Text {
        if later_id > id and db.swaps.row(later_id) is some(later) {
          not secrets.is_pair(later, me.member_id, other.member_id)
        }
      }
  }
}

// A match is shown just when there is one, and its figures leave the member within their own limit.
spec fn is_right(prospect: Prospect, mine: Home, theirs: Home) -> Bool {
  :matches(costs) =
    prospect else return (prospect is :turned_down) == (matching.fit(mine, theirs) is :matches(_))
  downsizers_years = if mine.wish.aim is :downsize(_) { mine.wish.years } else { theirs.wish.years }
  matching.fit(mine, theirs) == :matches(costs.contribution)
    and costs.years == (if costs.contribution > 0 { downsizers_years } else { none })
    and costs.current_rent == mine.current_rent
    and costs.next_rent == theirs.flat.new_rent
    and match mine.wish.aim {
      :downsize(saving) => costs.side is :downsizer
        and 0 <= costs.next_rent - costs.contribution <= mine.current_rent - saving
      :grow(budget) => costs.side is :grower and costs.next_rent + costs.contribution <= budget
    }
}

pub fn offer(db: State, user: User, id: Str, theirs: Home) -> Offer {
  claim result.id == id and result.flat == theirs.flat
  claim is_right_for(db, user, result, theirs)

  Offer { id, flat: theirs.flat, side: theirs.side(), prospect: prospect(db, user, id, theirs) }
}

fn prospect(db: State, user: User, id: Str, theirs: Home) -> Prospect {
  mine = access.checked_home(db, user) else return :unknown
  match matching.fit(mine, theirs) {
    :matches(_) if was_turned_down(db, user, mine, Party { member_id: id, home: theirs }) =>
      :turned_down
    :matches(amount) =>
      :matches(mine.costs_in(theirs.flat, amount, matching.term(mine, theirs, amount)))
    :short_by(amount) => :short_by(amount)
    :blocked(obstacle) => :blocked(obstacle)
  }
}

// Only the latest swap between the two households counts, so any new proposal ends a no for good.
pub fn was_turned_down(db: State, user: User, mine: Home, other: Party) -> Bool {
  claim result == no_stands(db, Party { member_id: user.id, home: mine }, other)

  swaps = access.own_swaps_with(db, user, other.member_id)
  (_, latest) = swaps.first() else return false
  latest.stage is :turned_down
    and latest.proposer_id == user.id
    and latest.terms.is_between(Party { member_id: user.id, home: mine }, other)
}
