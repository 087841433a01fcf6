// The flats that are on offer, and what each would mean for the member who is looking.
import calls
import server/backend { User }
import ../share/costs { Costs, Side }
import ../share/homes { Flat, Home, Obstacle }
import ../share/money { Euros }
import ./access
import ./matching
import ./state { State }
import ./swap_rows { Party }

// It's `:unknown` for someone in the office who has no checked listing to compare.
pub type Prospect = matches(Costs) | turned_down | short_by(Euros) | blocked(Obstacle) | unknown

// Another household's listing, with nothing that says who they are or what they pay.
pub data Offer { key id: Text, flat: Flat, side: Side, prospect: Prospect }

// Returns none for someone who may not see the board yet.
export query list(user: User, db: State) -> List<Offer>? {
  (try access.board(db, user)).map(((id, home)) => offer(db, user, id, home))
}

export query one(user: User, db: State, id: Text) -> Offer {
  offer(db, user, id, access.home_on_board(db, user, id))
}

pub fn offer(db: State, user: User, id: Str, theirs: Home) -> Offer {
  Offer { id, flat: theirs.flat, side: theirs.side(), prospect: prospect(db, user, id, theirs) }
}

fn prospect(db: State, user: User, id: Str, theirs: Home) -> Prospect {
  mine = access.checked_home(db, user) else return :unknown
  match matching.fit(mine, theirs) {
    :matches(_) if was_turned_down(db, user, mine, Party { member_id: id, home: theirs }) =>
      :turned_down
    :matches(amount) => :matches(mine.costs_in(theirs.flat, amount))
    :short_by(amount) => :short_by(amount)
    :blocked(obstacle) => :blocked(obstacle)
  }
}

// A no stands until either listing changes, or the household that said it proposes after all.
pub fn was_turned_down(db: State, user: User, mine: Home, other: Party) -> Bool {
  me = Party { member_id: user.id, home: mine }
  (_, latest) = access.own_swaps(db, user)
      .first_where(((_, swap)) => swap.terms.is_between(me, other))
    else return false
  latest.stage is :turned_down and latest.proposer_id == user.id
}
