// The flats that are on offer, and what each would mean for the member who is looking.
import calls
import server/backend { User }
import ../share/costs { Costs, Side }
import ../share/homes { Flat, Home, Obstacle }
import ../share/money { Euros }
import ./access
import ./matching
import ./state { State }

// It's `:unknown` for someone in the office who has no checked listing to compare.
pub type Prospect = matches(Costs) | short_by(Euros) | blocked(Obstacle) | unknown

// Another household's listing, with nothing that says who they are or what they pay.
pub data Offer { key id: Text, flat: Flat, side: Side, prospect: Prospect }

// Returns none for someone who may not see the board yet.
export query list(user: User, db: State) -> List<Offer>? {
  mine = access.checked_home(db, user)
  (try access.board(db, user)).map(((id, home)) => offer(id, home, mine))
}

export query one(user: User, db: State, id: Text) -> Offer {
  offer(id, access.home_on_board(db, user, id), access.checked_home(db, user))
}

pub fn offer(id: Str, theirs: Home, mine: Home?) -> Offer {
  Offer {
    id,
    flat: theirs.flat,
    side: theirs.side(),
    prospect: mine.map(home => prospect(home, theirs)) else :unknown,
  }
}

fn prospect(mine: Home, theirs: Home) -> Prospect {
  match matching.fit(mine, theirs) {
    :matches(amount) => :matches(mine.costs_in(theirs.flat, amount))
    :short_by(amount) => :short_by(amount)
    :blocked(obstacle) => :blocked(obstacle)
  }
}
