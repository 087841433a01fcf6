// A member's own listing.
import calls
import server/backend { User }
import ../share/homes { Home }
import ./access
import ./state { Listing, State }

export query mine(user: User, db: State) -> Home? { access.own_listing(db, user)?.home }

export mutation create(user: User, edit db: State, home: Home) {
  if db.listings.has(user.id) { fail calls.invalid("You've already listed your flat.") }
  db.listings.insert(user.id, Listing { home })
}
