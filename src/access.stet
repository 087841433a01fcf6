// Who may see and do what. Queries and mutations get their rows from these functions, and don't
// test the user themselves.
import server/backend { User }
import ./state { Listing, State }

pub fn own_listing(db: State, user: User) -> Listing? { db.listings.get(user.id) }
