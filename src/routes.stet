// The server's routes.
import server/backend
import server/http
import ./account
import ./account_mail
import ./board
import ./carry_overs
import ./checks
import ./exchanges
import ./listings
import ./notices
import ./payments
import ./people
import ./proposals
import ./reset
import ./swaps
import ./state { database }

pub fn config() -> http.Config {
  http.Config {
    logged_params: ["id"],  // The log shows each mutation's id, so it mustn't be a secret.
  }
}

// A file's add_routes serves its queries and mutations.
pub fn add(edit router: backend.Router) {
  account.add_routes(edit router)
  board.add_routes(edit router)
  carry_overs.add_routes(edit router)
  checks.add_routes(edit router)
  exchanges.add_routes(edit router)
  listings.add_routes(edit router)
  payments.add_routes(edit router)
  people.add_routes(edit router)
  proposals.add_routes(edit router)
  reset.add_routes(edit router)
  swaps.add_routes(edit router)
  backend.add_sign_out(edit router, database)
  router.background(() => account_mail.send_codes(database))
  router.background(() => account_mail.send_links(database))
  router.background(() => notices.send_queued())
  router.background(() => notices.remind_office_daily())
}

// Says who sent each request.
pub fn identify(request: backend.Credentials) -> backend.Identity {
  backend.identify(request, database.members())
}
