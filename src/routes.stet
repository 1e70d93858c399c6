// The server's routes.
import server/backend
import server/http
import ./account
import ./account_mail
import ./billing
import ./carriers
import ./closing
import ./people
import ./reset
import ./reviews
import ./rounds
import ./setup
import ./state { database }
import ./statement_mail
import ./timeline
import ./to_do
import ./trailers
import ./typos
import ./yard

// To keep one user from filling the server, add `calls_per_tenant` (`stet doc OVERLOAD`).
pub fn config() -> http.Config {
  http.Config {
    logged_params: ["id"],  // The log shows each mutation's id, so it mustn't be a secret.
  }
}

// A file's add_routes serves its queries and mutations.
pub fn add(edit router: backend.Router) {
  account.add_routes(edit router)
  billing.add_routes(edit router)
  carriers.add_routes(edit router)
  closing.add_routes(edit router)
  people.add_routes(edit router)
  reset.add_routes(edit router)
  reviews.add_routes(edit router)
  rounds.add_routes(edit router)
  setup.add_routes(edit router)
  timeline.add_routes(edit router)
  to_do.add_routes(edit router)
  trailers.add_routes(edit router)
  typos.add_routes(edit router)
  yard.add_routes(edit router)
  backend.add_sign_out(edit router, database)
  router.background(() => account_mail.send_codes(database))
  router.background(() => account_mail.send_links(database))
  router.background(() => statement_mail.send_queued())
}

// Says who sent each request.
pub fn identify(request: backend.Credentials) -> backend.Identity {
  backend.identify(request, database.members())
}
