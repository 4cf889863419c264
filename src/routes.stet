// The server's routes.
import server/backend
import server/http
import ./account
import ./account_mail
import ./agencies
import ./booking_mail
import ./bookings
import ./changes
import ./entries
import ./listing
import ./offers
import ./parking
import ./people
import ./reset
import ./schedule
import ./stands
import ./state { database }
import ./waiting

// To keep one user from filling the server, add `calls_per_tenant` (`stet doc OVERLOAD`).
pub fn config() -> http.Config {
  http.Config {
    logged_params: ["id"],  // The log shows each mutation's id, so it mustn't be a secret.
  }
}

// A file's add_routes serves its queries and mutations.
pub fn add(edit router: backend.Router) {
  account.add_routes(edit router)
  agencies.add_routes(edit router)
  bookings.add_routes(edit router)
  changes.add_routes(edit router)
  entries.add_routes(edit router)
  listing.add_routes(edit router)
  offers.add_routes(edit router)
  parking.add_routes(edit router)
  people.add_routes(edit router)
  reset.add_routes(edit router)
  schedule.add_routes(edit router)
  stands.add_routes(edit router)
  waiting.add_routes(edit router)
  backend.add_sign_out(edit router, database)
  router.background(() => account_mail.send_codes(database))
  router.background(() => account_mail.send_links(database))
  router.background(() => booking_mail.send_queued())
}

// Says who sent each request.
pub fn identify(request: backend.Credentials) -> backend.Identity {
  backend.identify(request, database.members())
}
