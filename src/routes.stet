// The server's routes.
import server/backend
import server/http
import ./account
import ./account_mail
import ./booking
import ./corrections
import ./distances
import ./history
import ./mail_delivery
import ./offers
import ./people
import ./pilot_notes
import ./planning
import ./preview
import ./ranches
import ./requests
import ./reset
import ./state { database }
import ./tours
import ./working

// To keep one user from filling the server, add `calls_per_tenant` (`stet doc OVERLOAD`).
pub fn config() -> http.Config {
  http.Config {
    logged_params: ["id"],  // The log shows each mutation's id, so it mustn't be a secret.
  }
}

// A file's add_routes serves its queries and mutations.
pub fn add(edit router: backend.Router) {
  account.add_routes(edit router)
  booking.add_routes(edit router)
  corrections.add_routes(edit router)
  distances.add_routes(edit router)
  history.add_routes(edit router)
  offers.add_routes(edit router)
  people.add_routes(edit router)
  pilot_notes.add_routes(edit router)
  planning.add_routes(edit router)
  preview.add_routes(edit router)
  ranches.add_routes(edit router)
  requests.add_routes(edit router)
  reset.add_routes(edit router)
  tours.add_routes(edit router)
  working.add_routes(edit router)
  backend.add_sign_out(edit router, database)
  router.background(() => account_mail.send_codes(database))
  router.background(() => account_mail.send_links(database))
  router.background(() => mail_delivery.send_queued())
}

// Says who sent each request.
pub fn identify(request: backend.Credentials) -> backend.Identity {
  backend.identify(request, database.members())
}
