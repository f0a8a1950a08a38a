// The server's routes.
import server/backend
import server/http
import ./account
import ./account_mail
import ./employers
import ./inbox
import ./more_time
import ./offers
import ./people
import ./records
import ./registrations
import ./reminders
import ./reporting
import ./reset
import ./reviews
import ./sittings
import ./state { database }
import ./to_do

// To keep one user from filling the server, add `calls_per_tenant` (`stet doc OVERLOAD`).
pub fn config() -> http.Config {
  http.Config {
    logged_params: ["id"],  // The log shows each mutation's id, so it mustn't be a secret.
  }
}

// A file's add_routes serves its queries and mutations.
pub fn add(edit router: backend.Router) {
  account.add_routes(edit router)
  employers.add_routes(edit router)
  inbox.add_routes(edit router)
  more_time.add_routes(edit router)
  offers.add_routes(edit router)
  people.add_routes(edit router)
  records.add_routes(edit router)
  registrations.add_routes(edit router)
  reminders.add_routes(edit router)
  reporting.add_routes(edit router)
  reset.add_routes(edit router)
  reviews.add_routes(edit router)
  sittings.add_routes(edit router)
  to_do.add_routes(edit router)
  backend.add_sign_out(edit router, database)
  router.background(() => account_mail.send_links(database))
  router.background(() => reminders.deliver())
}

// Says who sent each request.
pub fn identify(request: backend.Credentials) -> backend.Identity {
  backend.identify(request, database.members())
}
