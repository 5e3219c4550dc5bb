// The server's routes.
import server/backend
import server/http
import ./account
import ./account_mail
import ./chart
import ./history
import ./patterns
import ./people
import ./repeats
import ./reset
import ./reviews
import ./rows
import ./sample
import ./sheets
import ./state { database }

// To keep one user from filling the server, add `calls_per_tenant` (`stet doc OVERLOAD`).
pub fn config() -> http.Config {
  http.Config {
    logged_params: ["id"],  // The log shows each mutation's id, so it mustn't be a secret.
  }
}

// A file's add_routes serves its queries and mutations.
pub fn add(edit router: backend.Router) {
  account.add_routes(edit router)
  chart.add_routes(edit router)
  history.add_routes(edit router)
  patterns.add_routes(edit router)
  people.add_routes(edit router)
  repeats.add_routes(edit router)
  reset.add_routes(edit router)

  // The largest paste that's allowed comes to over 3 MB, as does the design in an approval.
  router.with(http.Options { max_body: 4_000_000 }, group => {
    reviews.add_routes(edit group)
    rows.add_routes(edit group)
  })

  sample.add_routes(edit router)
  sheets.add_routes(edit router)
  backend.add_sign_out(edit router, database)
  router.background(() => account_mail.send_codes(database))
  router.background(() => account_mail.send_links(database))
}

// Says who sent each request.
pub fn identify(request: backend.Credentials) -> backend.Identity {
  backend.identify(request, database.members())
}
