// The server's routes.
import server/backend
import server/http
import server/verbs { Verbs }
import ./account
import ./account_mail
import ./calling
import ./contest
import ./desk
import ./exhibits
import ./partners
import ./people
import ./registrations
import ./reset
import ./results
import ./state { database }
import ./verdicts
import ./voting

pub fn config() -> http.Config {
  http.Config {
    logged_params: ["id"],  // The log shows each mutation's id, so it mustn't be a secret.

    // Anyone can get an account, and each save is logged. This allows bursts of five times as many.
    calls_per_tenant_per_second: 50,
  }
}

// A file's add_routes serves its queries and mutations.
pub fn add(edit router: backend.Router) {
  account.add_routes(edit router)
  calling.add_routes(edit router)
  contest.add_routes(edit router)
  desk.add_routes(edit router)
  exhibits.add_routes(edit router)
  partners.add_routes(edit router)
  people.add_routes(edit router)
  registrations.add_routes(edit router)
  reset.add_routes(edit router)
  verdicts.add_routes(edit router)
  voting.add_routes(edit router)
  router.read("GET /ranking.csv", results.download)
  backend.add_sign_out(edit router, database)
  router.background(() => calling.lapse_calls_on_time())
  router.background(() => account_mail.send_codes(database))
  router.background(() => account_mail.send_links(database))
}

// Says who sent each request.
pub fn identify(request: backend.Credentials) -> backend.Identity {
  backend.identify(request, database.members())
}
