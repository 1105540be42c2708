// The server's routes.
import server/backend
import server/http
import ./account
import ./account_mail
import ./answers
import ./board
import ./corrections
import ./crews
import ./jobs
import ./kinds
import ./lines
import ./logbooks
import ./mail/sending
import ./overview
import ./people
import ./recording
import ./reset
import ./state { database }

// To keep one user from filling the server, add `calls_per_tenant` (`stet doc OVERLOAD`).
pub fn config() -> http.Config {
  http.Config {
    logged_params: ["id"],  // The log shows each mutation's id, so it mustn't be a secret.
  }
}

// A file's add_routes serves its queries and mutations.
pub fn add(edit router: backend.Router) {
  account.add_routes(edit router)
  answers.add_routes(edit router)
  board.add_routes(edit router)
  corrections.add_routes(edit router)
  crews.add_routes(edit router)
  jobs.add_routes(edit router)
  kinds.add_routes(edit router)
  lines.add_routes(edit router)
  logbooks.add_routes(edit router)
  overview.add_routes(edit router)
  people.add_routes(edit router)
  recording.add_routes(edit router)
  reset.add_routes(edit router)
  backend.add_sign_out(edit router, database)
  router.background(() => account_mail.send_codes(database))
  router.background(() => account_mail.send_links(database))
  router.background(() => sending.send_all())
}

// Says who sent each request.
pub fn identify(request: backend.Credentials) -> backend.Identity {
  backend.identify(request, database.members())
}
