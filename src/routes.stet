// The server's routes.
import server/backend
import server/http
import ./account
import ./account_mail
import ./batches
import ./departments
import ./dictionary
import ./importing
import ./people
import ./reset
import ./review
import ./state { database }
import ./suggestions
import ./undoing

// To keep one user from filling the server, add `calls_per_tenant` (`stet doc OVERLOAD`).
pub fn config() -> http.Config {
  http.Config {
    logged_params: ["id"],  // The log shows each mutation's id, so it mustn't be a secret.
  }
}

// Room for the largest sheet or batch, even if JSON takes six bytes for each of its characters.
const max_bulk_body = 20_000_000

// A file's add_routes serves its queries and mutations.
pub fn add(edit router: backend.Router) {
  account.add_routes(edit router)
  departments.add_routes(edit router)
  dictionary.add_routes(edit router)
  people.add_routes(edit router)
  reset.add_routes(edit router)
  review.add_routes(edit router)
  suggestions.add_routes(edit router)
  undoing.add_routes(edit router)
  router.with(http.Options { max_body: max_bulk_body }, group => {
    batches.add_routes(edit group)
    importing.add_routes(edit group)
  })

  backend.add_sign_out(edit router, database)
  router.background(() => account_mail.send_codes(database))
  router.background(() => account_mail.send_links(database))
}

// Says who sent each request.
pub fn identify(request: backend.Credentials) -> backend.Identity {
  backend.identify(request, database.members())
}
