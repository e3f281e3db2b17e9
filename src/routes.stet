// The server's routes.
import server/backend
import server/http
import ./account
import ./account_mail
import ./book
import ./briefings
import ./decisions
import ./people
import ./proposals
import ./reset
import ./state { database }

// To keep one user from filling the server, add `calls_per_tenant` (`stet doc OVERLOAD`).
pub fn config() -> http.Config {
  http.Config {
    logged_params: ["id"],  // The log shows each mutation's id, so it mustn't be a secret.
  }
}

// A file's add_routes serves its queries and mutations.
pub fn add(edit router: backend.Router) {
  account.add_routes(edit router)
  book.add_routes(edit router)
  briefings.add_routes(edit router)

  // "Approve all" sends back each version that it showed, which can be 3 KB.
  router.with(http.Options { max_body: 12_000_000 }, group => decisions.add_routes(edit group))
  people.add_routes(edit router)
  proposals.add_routes(edit router)
  reset.add_routes(edit router)
  backend.add_sign_out(edit router, database)
  router.background(() => account_mail.send_codes(database))
  router.background(() => account_mail.send_links(database))
}

// Says who sent each request.
pub fn identify(request: backend.Credentials) -> backend.Identity {
  backend.identify(request, database.members())
}
