// The server's routes.
import server/backend
import server/http
import ./account
import ./account_mail
import ./board
import ./cover
import ./history
import ./island
import ./outbox
import ./people
import ./posting
import ./practice
import ./releasing
import ./reserving
import ./reset
import ./sheet
import ./state { database }
import ./stays

// To keep one user from filling the server, add `calls_per_tenant` (`stet doc OVERLOAD`).
pub fn config() -> http.Config {
  http.Config {
    logged_params: ["id"],  // The log shows each mutation's id, so it mustn't be a secret.
  }
}

// A file's add_routes serves its queries and mutations.
pub fn add(edit router: backend.Router) {
  account.add_routes(edit router)
  board.add_routes(edit router)
  cover.add_routes(edit router)
  history.add_routes(edit router)
  island.add_routes(edit router)
  people.add_routes(edit router)
  posting.add_routes(edit router)
  practice.add_routes(edit router)
  releasing.add_routes(edit router)
  reserving.add_routes(edit router)
  reset.add_routes(edit router)
  sheet.add_routes(edit router)
  stays.add_routes(edit router)
  backend.add_sign_out(edit router, database)
  router.background(() => account_mail.send_links(database))
  router.background(() => outbox.send_all())
}

// Says who sent each request.
pub fn identify(request: backend.Credentials) -> backend.Identity {
  backend.identify(request, database.members())
}
