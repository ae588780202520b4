// The server's routes.
import server/backend
import server/http
import server/verbs { Verbs }
import ./account
import ./account_mail
import ./decisions
import ./desk
import ./license_page
import ./licenses
import ./notices
import ./offers
import ./people
import ./picture_page
import ./pictures
import ./previews
import ./request_page
import ./requests
import ./reset
import ./state { database }

// To keep one user from filling the server, add `calls_per_tenant` (`stet doc OVERLOAD`).
pub fn config() -> http.Config {
  http.Config {
    logged_params: ["id"],  // The log shows each mutation's id, so it mustn't be a secret.
  }
}

// A file's add_routes serves its queries and mutations.
pub fn add(edit router: backend.Router) {
  account.add_routes(edit router)
  decisions.add_routes(edit router)
  desk.add_routes(edit router)
  license_page.add_routes(edit router)
  licenses.add_routes(edit router)
  offers.add_routes(edit router)
  people.add_routes(edit router)
  picture_page.add_routes(edit router)
  pictures.add_routes(edit router)
  previews.add_routes(edit router)
  request_page.add_routes(edit router)
  requests.add_routes(edit router)
  reset.add_routes(edit router)
  router.stream("GET /previews/:id", previews.send)
  backend.add_sign_out(edit router, database)
  router.background(() => account_mail.send_codes(database))
  router.background(() => account_mail.send_links(database))
  router.background(() => notices.send_queued())
}

// Says who sent each request.
pub fn identify(request: backend.Credentials) -> backend.Identity {
  backend.identify(request, database.members())
}
