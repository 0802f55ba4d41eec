// The server's routes.
import system
import server/backend
import server/http
import ./account
import ./account_mail
import ./designing
import ./handing_over
import ./people
import ./reset
import ./results
import ./state { database }
import ./studies
import ./taking_part

pub fn config() -> http.Config {
  http.Config {
    logged_params: ["id"],  // The log shows each mutation's id, so it mustn't be a secret.
  }
}

// A file's add_routes serves its queries and mutations.
pub fn add(edit router: backend.Router) {
  account.add_routes(edit router)
  designing.add_routes(edit router)
  handing_over.add_routes(edit router)
  reset.add_routes(edit router)
  results.add_routes(edit router)
  studies.add_routes(edit router)
  taking_part.add_routes(edit router)

  // These are only for admins, who have to be able to disable someone with any number of studies.
  router.with(http.Options { memory: system.no_limit }, group => people.add_routes(edit group))

  backend.add_sign_out(edit router, database)
  router.background(() => account_mail.send_codes(database))
  router.background(() => account_mail.send_links(database))
}

// Says who sent each request.
pub fn identify(request: backend.Credentials) -> backend.Identity {
  backend.identify(request, database.members())
}
