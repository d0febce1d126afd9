// The server's routes.
import server/backend
import server/http
import ./account
import ./account_mail
import ./checking
import ./languages
import ./next_wordings
import ./overview
import ./people
import ./phrasebook
import ./phrases
import ./reset
import ./reviewing
import ./state { database }
import ./translating

pub fn config() -> http.Config {
  http.Config {
    logged_params: ["id"],  // The log shows each mutation's id, so it mustn't be a secret.
  }
}

// A file's add_routes serves its queries and mutations.
pub fn add(edit router: backend.Router) {
  account.add_routes(edit router)
  checking.add_routes(edit router)
  languages.add_routes(edit router)
  next_wordings.add_routes(edit router)
  overview.add_routes(edit router)
  people.add_routes(edit router)
  phrasebook.add_routes(edit router)
  phrases.add_routes(edit router)
  reset.add_routes(edit router)
  reviewing.add_routes(edit router)
  translating.add_routes(edit router)
  backend.add_sign_out(edit router, database)
  router.background(() => account_mail.send_links(database))
}

// Says who sent each request.
pub fn identify(request: backend.Credentials) -> backend.Identity {
  backend.identify(request, database.members())
}
