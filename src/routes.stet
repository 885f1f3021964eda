// The server's routes.
import server/backend
import server/http
import ./account
import ./account_mail
import ./archive
import ./ministers
import ./papers
import ./people
import ./pool
import ./proceedings
import ./proposals
import ./questions
import ./requests
import ./reset
import ./sittings
import ./state { database }
import ./turns
import ./written
import ./written_answers

pub fn config() -> http.Config {
  http.Config {
    logged_params: ["id"],  // The log shows each mutation's id, so it mustn't be a secret.
  }
}

// A file's add_routes serves its queries and mutations.
pub fn add(edit router: backend.Router) {
  account.add_routes(edit router)
  archive.add_routes(edit router)
  ministers.add_routes(edit router)
  papers.add_routes(edit router)
  people.add_routes(edit router)
  pool.add_routes(edit router)
  proceedings.add_routes(edit router)
  proposals.add_routes(edit router)
  questions.add_routes(edit router)
  requests.add_routes(edit router)
  reset.add_routes(edit router)
  sittings.add_routes(edit router)
  turns.add_routes(edit router)
  written.add_routes(edit router)
  written_answers.add_routes(edit router)
  backend.add_sign_out(edit router, database)
  router.background(() => account_mail.send_links(database))
}

// Says who sent each request.
pub fn identify(request: backend.Credentials) -> backend.Identity {
  backend.identify(request, database.members())
}
