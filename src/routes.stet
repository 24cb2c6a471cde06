// The server's routes.
import server/backend
import server/http
import ./account
import ./account_mail
import ./board
import ./comments
import ./desk
import ./minutes
import ./people
import ./proposals
import ./ratings
import ./record
import ./redactions
import ./reset
import ./resident_mail { Email }
import ./state { database }
import ./summaries

pub fn config() -> http.Config {
  http.Config {
    logged_params: ["id"],  // The log shows each mutation's id, so it mustn't be a secret.
  }
}

// A file's add_routes serves its queries and mutations.
pub fn add(edit router: backend.Router) {
  account.add_routes(edit router)
  board.add_routes(edit router)
  comments.add_routes(edit router)
  desk.add_routes(edit router)
  minutes.add_routes(edit router)
  people.add_routes(edit router)
  proposals.add_routes(edit router)
  ratings.add_routes(edit router)
  record.add_routes(edit router)
  redactions.add_routes(edit router)
  reset.add_routes(edit router)
  summaries.add_routes(edit router)
  backend.add_sign_out(edit router, database)
  router.background(() => account_mail.send_codes(database))
  router.background(() => account_mail.send_links(database))
  router.background(() => Email.rating_request.send_queued())
  router.background(() => Email.redaction_notice.send_queued())
}

// Says who sent each request.
pub fn identify(request: backend.Credentials) -> backend.Identity {
  backend.identify(request, database.members())
}
