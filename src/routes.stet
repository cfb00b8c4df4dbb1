// The server's routes.
import server/backend
import server/http
import server/verbs { Verbs }
import ./account
import ./account_mail
import ./awards
import ./caseload
import ./documents
import ./history
import ./households
import ./months
import ./office
import ./people
import ./reset
import ./results
import ./review_mail
import ./reviews
import ./seasons
import ./spreadsheet
import ./state { database }

pub fn config() -> http.Config {
  http.Config {
    logged_params: ["id"],  // The log shows each mutation's id, so it mustn't be a secret.
  }
}

// A file's add_routes serves its queries and mutations.
pub fn add(edit router: backend.Router) {
  account.add_routes(edit router)
  awards.add_routes(edit router)
  caseload.add_routes(edit router)
  documents.add_routes(edit router)
  history.add_routes(edit router)
  households.add_routes(edit router)
  months.add_routes(edit router)
  office.add_routes(edit router)
  people.add_routes(edit router)
  reset.add_routes(edit router)
  results.add_routes(edit router)
  reviews.add_routes(edit router)
  seasons.add_routes(edit router)
  router.read("GET /households.csv", spreadsheet.download)
  router.stream("GET /documents/:household/:date/:id", documents.send)
  backend.add_sign_out(edit router, database)
  router.background(() => account_mail.send_codes(database))
  router.background(() => account_mail.send_links(database))
  router.background(() => review_mail.send_notices())
}

// Says who sent each request.
pub fn identify(request: backend.Credentials) -> backend.Identity {
  backend.identify(request, database.members())
}
