// The server's routes.
import server/backend
import server/http
import server/verbs { Verbs }
import ../share/list_limits
import ./account
import ./account_mail
import ./approvals
import ./forms
import ./imports
import ./limits
import ./nominations
import ./people
import ./profiles
import ./progress
import ./reminders
import ./reports
import ./reset
import ./reviews
import ./sharing
import ./people_csv
import ./state { database }

pub fn config() -> http.Config {
  http.Config {
    logged_params: ["id"],  // The log shows each mutation's id, so it mustn't be a secret.
  }
}

// A staff list is sent in base64, which makes it a third larger.
const import_options = http.Options { max_body: list_limits.max_bytes * 3 / 2 }

// A file's add_routes serves its queries and mutations.
pub fn add(edit router: backend.Router) {
  account.add_routes(edit router)
  approvals.add_routes(edit router)
  forms.add_routes(edit router)
  router.with(import_options, group => imports.add_routes(edit group))
  limits.add_routes(edit router)
  nominations.add_routes(edit router)
  people.add_routes(edit router)
  profiles.add_routes(edit router)
  progress.add_routes(edit router)
  reminders.add_routes(edit router)
  reports.add_routes(edit router)
  reset.add_routes(edit router)
  reviews.add_routes(edit router)
  sharing.add_routes(edit router)
  router.read("GET /people.csv", people_csv.download)
  backend.add_sign_out(edit router, database)
  router.background(() => account_mail.send_links(database))
  router.background(() => reminders.send_queued())
}

// Says who sent each request.
pub fn identify(request: backend.Credentials) -> backend.Identity {
  backend.identify(request, database.members())
}
