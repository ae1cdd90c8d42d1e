// The server's routes.
import server/backend
import server/http
import ../share/sheet_size
import ./account
import ./account_mail
import ./appearances
import ./download
import ./facts
import ./imports
import ./overview
import ./pages
import ./people
import ./reminders
import ./reset
import ./state { database }
import ./teams
import ./todo
import ./university
import ./versions

pub fn config() -> http.Config {
  http.Config {
    logged_params: ["id"],  // The log shows each mutation's id, so it mustn't be a secret.
  }
}

// JSON may take six bytes for each of a sheet's, and a save also brings back the preview.
const largest_import = 12 * sheet_size.most_bytes

// A file's add_routes serves its queries and mutations.
pub fn add(edit router: backend.Router) {
  account.add_routes(edit router)
  appearances.add_routes(edit router)
  download.add_routes(edit router)
  facts.add_routes(edit router)
  router.with(http.Options { max_body: largest_import }, group => imports.add_routes(edit group))
  overview.add_routes(edit router)
  pages.add_routes(edit router)
  people.add_routes(edit router)
  reset.add_routes(edit router)
  teams.add_routes(edit router)
  todo.add_routes(edit router)
  university.add_routes(edit router)
  versions.add_routes(edit router)
  backend.add_sign_out(edit router, database)
  router.background(() => account_mail.send_codes(database))
  router.background(() => account_mail.send_links(database))
  router.background(() => reminders.queue_hourly())
  router.background(() => reminders.send_queued())
}

// Says who sent each request.
pub fn identify(request: backend.Credentials) -> backend.Identity {
  backend.identify(request, database.members())
}
