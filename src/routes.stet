// The server's routes.
import server/backend
import server/http
import ./account
import ./account_mail
import ./obstacles
import ./people
import ./report_list
import ./reports
import ./reset
import ./sharing
import ./shelters
import ./spreadsheet
import ./state { database }
import ./totals

// To keep one user from filling the server, add `calls_per_tenant` (`stet doc OVERLOAD`).
pub fn config() -> http.Config {
  http.Config {
    logged_params: ["id"],  // The log shows each mutation's id, so it mustn't be a secret.
  }
}

// A file's add_routes serves its queries and mutations.
pub fn add(edit router: backend.Router) {
  account.add_routes(edit router)
  obstacles.add_routes(edit router)
  people.add_routes(edit router)
  report_list.add_routes(edit router)
  reports.add_routes(edit router)
  reset.add_routes(edit router)
  sharing.add_routes(edit router)
  shelters.add_routes(edit router)
  spreadsheet.add_routes(edit router)
  totals.add_routes(edit router)
  backend.add_sign_out(edit router, database)
  router.background(() => account_mail.send_links(database))
}

// Says who sent each request.
pub fn identify(request: backend.Credentials) -> backend.Identity {
  backend.identify(request, database.members())
}
