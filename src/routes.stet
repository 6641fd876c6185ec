// The server's routes.
import server/backend
import server/http
import ./account
import ./account_mail
import ./books
import ./drafts
import ./entries
import ./exchanges
import ./history
import ./judges
import ./limits
import ./merges
import ./offers
import ./overview
import ./panel
import ./people
import ./piles
import ./reset
import ./settling
import ./spreadsheet
import ./step_backs
import ./state { database }

// To keep one user from filling the server, add `calls_per_tenant` (`stet doc OVERLOAD`).
pub fn config() -> http.Config {
  http.Config {
    logged_params: ["id"],  // The log shows each mutation's id, so it mustn't be a secret.
  }
}

// A file's add_routes serves its queries and mutations.
pub fn add(edit router: backend.Router) {
  account.add_routes(edit router)
  books.add_routes(edit router)
  drafts.add_routes(edit router)
  entries.add_routes(edit router)
  exchanges.add_routes(edit router)
  history.add_routes(edit router)
  judges.add_routes(edit router)
  limits.add_routes(edit router)
  merges.add_routes(edit router)
  offers.add_routes(edit router)
  overview.add_routes(edit router)
  panel.add_routes(edit router)
  people.add_routes(edit router)
  piles.add_routes(edit router)
  reset.add_routes(edit router)
  settling.add_routes(edit router)
  spreadsheet.add_routes(edit router)
  step_backs.add_routes(edit router)
  backend.add_sign_out(edit router, database)
  router.background(() => account_mail.send_codes(database))
  router.background(() => account_mail.send_links(database))
}

// Says who sent each request.
pub fn identify(request: backend.Credentials) -> backend.Identity {
  backend.identify(request, database.members())
}
