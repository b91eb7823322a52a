// The server's routes.
import system
import server/backend
import server/http
import ./account
import ./account_mail
import ./bids
import ./contacts
import ./handovers
import ./ledger
import ./offers
import ./openings
import ./people
import ./reset
import ./state { database }

// To keep one user from filling the server, add `calls_per_tenant` (`stet doc OVERLOAD`).
pub fn config() -> http.Config {
  http.Config {
    // The log shows these beside the caller, so an offer's id here would give its chain away.
    logged_params: ["member_id"],
  }
}

// A file's add_routes serves its queries and mutations.
pub fn add(edit router: backend.Router) {
  account.add_routes(edit router)
  bids.add_routes(edit router)
  handovers.add_routes(edit router)
  ledger.add_routes(edit router)
  offers.add_routes(edit router)
  openings.add_routes(edit router)
  reset.add_routes(edit router)

  // Removing a contact or disabling an account holds each offer that it changes in memory.
  router.with(http.Options { memory: system.no_limit }, group => {
    contacts.add_routes(edit group)
    people.add_routes(edit group)
  })

  backend.add_sign_out(edit router, database)
  router.background(() => account_mail.send_codes(database))
  router.background(() => account_mail.send_links(database))
}

// Says who sent each request.
pub fn identify(request: backend.Credentials) -> backend.Identity {
  backend.identify(request, database.members())
}
