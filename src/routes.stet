// The server's routes.
import error
import server/backend
import server/http
import ./account
import ./account_mail
import ./closing
import ./copying
import ./deliveries
import ./games
import ./groups
import ./leftovers
import ./note_mail
import ./notes
import ./people
import ./profile
import ./reset
import ./rounds
import ./state { database }
import ./trades
import ./wants

pub fn config() -> http.Config {
  // The log shows who called each mutation, and the argument called `id` if it has one. So that
  // mustn't say what's on a want list or in a group.
  http.Config { logged_params: ["id"] }
}

// The fullest rounds of 2,000 games take a quarter of this, which leaves room for a slower machine.
// It's still less than the 30 seconds for which the page waits.
pub const closing_limits = http.Options { cpu: 20s }

// A file's add_routes serves its queries and mutations.
pub fn add(edit router: backend.Router, for_closing: http.Options) {
  account.add_routes(edit router)
  router.with(for_closing, group => closing.add_routes(edit group))
  copying.add_routes(edit router)
  deliveries.add_routes(edit router)
  games.add_routes(edit router)
  groups.add_routes(edit router)
  leftovers.add_routes(edit router)
  notes.add_routes(edit router)
  people.add_routes(edit router)
  profile.add_routes(edit router)
  reset.add_routes(edit router)
  rounds.add_routes(edit router)
  trades.add_routes(edit router)
  wants.add_routes(edit router)
  backend.add_sign_out(edit router, database)
  router.background(() => account_mail.send_codes(database))
  router.background(() => account_mail.send_links(database))
  router.background(() => note_mail.send_queued())
}

// Says who sent each request.
pub fn identify(request: backend.Credentials) -> backend.Identity {
  backend.identify(request, database.members())
}

// A request that runs out of memory or CPU time can't catch that, so closing's is reworded here.
pub fn error_response(request: backend.Request, failure: error.Error) -> http.Response {
  ran_out = failure.cause is :no_memory or (failure.cause is :stuck and failure.status is 413 | 422)
  if request.route() == "/_calls/closing/close" and ran_out and failure.had_no_effect() {
    too_large = error.new(422, "This round is too large to close, so it's still open.")
    return backend.error_response(request, too_large)
  }

  backend.error_response(request, failure)
}
