// The server's routes.
import server/backend
import server/http
import ./account
import ./account_mail
import ./board
import ./desk
import ./errands
import ./history
import ./hours
import ./overview
import ./people
import ./reset
import ./standing
import ./state { database }
import ./tickets

pub fn config() -> http.Config {
  http.Config {
    logged_params: ["id"],  // The log shows each mutation's id, so it mustn't be a secret.
  }
}

// A file's add_routes serves its queries and mutations.
pub fn add(edit router: backend.Router) {
  account.add_routes(edit router)
  board.add_routes(edit router)
  desk.add_routes(edit router)
  errands.add_routes(edit router)
  hours.add_routes(edit router)
  people.add_routes(edit router)
  reset.add_routes(edit router)
  tickets.add_routes(edit router)
  add_reason_readers(edit router)
  backend.add_sign_out(edit router, database)
  router.background(() => account_mail.send_codes(database))
  router.background(() => account_mail.send_links(database))
}

// These files can read the reason for a visit, so nothing in them may save or send anything but its
// reply. Put a mutation in another file.
pub fn add_reason_readers(edit router: backend.Router) {
  claim never uses state.State.rules  // which every change runs
  claim never uses files
  claim never uses network

  history.add_routes(edit router)
  overview.add_routes(edit router)
  standing.add_routes(edit router)
}

// Says who sent each request.
pub fn identify(request: backend.Credentials) -> backend.Identity {
  backend.identify(request, database.members())
}
