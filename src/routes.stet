// The server's routes.
import server/backend
import server/http
import ./account
import ./account_mail
import ./approval
import ./attendance
import ./meetings
import ./minutes
import ./motions
import ./notes
import ./people
import ./register
import ./reset
import ./reviews
import ./roll
import ./state { database }
import ./succession
import ./withdrawal

pub fn config() -> http.Config {
  http.Config {
    logged_params: ["id"],  // The log shows each mutation's id, so it mustn't be a secret.
  }
}

// A file's add_routes serves its queries and mutations.
pub fn add(edit router: backend.Router) {
  account.add_routes(edit router)
  approval.add_routes(edit router)
  attendance.add_routes(edit router)
  meetings.add_routes(edit router)
  minutes.add_routes(edit router)
  motions.add_routes(edit router)
  notes.add_routes(edit router)
  people.add_routes(edit router)
  register.add_routes(edit router)
  reset.add_routes(edit router)
  reviews.add_routes(edit router)
  roll.add_routes(edit router)
  succession.add_routes(edit router)
  withdrawal.add_routes(edit router)
  backend.add_sign_out(edit router, database)
  router.background(() => account_mail.send_links(database))
}

// Says who sent each request.
pub fn identify(request: backend.Credentials) -> backend.Identity {
  backend.identify(request, database.members())
}
