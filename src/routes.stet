// The server's routes.
import server/backend
import server/http
import ./account
import ./account_mail
import ./airport
import ./claims
import ./conversation
import ./desk
import ./disposing
import ./handover
import ./notices
import ./people
import ./queue
import ./reset
import ./review
import ./state { database }
import ./to_clear
import ./tray_list
import ./trays
import ./verifying

pub fn config() -> http.Config {
  http.Config {
    logged_params: ["id"],  // The log shows each mutation's id, so it mustn't be a secret.
  }
}

// A file's add_routes serves its queries and mutations.
pub fn add(edit router: backend.Router) {
  account.add_routes(edit router)
  airport.add_routes(edit router)
  claims.add_routes(edit router)
  conversation.add_routes(edit router)
  desk.add_routes(edit router)
  disposing.add_routes(edit router)
  handover.add_routes(edit router)
  people.add_routes(edit router)
  queue.add_routes(edit router)
  reset.add_routes(edit router)
  review.add_routes(edit router)
  to_clear.add_routes(edit router)
  tray_list.add_routes(edit router)
  trays.add_routes(edit router)
  verifying.add_routes(edit router)
  backend.add_sign_out(edit router, database)
  router.background(() => account_mail.send_codes(database))
  router.background(() => account_mail.send_links(database))
  router.background(() => notices.deliver_all())
}

// Says who sent each request.
pub fn identify(request: backend.Credentials) -> backend.Identity {
  backend.identify(request, database.members())
}
