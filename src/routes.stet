// The server's routes.
import server/backend
import server/http
import server/verbs { Verbs }
import ./account
import ./account_mail
import ./ancestry
import ./changes
import ./copies
import ./custody
import ./desk
import ./digests
import ./drawing
import ./family
import ./handover
import ./items
import ./notices
import ./people
import ./photos
import ./places
import ./rankings
import ./register
import ./reset
import ./schedule
import ./state { database }
import ./time_limit

pub fn config() -> http.Config {
  http.Config {
    logged_params: ["id"],  // The log shows each mutation's id, so it mustn't be a secret.
  }
}

// A file's add_routes serves its queries and mutations.
pub fn add(edit router: backend.Router) {
  account.add_routes(edit router)
  ancestry.add_routes(edit router)
  changes.add_routes(edit router)
  copies.add_routes(edit router)
  custody.add_routes(edit router)
  desk.add_routes(edit router)
  drawing.add_routes(edit router)
  family.add_routes(edit router)
  handover.add_routes(edit router)
  items.add_routes(edit router)
  people.add_routes(edit router)
  photos.add_routes(edit router)
  places.add_routes(edit router)
  rankings.add_routes(edit router)
  register.add_routes(edit router)
  reset.add_routes(edit router)
  schedule.add_routes(edit router)
  time_limit.add_routes(edit router)
  router.stream("GET /photos/:number", photos.send)
  router.stream("GET /photos/:number/small", photos.send_small_copy)
  backend.add_sign_out(edit router, database)
  router.background(() => drawing.make_when_due())
  router.background(() => time_limit.watch_deadlines())
  router.background(() => notices.send_all())
  router.background(() => digests.send_all())
  router.background(() => account_mail.send_codes(database))
  router.background(() => account_mail.send_links(database))
}

// Says who sent each request.
pub fn identify(request: backend.Credentials) -> backend.Identity {
  backend.identify(request, database.members())
}
