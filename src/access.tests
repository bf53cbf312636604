import server/access_test { Customer }
import server/scenarios { anonymous }
import server/two_worlds
import ./account { joined, signed_in }
import ./hales { cousin, record_hales }
import ./main { play }
import ./people { invited }

// This fails if a user can see or change what's another's, or use what's the historian's. It finds
// each export by itself.
test "each route keeps users apart" with scenarios {
  set_time_limit(5m)
  access_test.run(play, set_up_users, [
    :shared("/_calls/account/join"),
    :shared("/_calls/reset/*"),
  ])
}

// The test above lets a `:shared` route send anything. This one plays a scene twice, changing only
// a secret, and fails if any route then sends an outsider something different.
test "only the historian can tell what a member's email address is" with scenarios {
  set_time_limit(5m)
  two_worlds.run(play, worlds => {
    (historian, bo) = (record_hales(), cousin("bo", [1, 2, 6]))
    _ = worlds.secretly_either(
      owner: historian,
      outsiders: [bo, anonymous()],
      () => historian.post_call(Server.people.invite("ann@example.com", 5)),
      () => historian.post_call(Server.people.invite("amy@example.com", 5)),
    )
  })
}

// This is called for each of two users, on one server.
fn set_up_users(name: Str) -> Customer {
  (user, signed_out, historian) = (joined(name), joined("old-{name}"), signed_in("historian"))
  expect signed_out.post("/_calls/sign_out", "").status() == 204
  (leaver, leaver_id) = invited("left-{name}", :historian)
  historian.send(Server.people.set_disabled(leaver_id, true))
  Customer {
    people: [user],
    staff: [copy historian],
    staff_only: ["/_calls/ancestry/*", "/_calls/people/*", "/_calls/items/add"],
    refused: [(signed_out, "/_calls/account/me"), (leaver, "/_calls/items/* /_calls/people/*")],
  }
}
