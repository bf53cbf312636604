import calls { Seen }
import server/access_test { Customer }
import server/scenarios
import ./account { joined, signed_in }
import ./copies
import ./custody
import ./hales { cousin, open_entries, rank, record_hales, record_of }
import ./items { gif, upload_of }
import ./main { play }
import ./people { invited }
import ./photos
import ./places
import ./schedule

// These two tests find each export by themselves. They fail if one relative can see or change
// what's another's, or if anyone can use what isn't for them.

test "while entries are open, each route keeps people to what's theirs" with scenarios {
  set_time_limit(5m)
  access_test.run(while_open, set_up_entrant, [
    :shared(for_everyone),
    :shared(for_the_family),
    :untested(only_after_the_draw),
  ])
}

test "after the draw, each route keeps people to what's theirs" with scenarios {
  set_time_limit(5m)
  access_test.run(once_drawn, set_up_keeper, [
    :shared(for_everyone),
    :shared(for_the_family),
    :shared_input("/_calls/copies/ask /_calls/copies/withdraw", "item"),
    :untested(only_before_the_draw),
  ])
}

// Each test leaves to the other the routes that can't work at its time.
const only_after_the_draw =
  "/_calls/custody/* /_calls/copies/* /_calls/drawing/* /_calls/register/*"

const only_before_the_draw = """
  /_calls/ancestry/* /_calls/items/* /_calls/photos/* /_calls/rankings/* /_calls/schedule/*
  /_calls/places/confirm_descent except /_calls/items/list /_calls/items/one /_calls/rankings/mine
  /_calls/schedule/status
  """

const for_everyone = "/_calls/account/join /_calls/reset/* /_calls/register/get"

const for_the_family = """
  /_calls/family/get /_calls/items/list /_calls/items/one /photos/* /_calls/schedule/status
  /_calls/drawing/record
  """

const for_the_historian = """
  /_calls/ancestry/* /_calls/people/* /_calls/items/* /_calls/photos/* /_calls/schedule/*
  /_calls/places/* except /_calls/items/list /_calls/items/one /_calls/schedule/status
  /_calls/places/tell_historian /_calls/places/confirm_descent
  """

// What a newcomer may use comes after `except`, so that a route that's added later is refused too.
const not_for_newcomers = """
  /_calls/* /photos/* except /_calls/account/* /_calls/reset/* /_calls/session /_calls/sign_out
  /_calls/register/get /_calls/places/tell_historian
  """

fn while_open(scene: fn()) {
  play(() => {
    historian = record_hales()
    historian.send(Server.photos.set(1, upload_of(gif)))
    open_entries(historian)
    scene()
  })
}

fn once_drawn(scene: fn()) {
  while_open(() => {
    for name in access_test.names { enter(name) }
    historian = signed_in("historian")
    historian.send(Server.schedule.close_now())
    _ = record_of(historian)
    scene()
  })
}

// One of the test's two users is Ann, who wants item 1, and the other is Bo, who wants item 2.
fn wish_of(name: Str) -> Int {
  if name == access_test.names[0] { 1 } else { 2 }
}

fn enter(name: Str) {
  rank(cousin(name, [1, 2, 4 + wish_of(name)]), [wish_of(name)])
}

fn set_up_entrant(name: Str) -> Customer {
  enter(name)
  with_others(name)
}

fn set_up_keeper(name: Str) -> Customer {
  (keeper, (asker, _)) = (signed_in(name), invited("asker-{name}", person: 6 + wish_of(name)))
  customer = with_others(name)
  keeper.send(Server.custody.accept(wish_of(name)))
  keeper.send(Server.copies.ask(4, "Post it to {name}"))
  asker.send(Server.copies.ask(wish_of(name), "Dear {name}"))
  keeper.send(
    Server.copies.answer(Seen.of(keeper.send(Server.copies.mine()).received[0]), true, "")
  )
  customer
}

fn with_others(name: Str) -> Customer {
  (relative, historian, signed_out) =
    (signed_in(name), signed_in("historian"), joined("old-{name}"))
  relative.send(Server.places.tell_historian("This is {name}"))
  expect relative.get("/photos/1").status() == 200
  expect signed_out.post("/_calls/sign_out", "").status() == 204
  (leaver, leaver_id) = invited("left-{name}", :historian)
  historian.send(Server.people.set_disabled(leaver_id, true))
  newcomer = joined("new-{name}")
  historian.send(Server.people.invite("guest-{name}@example.com", none))
  Customer {
    people: [relative],
    staff: [historian],
    staff_only: [for_the_historian],
    refused: [
      (signed_out, "/_calls/account/me"),
      (newcomer, not_for_newcomers),
      (leaver, not_for_newcomers),
    ],
  }
}
