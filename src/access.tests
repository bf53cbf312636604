import calls { Edit, ExportCall, Seen }
import server/access_test { Customer }
import server/request_search
import server/scenarios { TestClient }
import ../share/catalog { Description }
import ./account { joined, signed_in }
import ./copies
import ./custody
import ./hales { letters_for, no_message, open_entries, rank, record_hales, record_of }
import ./handover { Note }
import ./items
import ./main { play }
import ./people { id_of, invited }
import ./photos
import ./pictures { gif, upload_of }
import ./places
import ./rankings
import ./schedule
import ./time_limit

// These two tests find each export by themselves. They fail if one relative can see or change
// what's another's, or if anyone can use what isn't for them.

test "while entries are open, each route keeps people to what's theirs" with scenarios {
  set_time_limit(5m)
  access_test.run(while_open, set_up_entrant, [
    :shared(for_everyone),
    :shared(for_the_family),
    :untested(only_after_the_draw),
  ])
}

test "after the draw, each route keeps people to what's theirs" with scenarios {
  set_time_limit(5m)
  access_test.run(once_drawn, set_up_keeper, [
    :shared(for_everyone),
    :shared(for_the_family),
    :shared_input("/_calls/copies/ask /_calls/copies/withdraw", "item"),
    :untested(only_before_the_draw),
  ])
}

// Each test leaves to the other the routes that can't work at its time. They're named one by one,
// so that a route that's added later is tried by both.
const only_after_the_draw = """
  /_calls/custody/accept /_calls/custody/decline /_calls/copies/ask /_calls/copies/answer
  /_calls/handover/confirm_arrival /_calls/handover/mark_sent /_calls/handover/take_back_mark
  /_calls/handover/write_note /_calls/time_limit/set_deadline
  """

const only_before_the_draw = """
  /_calls/places/confirm_descent /_calls/rankings/add /_calls/rankings/remove /_calls/rankings/move
  /_calls/rankings/withdraw /_calls/items/update /_calls/items/remove
  """

test "no route is left out by both tests" with scenarios {
  play(() => {
    served = scenarios.served_routes().map(((_, path)) => path)
    left_out = only_before_the_draw.words().list() + only_after_the_draw.words().list()
    for path in left_out {
      expect served.has(path) and left_out.count(other => other == path) == 1
    }
  })
}

test "while entries are open, nobody can use the routes that its test leaves out" with scenarios {
  while_open(() => {
    enter(access_test.names[0])
    newcomer = joined("mal")
    request = copies.Request {
      item: 1,
      title: "War letters",
      asker: "",
      asker_name: "",
      note: "Please",
      stage: :waiting,
      reply: "",
    }

    writing = Server.handover.write_note(1, Edit<Note>.of("", "12 Mill Lane"))
    expect_refused_to_all([writing], newcomer)
    expect_refused_to_all(
      [
        Server.custody.accept(1),
        Server.custody.decline(1),
        Server.handover.confirm_arrival(1),
        Server.handover.mark_sent(Seen.of(letters_for(5)), ""),
        Server.handover.take_back_mark(Seen.of(letters_for(5))),
        Server.copies.ask(1, "Please"),
        Server.copies.answer(Seen.of(request), true, ""),
        Server.time_limit.set_deadline(5, Clock.now() + 720h),
      ],
      newcomer,
    )
  })
}

test "after the draw, nobody can use the routes that its test leaves out" with scenarios {
  once_drawn(() => {
    (letters, newcomer) =
      (signed_in("historian").send(Server.items.one(1)).description, joined("mal"))
    retitling = Edit.of(letters, Description { title: "Mine" })
    expect_refused_to_all([Server.items.update(1, retitling)], newcomer)
    expect_refused_to_all(
      [
        Server.items.remove(1, Seen.of(letters)),
        Server.places.confirm_descent([1, 2, 5]),
        Server.rankings.add(2),
        Server.rankings.remove(1),
        Server.rankings.move(1, none),
        Server.rankings.withdraw(),
      ],
      newcomer,
    )
  })
}

fn expect_refused_to_all<T: Owned>(requests: [ExportCall<T>], newcomer: TestClient) {
  (relative, historian) = (signed_in(access_test.names[0]), signed_in("historian"))
  for request in requests {
    expect scenarios.anonymous().post_call(request).status() == 401
    expect newcomer.send(request) fails e and e.kind is :forbidden
    for member in [relative, historian] {
      expect member.send(request) fails e and e.kind is :forbidden | :invalid | :not_found
    }
  }
}

// A proof says nothing about a call that panics, so these look for one. With the seed as their
// parameter they'd try 128 each, which takes nearly an hour of processor time.

test "while entries are open, no request panics or breaks a rule" with scenarios {
  set_time_limit(5m)
  request_search.run(while_open, request_search.Seed(each(0..4)), set_up_entrant)
}

test "after the draw, no request panics or breaks a rule" with scenarios {
  set_time_limit(5m)
  request_search.run(once_drawn, request_search.Seed(each(0..4)), set_up_keeper)
}

const for_everyone = "/_calls/account/join /_calls/reset/* /_calls/register/get"

const for_the_family = """
  /_calls/family/get /_calls/items/list /_calls/items/one /photos/* /_calls/schedule/status
  /_calls/drawing/record /_calls/changes/list
  """

const for_the_historian = """
  /_calls/ancestry/* /_calls/people/* /_calls/items/* /_calls/photos/* /_calls/schedule/*
  /_calls/desk/* /_calls/time_limit/* /_calls/places/*
  except /_calls/items/list /_calls/items/one /_calls/schedule/status
  /_calls/places/tell_historian /_calls/places/confirm_descent
  """

// What a newcomer may use comes after `except`, so that a route that's added later is refused too.
const not_for_newcomers = """
  /_calls/* /photos/* except /_calls/account/* /_calls/reset/* /_calls/session /_calls/sign_out
  /_calls/register/get /_calls/places/tell_historian
  """

fn while_open(scene: fn()) {
  play(() => {
    historian = record_hales()
    historian.send(Server.photos.set(1, upload_of(gif), upload_of(gif)))
    for title in ["Locket", "Medal", "Bible", "Map"] {
      _ = historian.send(Server.items.add(Description { title }))
    }

    open_entries(historian)

    // In a set-up, these would come before the people who have to be refused an invitation.
    for name in access_test.names {
      _ = invited(name, person: 4 + wish_of(name))
      _ = invited("left-{name}", :historian)
      _ = invited("asker-{name}")
    }

    scene()
  })
}

fn once_drawn(scene: fn()) {
  while_open(() => {
    for name in access_test.names { enter(name) }
    historian = signed_in("historian")
    historian.send(Server.schedule.close_now())
    _ = record_of(historian)
    scene()
  })
}

// One of the test's two users is Ann, who wants item 1, and the other is Bo, who wants item 2.
fn wish_of(name: Str) -> Int {
  if name == access_test.names[0] { 1 } else { 2 }
}

// Each also wants an item of their own to give up again.
fn keepsake_of(name: Str) -> Int { 4 + wish_of(name) }

// And one that they leave unanswered, so that their deadline can be set.
fn unanswered_of(name: Str) -> Int { 6 + wish_of(name) }

fn enter(name: Str) {
  relative = signed_in(name)
  relative.send(Server.places.confirm_descent([1, 2, 4 + wish_of(name)]))
  rank(relative, [wish_of(name), keepsake_of(name), unanswered_of(name)])
}

fn set_up_entrant(name: Str) -> Customer {
  customer = with_others(name)
  enter(name)
  customer
}

fn set_up_keeper(name: Str) -> Customer {
  (customer, keeper, asker) = (with_others(name), signed_in(name), signed_in("asker-{name}"))
  historian = signed_in("historian")
  historian.send(
    Server.places.give(id_of(historian, "asker-{name}"), no_message, 6 + wish_of(name))
  )
  historian.send(Server.people.invite("late-{name}@example.com", 8 + wish_of(name)))
  keeper.send(Server.custody.accept(wish_of(name)))
  _ = keeper.send(Server.handover.write_note(wish_of(name), Edit<Note>.of("", "{name}'s house")))
  send_back(keeper, keepsake_of(name), "Parcel from {name}")
  keeper.send(Server.copies.ask(4, "Post it to {name}"))
  for is_sent in [false, true] {
    asker.send(Server.copies.ask(wish_of(name), "Dear {name}"))
    request = keeper.send(Server.copies.mine()).received[0]
    keeper.send(Server.copies.answer(Seen.of(request), is_sent, ""))
  }

  historian.send(Server.time_limit.set_deadline(4 + wish_of(name), Clock.now() + 720h))
  customer
}

// A relative only has something to send once they've received it and given it up.
fn send_back(keeper: TestClient, item: Int, note: Note) {
  keeper.send(Server.custody.accept(item))
  keeper.send(Server.handover.confirm_arrival(item))
  keeper.send(Server.custody.decline(item))
  for is_sent in [true, false, true] {
    parcel = Seen.of(keeper.send(Server.handover.mine()).to_send[0])
    keeper.send(
      if is_sent {
        Server.handover.mark_sent(parcel, note)
      } else {
        Server.handover.take_back_mark(parcel)
      }
    )
  }
}

fn with_others(name: Str) -> Customer {
  (relative, historian, signed_out) =
    (signed_in(name), signed_in("historian"), joined("old-{name}"))
  relative.send(Server.places.tell_historian("This is {name}"))
  for picture in ["/photos/1", "/photos/1/small"] { expect relative.get(picture).status() == 200 }
  expect signed_out.post("/_calls/sign_out", "").status() == 204
  leaver = signed_in("left-{name}")
  historian.send(Server.people.set_disabled(id_of(historian, "left-{name}"), true))
  newcomer = joined("new-{name}")
  historian.send(Server.people.invite("guest-{name}@example.com", none))
  Customer {
    people: [relative],
    staff: [historian],
    staff_only: [for_the_historian],
    refused: [
      (signed_out, "/_calls/account/me"),
      (newcomer, not_for_newcomers),
      (leaver, not_for_newcomers),
    ],
  }
}
