// The family has three days to object to a weighty change.
import calls { Edit, Seen }
import tasks
import test_tabs
import server/scenarios { TestClient, checkpoint, move_clock, wait }
import ../share/catalog { Description }
import ./account { signed_in }
import ./ancestry { Details }
import ./changes
import ./hales {
  enter_four, is_taken, listed_for, move_under, no_message, on, place_four, rank, record_of,
  wait_until,
}
import ./items
import ./main { play }
import ./people { id_of }
import ./photos
import ./pictures { gif, upload_of }
import ./places
import ./schedule

fn close_now(historian: TestClient) { historian.send(Server.schedule.close_now()) }

// Changes are saved a moment after the test has sent them.
fn three_days_after_change(relative: TestClient, number: Int) -> Moment {
  relative.send(Server.changes.list()).reversed()[number].at + 72h
}

test "after Di is moved, entries can't be closed for three days" with scenarios {
  play(() => {
    four = enter_four()
    wait_until(on("03-10T12:00"))
    move_under(four.historian, 8, 2)
    for at in [Clock.now(), on("03-13T11:59")] {
      wait_until(at)
      expect close_now(four.historian) fails e and e.message.contains("13 Mar 2027 12:00")
    }

    wait_until(three_days_after_change(four.ann, 0))
    close_now(four.historian)
    expect record_of(four.di).entrants.has([1, 2, 8])
  })
}

test "the historian's desk says when entries can close" with scenarios, test_tabs {
  play(() => {
    historian = enter_four().historian
    move_under(historian, 8, 2)
    desk = historian.open_tab("/")
    desk.click("Close entries early")
    desk.click("Close and draw")
    expect desk.screen().contains("entries can't close before Thu, 04 Mar 2027 09:00")
  })
}

test "setting the server's clock back doesn't shorten the time to object" with scenarios {
  play(() => {
    historian = enter_four().historian
    wait_until(on("03-10T12:00"))
    move_under(historian, 8, 2)
    move_clock(-48h)
    _ = historian.send(Server.items.add(Description { title: "Bible" }))
    sooner = Server.schedule.move_closing(Seen.of(on("03-31T12:00")), on("03-12T12:00"))
    expect historian.send(sooner) fails e and e.message.contains("13 Mar 2027 12:00")
  })
}

test "of a weighty change and closing at once that arrive together, only one is made"
    with scenarios {
  play(() => {
    historian = enter_four().historian
    disabling = Server.people.set_disabled(id_of(historian, "di"), true)
    simulate(only: [], () => {
      racing = [Server.schedule.close_now(), Server.photos.set(1, upload_of(gif)), disabling]
      _ = tasks.map_index(3, index => historian.post_call(racing[index]))
      is_open = historian.send(Server.schedule.status()).phase is :open
      expect listed_for(historian).size == if is_open { 2 } else { 0 }
      expect (historian.send(Server.items.one(1)).photo_version is not none) == is_open
    })
  })
}

test "Cy can't be shut out by taking back his place" with scenarios {
  play(() => {
    four = place_four()
    (historian, cy) = (four.historian, id_of(four.historian, "cy"))
    historian.send(Server.schedule.open(on("03-31T12:00")))
    for relative in [four.ann, four.bo, four.di] { rank(relative, [1]) }
    historian.send(Server.places.take_back(cy, Seen.of(some(7))))
    expect close_now(historian) fails e and e.message.contains("to object")

    wait(1h)
    historian.send(Server.places.give(cy, no_message, 7))
    four.cy.send(Server.places.confirm_descent([1, 2, 7]))
    rank(four.cy, [1])
    allowed_at = three_days_after_change(four.cy, 0)
    wait_until(allowed_at - 1s)
    expect close_now(historian) fails e and e.message.contains("to object")
    wait_until(allowed_at)
    close_now(historian)
    expect listed_for(four.cy) == ["Took back Cy's place", "Gave Cy a place"]
  })
}

test "in the last three days, only people and places are added" with scenarios {
  play(() => {
    historian = enter_four().historian
    wait_until(on("03-28T12:01"))
    (since, adding) = (checkpoint(), Server.items.add(Description { title: "Bible" }))
    expect historian.send(adding) fails e and e.message.contains("Put the closing time back first")
    expect historian.send(Server.people.set_disabled(id_of(historian, "di"), true)) fails e
      and e.message.contains("Put the closing time back first")
    wait(2h)
    expect listed_for(signed_in("di")).is_empty() and since.outgoing_calls("MAIL").is_empty()

    ed = historian.send(Server.ancestry.add(Details { name: "Ed", years: "2001", parent: "4" }))
    historian.send(Server.people.invite("ed@example.com", ed))
    expect historian.send(Server.changes.list()).map(entry => entry.summary)
      == ["Gave Ed (2001) a place", "Added Ed (2001) to the tree"]

    historian.send(Server.schedule.move_closing(Seen.of(on("03-31T12:00")), on("04-02T12:00")))
    expect historian.send(adding) == 5
  })
}

test "entries close at once if everyone has entered, and nothing weighty has changed"
    with scenarios, test_tabs {
  play(() => {
    four = place_four()
    historian = four.historian
    (watch, clock) = (
      historian.send(Server.items.one(4)).description,
      Description { title: "Clock", story: "Oil it.\nWind it. " },
    )
    _ = historian.send(Server.items.update(4, Edit.of(watch, clock)))
    historian.send(Server.schedule.open(Clock.now() + 72h + 1s))  // It takes a moment to arrive.
    for relative in [four.ann, four.bo, four.cy, four.di] { rank(relative, [1]) }
    tab = historian.open_tab("/items/4")
    tab.click("Edit")
    tab.click("Save")
    close_now(historian)
    expect record_of(four.ann).entrants.size == 4 and listed_for(four.ann).is_empty()
  })
}

// ## A plain model
// A server that refused everything would keep the rules, so this also says what has to be allowed.

type Weighty =
  | move
  | remove_person
  | add_item
  | retitle
  | remove_item
  | photograph
  | uninvite
  | disable

// Each step takes a minute, so that none falls on the very moment when three days are up.
type Days = Int where 1 <= it <= 4
type Step = weighty(Weighty) | add_person | wait(Days) | close_in(Days) | close_now
type Steps = List<Step> where it.size <= 10

fn add_person(historian: TestClient) -> Int {
  historian.send(Server.ancestry.add(Details { name: "Hal", parent: "4" }))
}

// Each of these is one weighty change, and leaves everyone who has a place in the draw.
fn make_change(historian: TestClient, weighty: Weighty, step: Int) {
  last = historian.send(Server.items.list()).last() else panic("there are more items than steps")
  match weighty {
    :move => move_under(historian, 8, add_person(historian))
    :remove_person => historian.send(Server.ancestry.remove(add_person(historian), Seen.of("Hal")))
    :add_item => _ = historian.send(Server.items.add(Description { title: "Bible" }))
    :retitle => {
      retitling = Edit.of(last.description, Description { title: "Bills {step}" })
      _ = historian.send(Server.items.update(last.number, retitling))
    }
    :remove_item => historian.send(Server.items.remove(last.number, Seen.of(last.description)))
    :photograph => historian.send(Server.photos.set(1, upload_of("{gif} {step}")))
    :uninvite => historian.send(Server.people.withdraw(id_of(historian, "guest")))
    :disable => {
      for is_disabled in [false, true] {
        historian.send(Server.people.set_disabled(id_of(historian, "di"), is_disabled))
      }
    }
  }
}

test "whatever the historian does, the family has three days to object, and no more is asked of her" (
  steps: Steps,
) with scenarios {
  set_time_limit(5m)
  play(() => {
    four = place_four()
    for _ in steps {
      _ = four.historian.send(Server.items.add(Description { title: "Spare" }))
    }

    var closes_at = Clock.now() + 120h, objections_end = Clock.now(), has_guest = false
    four.historian.send(Server.schedule.open(closes_at))
    for relative in [four.ann, four.bo, four.cy, four.di] { rank(relative, [1]) }

    for number, step in steps {
      wait(1m)
      (now, historian) = (Clock.now(), signed_in("historian"))
      if now >= closes_at { break }
      match step {
        :weighty(weighty) => {
          if weighty is :uninvite {
            historian.send(Server.people.invite("guest@example.com", 9))
            has_guest = true
          }

          is_allowed = closes_at >= now + 72h
          expect is_taken(() => make_change(historian, weighty, number), refusals: [400])
            == is_allowed
          if is_allowed { objections_end = now + 72h }
          if is_allowed and weighty is :uninvite { has_guest = false }
        }
        :add_person => _ = add_person(historian)
        :wait(days) => wait(24h * days, jumps: 4)
        :close_in(days) => {
          wanted = now + 24h * days + 30s
          is_allowed = wanted >= closes_at or days >= 3
          moving = Server.schedule.move_closing(Seen.of(closes_at), wanted)
          expect is_taken(() => historian.send(moving), refusals: [400]) == is_allowed
          if is_allowed { closes_at = wanted }
        }
        :close_now => {
          is_allowed = now >= objections_end and not has_guest
          expect is_taken(() => close_now(historian), refusals: [400]) == is_allowed
          if is_allowed { closes_at = now }
        }
      }

      expect historian.send(Server.schedule.status()).closes_at is some(at) and at >= objections_end
    }
  })
}
