import calls { Edit, Seen }
import server/scenarios {
  Checkpoint, OutgoingCall, checkpoint, kill, last_as_reply, set_peer, start, wait,
}
import ../share/catalog { Description }
import ./account { joined }
import ./ancestry { Details }
import ./hales { enter_four, move_under, no_message, on, wait_until }
import ./inbox { inbox_of }
import ./items
import ./main { play }
import ./people { id_of }
import ./places

fn digests_for(name: Str, since: Checkpoint) -> List<OutgoingCall> {
  inbox_of(name, since, "Changes")
}

fn are_an_hour_apart(mails: [OutgoingCall]) -> Bool {
  every index in 1..mails.size {
    Duration.from_ms(mails[index].at - mails[index - 1].at) >= 1h
  }
}

test "thirty new items are mailed to everyone within the hour, in one mail or two" with scenarios {
  restarts = each(false, true)
  play(() => {
    historian = enter_four().historian
    wait_until(on("03-10T09:00"))
    since = checkpoint()
    for number in 0..30 {
      _ = historian.send(Server.items.add(Description { title: "Letter {number}" }))
      wait(40s)
    }

    wait_until(on("03-10T09:30"))
    if restarts {
      kill()
      start([])
    }

    wait_until(on("03-10T10:20"))
    for name in ["ann", "bo", "cy", "di"] {
      mails = digests_for(name, since)
      expect mails.size is 1 | 2 and are_an_hour_apart(mails)
      for number in 0..30 {
        expect mails.count(mail => mail.body.contains("“Letter {number}”")) == 1
      }
    }
  })
}

test "a mail gives an edit's old and new values, and leaves out a person who was added"
    with scenarios {
  play(() => {
    historian = enter_four().historian
    wait_until(on("03-10T12:00"))
    (since, watch) = (checkpoint(), historian.send(Server.items.one(4)).description)
    _ = historian.send(Server.ancestry.add(Details { name: "Hal", parent: "4" }))
    move_under(historian, 8, 2)
    _ = historian.send(Server.items.update(4, Edit.of(watch, Description {
      ..watch,
      title: "Clock",
      story: "Gold",
    })))

    wait(1h)
    expect last_as_reply(digests_for("di", since)).body.lines()[2..] == [
      "Edited Di in the tree (The historian, Wed, 10 Mar 2027 12:00:00 GMT)",
      "Parent: changed from “Rose” to “Arthur”",
      "",
      "Edited item 4, “Pocket watch” (The historian, Wed, 10 Mar 2027 12:00:00 GMT)",
      "Title: changed from “Pocket watch” to “Clock”",
      "",
      "https://app.example/changes",
    ]
  })
}

test "a change that's made while a mail is on its way goes in the next one" with scenarios {
  play(() => {
    historian = enter_four().historian
    wait(1h)
    since = checkpoint()
    set_peer("smtp", :slow(20s))
    move_under(historian, 8, 2)
    wait(gathering_time + 5s)
    move_under(historian, 8, 4)
    wait(2h)
    mails = digests_for("ann", since)
    expect mails.map(mail => mail.body.contains("Walter")) == [false, true]
      and are_an_hour_apart(mails)
  })
}

test "someone who is disabled while entries are open is told so" with scenarios {
  play(() => {
    (historian, _, since) = (enter_four().historian, joined("mal"), checkpoint())
    for name in ["di", "di", "mal"] {
      historian.send(Server.people.set_disabled(id_of(historian, name), true))
    }

    wait(1h)
    expect inbox_of("di", since, "disabled").size == 1
    expect inbox_of("mal", since, "disabled").size == 1
    expect digests_for("ann", since).any(mail => mail.body.contains("Disabled Di's account"))
  })
}

// ## Whatever happens, in any order

type Minutes = Int where 1 <= it <= 90
type Step = change | wait(Minutes) | restart | outage(Minutes) | unplace_cy | disable_di
type Steps = List<Step> where it.size <= 12

// An hour between mails and an hour to arrive leave no time to send one, so the second gives way.
const time_to_send = 5s

fn expect_everyone_told(steps: [Step]) {
  play(() => {
    (historian, since) = (enter_four().historian, checkpoint())
    (cy, di) = (id_of(historian, "cy"), id_of(historian, "di"))
    var added_at = Map<Text, Int>()
    for number, step in steps {
      match step {
        :wait(minutes) => wait(1m * minutes)
        :restart => {
          kill()
          start([])
        }
        :outage(_) => set_peer("smtp", :down, optional: true)
        :unplace_cy => historian.send(Server.places.take_back(cy, Seen.of(some(7))))
        :disable_di => historian.send(Server.people.set_disabled(di, true))
        :change => {}
      }

      if step is :change | :outage(_) {
        added_at["“Letter {number}”"] = checkpoint().at
        _ = historian.send(Server.items.add(Description { title: "Letter {number}" }))
      }

      if step is :outage(minutes) {
        wait(1m * minutes)
        set_peer("smtp", :ok)
      }
    }

    historian.send(Server.places.give(cy, no_message, 7))
    wait(90m)
    for name in ["ann", "cy", "di"] {
      mails = digests_for(name, since)
      may_be_late = steps.any(step => step is :outage(_) or (step is :unplace_cy and name == "cy"))
      expect are_an_hour_apart(mails)
      for title, at in added_at {
        telling = mails.filter(mail => mail.body.contains(title))
        expect telling.size == 1
        expect may_be_late or Duration.from_ms(telling[0].at - at) <= 1h + time_to_send
      }
    }

    expect digests_for("historian", since).is_empty()
  })
}

test "everyone with a place hears of each change once, within the hour, and at most hourly" (
  steps: Steps,
) with scenarios {
  set_time_limit(5m)
  expect_everyone_told(steps)
}

test "changes that keep coming don't hold the mail back" with scenarios {
  pause = each(7, 10, 59)
  expect_everyone_told(List.filled_by(20, index => if index % 2 == 0 {
    Step.change
  } else {
    :wait(pause)
  }))
}

test "what an outage has held up doesn't arrive all at once, in several mails" with scenarios {
  expect_everyone_told([Step.outage(90), :outage(90), :wait(15), :change])
}

test "Cy hears of what was changed while he had no place" with scenarios {
  expect_everyone_told([Step.unplace_cy, :change, :wait(90)])
}
