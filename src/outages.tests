// Mail gets through in the end, however long the relay is down, and whatever it refuses.
import calls { Seen }
import server/scenarios {
  Behavior, Checkpoint, checkpoint, kill, set_peer, set_peer_behavior, start, wait,
}
import ../share/catalog { Description }
import ./copies
import ./custody
import ./hales { draw_four, enter_four, move_under, no_message, on, wait_until }
import ./inbox { inbox_of, mails_to, wait_for_mail }
import ./items
import ./main { play }
import ./people { id_of, person_of }
import ./places
import ./schedule
import ./time_limit

// The relay gives this answer for their address, and takes everyone else's mail.
fn refuse_mail_to(name: Str, code: Int) {
  set_peer_behavior("smtp", Behavior { response: :status(code), path: "{name}@example.com" })
}

test "after ten days with no relay, Di hears that she was moved, and of the new closing time"
    with scenarios {
  play(() => {
    historian = enter_four().historian
    wait_until(on("03-10T12:00"))
    since = checkpoint()
    set_peer("smtp", :down)
    move_under(historian, 8, 2)
    historian.send(Server.schedule.move_closing(Seen.of(on("03-31T12:00")), on("03-25T12:00")))
    wait_until(on("03-15T12:00"))
    kill()
    start([])
    wait_until(on("03-20T12:00"))
    set_peer("smtp", :ok)

    wait_until(on("03-20T12:59"))
    expect mails_to("di", since, "Changes") is [mail] and mail.contains("“Rose” to “Arthur”")
    expect mails_to("di", since, "closing") is [mail] and mail.contains("25 Mar 2027 12:00:00")
  })
}

test "Ann hears her deadlines through a long outage and a full mailbox, which delays nobody else"
    with scenarios {
  play(() => {
    four = draw_four()
    wait_until(on("04-01T12:00"))
    var since = checkpoint()
    set_peer("smtp", :down)
    four.di.send(Server.custody.decline(1))
    wait(80h)
    set_peer("smtp", :ok)
    wait(59m)
    expect mails_to("ann", since) is [mail] and mail.contains("before Thu, 22 Apr 2027 12:00")

    wait_until(on("04-10T12:00"))
    since = checkpoint()
    refuse_mail_to("ann", 552)
    four.historian.send(Server.time_limit.set_deadline(person_of("ann"), on("05-10T12:00")))
    wait_until(on("04-11T12:00"))
    four.bo.send(Server.copies.ask(4, "Please"))
    expect mails_to("historian", since) is [mail] and mail.contains("a copy of “Pocket watch”")

    wait_until(on("04-12T12:00"))
    expect mails_to("ann", since).is_empty()
    set_peer("smtp", :ok)
    wait_until(on("04-13T11:59"))
    expect mails_to("ann", since) is [mail] and mail.contains("before Mon, 10 May 2027 12:00:00")
  })
}

test "a closing time that's held up until it has passed doesn't ask anyone to enter"
    with scenarios {
  play(() => {
    historian = enter_four().historian
    wait_until(on("03-10T12:00"))
    since = checkpoint()
    set_peer("smtp", :down)
    historian.send(Server.schedule.move_closing(Seen.of(on("03-31T12:00")), on("03-15T12:00")))
    wait_until(on("03-20T12:00"))
    set_peer("smtp", :ok)
    wait(59m)
    seal = historian.send(Server.schedule.status()).seal else panic("entries have opened")
    expect mails_to("di", since, "closing") is [mail]
      and mail.starts_with("Entries closed at Mon, 15 Mar 2027 12:00:00 GMT.\n")
      and mail.contains(seal)
  })
}

test "after twenty days with no relay and a restart, everyone has just the mail that's still due"
    with scenarios {
  play(() => {
    four = draw_four(di_wants: [1, 2, 3])
    wait_until(on("04-01T12:00"))
    since = checkpoint()
    set_peer("smtp", :down)
    for item in [2, 1] { four.di.send(Server.custody.decline(item)) }
    four.cy.send(Server.copies.ask(4, "Please"))
    wait_until(on("04-21T13:00"))
    kill()
    set_peer("smtp", :ok)
    start([])
    wait(58m)

    historians = mails_to("historian", since)
    expect historians.size == 3
    for words in [
      "“Edith's diary” was declined, and there's nobody left to keep it.",
      "This wasn't answered in time, and there's nobody left to keep it:\n\nOil portrait\n",
      "A relative has asked you for a copy of “Pocket watch”.",
    ] {
      expect historians.any(mail => mail.contains(words))
    }

    expect mails_to("di", since) is [mail] and mail.contains("passed on:\n\nOil portrait\n")
    expect mails_to("ann", since).size == 2
    for subject in ["passed to you", "reminder"] {
      expect mails_to("ann", since, subject) is [mail]
        and mail.contains("War letters")
        and mail.contains("before Thu, 22 Apr 2027 12:00")
    }
  })
}

// ## Whatever is wrong with the relay, for however long

table Refusal    | code: Int {
  try_later      | 450
  no_such_user   | 550
  mailbox_full   | 552
  taken_for_spam | 554
}

// A relay that's `silent` takes each mail, and never says so.
type Trouble = down | silent | refuses_all(Refusal) | refuses_di(Refusal)
type Days = Int where 1 <= it <= 60

// A new item and a new closing time are mailed by different queues.
fn expect_mail_to_outlast(trouble: Trouble, days: Int, restarts: Bool) {
  play(() => {
    historian = enter_four().historian
    wait(1m)
    since = checkpoint()
    match trouble {
      :down => set_peer("smtp", :down)
      :silent => set_peer("smtp", :stall)
      :refuses_all(refusal) => set_peer("smtp", :status(refusal.code))
      :refuses_di(refusal) => refuse_mail_to("di", refusal.code)
    }

    historian.send(Server.schedule.move_closing(Seen.of(on("03-31T12:00")), on("12-31T12:00")))
    _ = historian.send(Server.items.add(Description { title: "Bible" }))
    wait(11m)
    if trouble is :refuses_di(_) {
      for name in ["ann", "bo", "cy"] { expect_both_mails(name, since, trouble) }
    }

    for day in 0..days {
      morning = checkpoint()
      if restarts and day == days / 2 {
        kill()
        start([])
      }

      wait(24h, jumps: 4)
      if trouble is :refuses_di(_) { expect morning.outgoing_calls("RCPT di@").size >= 2 }
    }

    set_peer("smtp", :ok)
    wait(57m)
    for name in ["ann", "bo", "cy", "di"] { expect_both_mails(name, since, trouble) }
  })
}

fn expect_both_mails(name: Str, since: Checkpoint, trouble: Trouble) {
  wait_for_mail()
  for (subject, words) in [("Changes", "“Bible”"), ("closing", "31 Dec 2027 12:00:00")] {
    arrivals = inbox_of(name, since, subject)
    expect arrivals.all(mail => mail.body.contains(words))

    // Nobody can tell whether a silent relay has a mail, so it's repeated under the same id.
    expect Set.of(arrivals.map(mail => mail.header("message-id"))).size == 1
    expect arrivals.size == 1 or trouble is :silent
  }
}

test "everyone has each mail once, within an hour of the relay taking it" (
  trouble: Trouble,
  days: Days,
  restarts: Bool,
) with scenarios {
  set_time_limit(5m)
  expect_mail_to_outlast(trouble, days, restarts)
}

test "each kind of trouble can last for over a week" with scenarios {
  set_time_limit(2m)
  trouble = each(
    Trouble.down,
    :silent,
    :refuses_all(:try_later),
    :refuses_all(:taken_for_spam),
    :refuses_di(:no_such_user),
    :refuses_di(:mailbox_full),
  )
  expect_mail_to_outlast(trouble, 8, false)
}

test "a heap of mail that's refused holds up nobody else's" with scenarios {
  set_time_limit(2m)
  code = each(421, 450, 452, 550, 552, 554)
  play(() => {
    historian = enter_four().historian
    wait(1m)
    refuse_mail_to("di", code)
    di = id_of(historian, "di")
    for _ in 0..100 {
      historian.send(Server.places.take_back(di, Seen.of(some(8))))
      historian.send(Server.places.give(di, no_message, 8))
    }

    var closes_at = on("03-31T12:00")
    for pause in [1s, 1m, 7m, 3h, 50h] {
      wait(pause)
      since = checkpoint()
      historian.send(Server.schedule.move_closing(Seen.of(closes_at), closes_at + 1h))
      closes_at += 1h
      expect mails_to("ann", since, "closing").size == 1
    }
  })
}
