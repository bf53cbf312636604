import tasks
import test_tabs { css }
import time
import server/scenarios { TestClient, anonymous, checkpoint, kill, set_peer, start, wait }
import ./account { signed_in }
import ./copies
import ./custody
import ./hales { draw_four, on, registered, wait_until }
import ./inbox { mails_to }
import ./items
import ./main { play }
import ./people { id_of, person_of }
import ./time_limit

fn deadline_of(keeper: TestClient, item: Int) -> Moment {
  keeper.send(Server.items.one(item)).keeper?.deadline else panic("they have nothing to answer")
}

fn day_of(at: Moment) -> Text { "{time.date(at)}" }

fn history_of(item: Int) -> List<Text> {
  registered(item).former_keepers
    .map(it => "{it.name} {if it.has_lapsed { "lapsed" } else { "declined" }}")
}

test "a keeper's home screen and mail give the deadline, with its time zone"
    with scenarios, test_tabs {
  play(() => {
    (since, four) = (checkpoint(), draw_four())
    expect four.di.open_tab("/").texts(css(".deadline"))
      == ["Answer before April 21, 2027 at 12:00:00 PM UTC, or it passes on."]
    expect mails_to("di", since, "The draw") is [mail]
      and mail.contains("War letters")
      and mail.contains("before Wed, 21 Apr 2027 12:00:00 GMT")

    wait_until(on("04-02T09:00"))
    four.di.send(Server.custody.decline(1))
    expect mails_to("ann", since, "passed to you") is [mail]
      and mail.contains("before Fri, 23 Apr 2027 09:00:00 GMT")
  })
}

test "a keeper who accepts with a minute to spare stays the keeper" with scenarios {
  play(() => {
    di = draw_four().di
    wait_until(on("04-21T11:59"))
    di.send(Server.custody.accept(1))
    wait_until(on("06-01T12:00"))
    expect registered(1).keeper == "Di" and registered(1).is_accepted
  })
}

test "from the deadline, accepting and declining are refused" with scenarios {
  answer = each(Server.custody.accept(1), Server.custody.decline(1))
  play(() => {
    di = draw_four().di
    deadline = deadline_of(di, 1)
    expect deadline == registered(1).since + 24h * 21
    wait_until(deadline)
    expect di.send(answer) fails e and e.kind is :invalid | :forbidden
    expect not registered(1).is_accepted
  })
}

test "an item that isn't answered lapses within a minute, and its requests go with it"
    with scenarios {
  play(() => {
    four = draw_four()
    four.cy.send(Server.copies.ask(1, "Please"))
    wait_until(on("04-21T11:59"))
    since = checkpoint()
    expect registered(1).keeper == "Di"

    wait_until(on("04-21T12:01"))
    expect registered(1).keeper == "Ann" and history_of(1) == ["Di lapsed"]
    expect deadline_of(four.ann, 1) == registered(1).since + 24h * 21
    expect mails_to("di", since) is [mail]
      and mail.contains("lapsed, and passed on:\n\nWar letters")
    expect mails_to("ann", since) is [mail] and mail.contains("before Wed, 12 May 2027 12:00")
    expect four.ann.send(Server.copies.mine()).received.map(it => it.asker_name) == ["Cy"]
    expect four.di.send(Server.copies.mine()).received.is_empty()
  })
}

test "the letters lapse down the record to the historian, and everyone's check passes"
    with scenarios, test_tabs {
  set_time_limit(2m)
  play(() => {
    _ = draw_four()
    wait_until(on("04-22T12:00"))
    signed_in("ann").send(Server.custody.decline(1))
    since = checkpoint()
    for (day, keeper, next) in [("05-13", "Bo", some("Cy")), ("06-03", "Cy", none)] {
      wait_until(on("{day}T11:59"))
      expect registered(1).keeper == keeper
      wait(2m)
      expect registered(1).keeper == next
    }

    expect mails_to("historian", since) is [mail]
      and mail.contains("nobody left to keep it:\n\nWar letters")
    tab = anonymous().open_tab("/register")
    expect tab.texts(css(".standing"))[0] == "Remains with the historian"
    expect tab.texts(css(".former"))
      == ["Passed on from Di (no answer), Ann (declined), Bo (no answer), Cy (no answer)"]
    expect_checks_to_pass()
  })
}

fn expect_checks_to_pass() {
  for name in ["historian", "di", "ann", "bo", "cy"] {
    verdicts = signed_in(name).open_tab("/draw?part=checking").texts(css(".checks .badge"))
    expect verdicts == List.filled(if name == "historian" { 4 } else { 6 }, Text("True"))
  }
}

test "after a long outage an item lapses once, and its next keeper has the full time"
    with scenarios {
  play(() => {
    _ = draw_four()
    wait_until(on("04-10T12:00"))
    since = checkpoint()
    kill()
    wait_until(on("06-01T12:00"))
    start([])
    wait_until(on("06-01T12:01"))
    expect registered(1).keeper == "Ann" and history_of(1) == ["Di lapsed"]
    expect day_of(deadline_of(signed_in("ann"), 1)) == "2027-06-22"
    expect mails_to("di", since) is [mail] and mail.contains("has lapsed")
    expect mails_to("bo", since).is_empty()
  })
}

test "an answer that races the deadline is either kept or refused" with scenarios {
  early_by = each(1ms, 20ms)
  play(() => {
    di = draw_four().di
    wait_until(deadline_of(di, 1) - early_by)
    simulate(only: [], () => {
      is_kept = di.post_call(Server.custody.accept(1)).status() == 200
      wait(2s)
      expect registered(1).keeper == if is_kept { "Di" } else { "Ann" }
    })
  })
}

test "a crash or a failing disk at the deadline passes the item on just once" with scenarios {
  set_time_limit(2m)
  play(() => {
    wait_until(deadline_of(draw_four().di, 1) - 1s)
    simulate(() => wait(2s))
    wait(2m)
    expect registered(1).keeper == "Ann" and history_of(1) == ["Di lapsed"]
  })
}

fn set_disabled(name: Str, is_disabled: Bool) {
  historian = signed_in("historian")
  historian.send(Server.people.set_disabled(id_of(historian, name), is_disabled))
}

test "nothing lapses while its keeper is disabled, and enabling them starts the time afresh"
    with scenarios {
  play(() => {
    _ = draw_four()
    wait_until(on("04-20T12:00"))
    set_disabled("di", true)
    since = checkpoint()
    wait_until(on("06-01T12:00"))
    expect registered(1).keeper == "Di"
    set_disabled("di", false)
    deadline = deadline_of(signed_in("di"), 1)

    wait_until(on("06-10T12:00"))
    set_disabled("di", false)
    expect deadline_of(signed_in("di"), 1) == deadline
    expect mails_to("di", since) is [mail] and mail.contains("before Tue, 22 Jun 2027 12:00")
    wait_until(on("06-22T11:59"))
    expect registered(1).keeper == "Di"
    wait(2m)
    expect registered(1).keeper == "Ann"
  })
}

test "an item waits for a next keeper who is disabled" with scenarios {
  play(() => {
    di = draw_four().di
    set_disabled("ann", true)
    di.send(Server.custody.decline(1))
    wait_until(on("06-01T12:00"))
    since = checkpoint()
    set_disabled("ann", false)
    expect registered(1).keeper == "Ann"
    expect mails_to("ann", since) is [mail] and mail.contains("before Tue, 22 Jun 2027 12:00")
  })
}

// ## Reminders

test "a keeper is reminded once, after 14 days, even through restarts" with scenarios {
  play(() => {
    (since, _) = (checkpoint(), draw_four())
    wait_until(on("04-14T11:59"))
    expect mails_to("di", since, "reminder").is_empty()
    wait(1m)
    expect mails_to("di", since, "reminder") is [mail] and mail.contains("21 Apr 2027 12:00")
    kill()
    start([])
    wait_until(on("04-22T12:00"))
    expect mails_to("di", since, "reminder").size == 1
      and mails_to("ann", since, "reminder").is_empty()
  })
}

test "items that fall due together share a reminder, and a mail about lapsing" with scenarios {
  play(() => {
    di = draw_four(di_wants: [1, 2, 3]).di
    wait_until(on("04-02T12:00"))
    di.send(Server.custody.accept(1))
    var since = checkpoint()
    wait_until(on("04-14T12:01"))
    both = "\n\nEdith's diary\nOil portrait\n\n"
    expect mails_to("di", since) is [mail] and mail.contains("yet to answer for this:{both}")

    since = checkpoint()
    wait_until(on("04-21T12:01"))
    expect mails_to("di", since) is [mail] and mail.contains("lapsed, and passed on:{both}")
    expect mails_to("historian", since) is [mail] and mail.contains(both)
    expect [1, 2, 3].map(item => registered(item).keeper) == [some(Text("Di")), none, none]
  })
}

test "items that lapse from two keepers to a third fall due together" with scenarios {
  play(() => {
    _ = draw_four(ann_wants: [2], bo_wants: [1, 2])
    wait_until(on("04-21T11:00"))
    since = checkpoint()
    wait_until(on("05-13T12:00"))
    mails = mails_to("bo", since)
    expect mails.size == 3 and mails.all(mail => mail.contains("War letters\nEdith's diary"))
  })
}

test "a reminder that's held up is dropped once it's too late, or has been answered"
    with scenarios {
  has_accepted = each(true, false)
  play(() => {
    di = draw_four().di
    wait_until(on("04-14T11:00"))
    since = checkpoint()
    set_peer("smtp", :down)
    wait(2h)
    if has_accepted { di.send(Server.custody.accept(1)) }
    kill()
    set_peer("smtp", :ok)
    wait_until(on(if has_accepted { "04-15T12:00" } else { "04-21T12:00" }) + 1s)
    start([])
    wait(30m)
    expect mails_to("di", since, "reminder").is_empty()
    expect mails_to("di", since, "run out").size == if has_accepted { 0 } else { 1 }
  })
}

// ## A deadline that the historian sets

// Returns why the historian was refused, if she was.
fn refusal_for(name: Str, deadline: Moment) -> Text? {
  signed_in("historian").send(Server.time_limit.set_deadline(person_of(name), deadline)) catch e {
    expect e.kind is :invalid
    return e.message
  }

  none
}

fn set_on(day: Str, name: Str, deadline: Str) {
  wait_until(on("{day}T12:00"))
  expect refusal_for(name, on("{deadline}T12:00")) is none
}

test "a date that's set counts through a restart, and the item then lapses as any other does"
    with scenarios, test_tabs {
  set_time_limit(2m)
  play(() => {
    _ = draw_four()
    set_on("04-10", "di", "05-10")
    wait_until(on("05-01T12:00"))
    kill()
    start([])
    wait_until(on("05-10T11:59"))
    di = signed_in("di")
    expect registered(1).keeper == "Di" and deadline_of(di, 1) == on("05-10T12:00")
    wait_until(on("05-10T12:00"))
    expect di.send(Server.custody.accept(1)) fails e and e.kind is :invalid | :forbidden

    wait_until(on("05-10T12:01"))
    expect registered(1).keeper == "Ann" and history_of(1) == ["Di lapsed"]
    expect day_of(deadline_of(signed_in("ann"), 1)) == "2027-05-31"
    expect anonymous().open_tab("/register").texts(css(".former"))
      == ["Passed on from Di (no answer)"]
    expect_checks_to_pass()
  })
}

test "only a historian sets a deadline, within 90 days, for someone with something to answer"
    with scenarios {
  play(() => {
    four = draw_four()
    setting = Server.time_limit.set_deadline(person_of("di"), on("05-10T12:00"))
    wait_until(on("04-10T12:00"))
    since = checkpoint()
    for relative in [four.di, four.ann] {
      expect relative.send(setting) fails e and e.kind is :forbidden
    }

    expect anonymous().post_call(setting).status() == 401
    expect refusal_for("ann", on("05-10T12:00")) == "They have nothing to answer."
    expect refusal_for("di", on("04-09T12:00")) == "That time has already passed."
    expect refusal_for("di", on("07-09T12:01")) == "That's more than 90 days away."
    expect day_of(deadline_of(four.di, 1)) == "2027-04-21" and mails_to("di", since).is_empty()

    expect refusal_for("di", on("07-09T12:00")) is none
    expect deadline_of(four.di, 1) == on("07-09T12:00")
    four.di.send(Server.custody.accept(1))
    expect refusal_for("di", on("07-01T12:00")) == "They have nothing to answer."
  })
}

test "her date is for one keeper, and doesn't pass on with the item" with scenarios {
  play(() => {
    four = draw_four(ann_wants: [2, 1])
    set_on("04-10", "di", "06-30")
    wait_until(on("04-21T11:59"))
    expect registered(2).keeper == "Ann"
    wait_until(on("04-21T12:01"))
    expect history_of(2) == ["Ann lapsed"] and registered(1).keeper == "Di"

    wait_until(on("04-25T12:00"))
    four.di.send(Server.custody.decline(1))
    expect deadline_of(four.ann, 1) == registered(1).since + 24h * 21
    wait_until(on("05-16T11:59"))
    expect registered(1).keeper == "Ann"
    wait_until(on("05-16T12:01"))
    expect registered(1).keeper == "Bo"
  })
}

test "her date doesn't cover an item that comes later, unless she sets it again" with scenarios {
  is_set_again = each(true, false)
  play(() => {
    four = draw_four(ann_wants: [2, 1])
    set_on("04-10", "ann", "06-30")
    four.di.send(Server.custody.decline(1))
    expect day_of(deadline_of(four.ann, 1)) == "2027-05-01"
    if is_set_again {
      wait(1m)
      since = checkpoint()
      set_on("04-11", "ann", "06-30")
      expect mails_to("ann", since) is [mail] and mail.contains("War letters\nEdith's diary")
    }

    wait_until(on("05-01T12:01"))
    expect registered(1).keeper == if is_set_again { "Ann" } else { "Bo" }
    expect registered(2).keeper == "Ann"
  })
}

test "she can bring her date forward, but can't cut short the 21 days for any item" with scenarios {
  play(() => {
    four = draw_four(ann_wants: [2, 1])
    wait_until(on("04-10T12:00"))
    four.di.send(Server.custody.decline(1))
    full_time = deadline_of(four.ann, 1)
    set_on("04-11", "ann", "06-30")
    for too_soon in [on("04-11T12:05"), on("04-25T12:00"), full_time - 1ms] {
      expect refusal_for("ann", too_soon) is some(why)
        and why.contains("can't be before Sat, 01 May 2027 12:00")
    }

    expect refusal_for("ann", full_time) is none
    wait_until(on("05-01T11:59"))
    expect [1, 2].all(item => registered(item).keeper == "Ann")
    wait_until(on("05-01T12:01"))
    expect history_of(1) == ["Di declined", "Ann lapsed"] and history_of(2) == ["Ann lapsed"]
  })
}

test "a deadline isn't brought forward to less than seven days away" with scenarios {
  play(() => {
    _ = draw_four()
    set_on("04-10", "di", "06-30")
    wait_until(on("05-01T12:00"))
    since = checkpoint()
    for too_soon in [on("05-01T12:01"), on("05-08T11:59")] {
      expect refusal_for("di", too_soon) is some(why)
        and why.contains("can't be before Sat, 08 May 2027 12:00")
    }

    expect mails_to("di", since).is_empty() and deadline_of(signed_in("di"), 1) == on("06-30T12:00")
    expect refusal_for("di", on("05-09T12:00")) is none
    expect mails_to("di", since) is [mail] and mail.contains("before Sun, 09 May 2027 12:00:00")
  })
}

test "a deadline that's within seven days can only be kept or put back" with scenarios {
  play(() => {
    _ = draw_four()
    set_on("04-10", "di", "05-10")
    wait_until(on("05-06T12:00"))
    since = checkpoint()
    expect refusal_for("di", on("05-09T12:00")) is some(why)
      and why.contains("can't be before Mon, 10 May 2027 12:00:00")
    expect refusal_for("di", on("05-10T12:00")) is none and mails_to("di", since).is_empty()
    expect refusal_for("di", on("05-11T12:00")) is none
    expect deadline_of(signed_in("di"), 1) == on("05-11T12:00")
  })
}

test "putting one item's deadline back doesn't bring another's within seven days" with scenarios {
  play(() => {
    di = draw_four(ann_wants: [2, 1]).di
    set_on("04-10", "ann", "06-30")
    di.send(Server.custody.decline(1))
    wait_until(on("04-29T12:00"))
    expect day_of(deadline_of(signed_in("ann"), 1)) == "2027-05-01"
    expect refusal_for("ann", on("05-03T12:00")) is some(why)
      and why.contains("can't be before Thu, 06 May 2027 12:00")
    expect refusal_for("ann", on("05-06T12:01")) is none
  })
}

test "a keeper who is enabled again has until her date or the end of 21 days, whichever is later"
    with scenarios {
  (enabled_on, last_day, in_mail) = each(("05-02", "06-30", "30 Jun"), ("07-05", "07-26", "26 Jul"))
  play(() => {
    _ = draw_four()
    set_on("04-10", "di", "06-30")
    wait_until(on("05-01T12:00"))
    set_disabled("di", true)
    expect refusal_for("di", on("07-10T12:00"))
      == "Their account is disabled, so they have no deadline."

    wait_until(on("{enabled_on}T12:00"))
    since = checkpoint()
    set_disabled("di", false)
    expect "{deadline_of(signed_in("di"), 1)}".starts_with("2027-{last_day}T12:00")
    expect mails_to("di", since) is [mail] and mail.contains("{in_mail} 2027 12:00")
    wait_until(on("{last_day}T11:59"))
    expect registered(1).keeper == "Di" and mails_to("di", since, "reminder").size == 1
    wait_until(on("{last_day}T12:01"))
    expect registered(1).keeper == "Ann"
  })
}

test "a new date that races the deadline is either kept or refused" with scenarios {
  early_by = each(0ms, 1ms, 20ms)
  play(() => {
    historian = draw_four().historian
    set_on("04-10", "di", "04-24")
    setting = Server.time_limit.set_deadline(person_of("di"), on("05-10T12:00"))
    wait_until(on("04-24T12:00") - early_by)
    simulate(only: [], () => {
      status = historian.post_call(setting).status()
      expect status == 400 or (status == 200 and early_by > 0ms)
      wait(2s)
      expect registered(1).keeper == if status == 200 { "Di" } else { "Ann" }
    })
  })
}

test "each new date is mailed once, with a reminder unless it's within seven days" with scenarios {
  play(() => {
    _ = draw_four()
    wait_until(on("04-20T11:00"))
    var since = checkpoint()
    set_on("04-20", "di", "04-24")
    wait_until(on("04-23T11:00"))
    expect mails_to("di", since) is [mail] and mail.contains("before Sat, 24 Apr 2027 12:00:00")

    since = checkpoint()
    set_on("04-23", "di", "05-01")
    expect refusal_for("di", on("05-01T12:00")) is none
    wait_until(on("04-24T11:59"))
    expect mails_to("di", since) is [mail] and mail.contains("before Sat, 01 May 2027 12:00:00")
    wait_until(on("04-24T12:00"))
    expect mails_to("di", since, "reminder") is [mail] and mail.contains("01 May 2027 12:00:00")

    expect refusal_for("di", on("05-01T12:00")) is none
    wait_until(on("05-01T11:59"))
    expect mails_to("di", since).size == 2 and registered(1).keeper == "Di"
  })
}

test "one mail, one reminder and one lapse cover all that a keeper has yet to answer"
    with scenarios {
  play(() => {
    (start_of_draw, di) = (checkpoint(), draw_four(di_wants: [1, 2, 3]).di)
    both = "\n\nEdith's diary\nOil portrait\n\n"
    wait_until(on("04-02T12:00"))
    di.send(Server.custody.accept(1))
    wait_until(on("04-14T12:01"))
    expect mails_to("di", start_of_draw, "reminder") is [mail] and mail.contains(both)

    var since = checkpoint()
    set_on("04-18", "di", "04-30")
    wait_until(on("04-23T11:59"))
    expect mails_to("di", since) is [mail]
      and mail.contains("for you to answer for this:{both}")
      and mail.contains("before Fri, 30 Apr 2027 12:00:00")

    since = checkpoint()
    wait_until(on("04-23T12:00"))
    expect mails_to("di", since) is [mail] and mail.contains("yet to answer for this:{both}")

    since = checkpoint()
    wait_until(on("04-30T12:01"))
    expect mails_to("di", since) is [mail] and mail.contains("lapsed, and passed on:{both}")
    expect [1, 2, 3].map(item => registered(item).keeper) == [some(Text("Di")), none, none]
  })
}

test "a keeper who is given another's date doesn't repeat their reminder, or take it away"
    with scenarios {
  (delay, reminders) = each((-1m, 1), (0ms, 0), (24h, 0))
  play(() => {
    (since, historian) = (checkpoint(), draw_four(ann_wants: [2]).historian)
    set_on("04-10", "di", "04-25")
    setting = Server.time_limit.set_deadline(person_of("ann"), on("04-25T12:00"))
    wait_until(on("04-18T12:00") + delay)
    historian.send(setting)
    wait_until(on("04-25T12:01"))
    for (name, count) in [("di", 1), ("ann", reminders)] {
      expect mails_to(name, since, "reminder").count(mail => mail.contains("25 Apr")) == count
    }

    expect history_of(1) == ["Di lapsed"] and history_of(2) == ["Ann lapsed"]
  })
}

test "mail that's held up gives only the date that counts" with scenarios {
  play(() => {
    _ = draw_four()
    wait_until(on("04-14T11:00"))
    since = checkpoint()
    set_peer("smtp", :down)
    wait(2h)
    for deadline in ["05-10", "05-20"] { expect refusal_for("di", on("{deadline}T12:00")) is none }
    set_peer("smtp", :ok)
    wait_until(on("05-13T11:59"))
    expect mails_to("di", since) is [mail] and mail.contains("before Thu, 20 May 2027 12:00:00")
  })
}

test "dates that are set while the keeper declines leave the next keeper with 21 days"
    with scenarios {
  play(() => {
    (four, di) = (draw_four(di_wants: [1, 2]), person_of("di"))
    dates = [on("05-10T12:00"), on("05-20T12:00")]
    simulate(only: [], () => {
      statuses = tasks.map_index(3, index => match dates.get(index) {
        some(date) => four.historian.post_call(Server.time_limit.set_deadline(di, date)).status()
        none => four.di.post_call(Server.custody.decline(1)).status()
      })

      expect statuses == [200, 200, 200] and dates.has(deadline_of(four.di, 2))
      expect deadline_of(four.ann, 1) == registered(1).since + 24h * 21
    })
  })
}

test "through a crash or a failing disk as a date is set, the deadline that's shown counts"
    with scenarios {
  set_time_limit(2m)
  play(() => {
    historian = draw_four().historian
    setting = Server.time_limit.set_deadline(person_of("di"), on("04-24T12:00"))
    wait_until(on("04-20T12:00"))
    var is_confirmed = false
    simulate(() => {
      historian.send(setting) catch _ { return }
      is_confirmed = true
    })

    wait(2m)
    shown = deadline_of(signed_in("di"), 1)
    expect shown == on("04-24T12:00") or (not is_confirmed and day_of(shown) == "2027-04-21")
    wait_until(shown - 1m)
    expect registered(1).keeper == "Di"
    wait(2m)
    expect registered(1).keeper == "Ann"
  })
}
