// Someone who is disabled can't sign in, so mail is all that they know of the draw.
import calls { Seen }
import time
import server/scenarios { TestClient, checkpoint, set_peer, wait }
import ./account { joined }
import ./hales { enter_four, no_message, on, wait_until }
import ./inbox { inbox_of, mails_to }
import ./main { play }
import ./people { id_of }
import ./places
import ./schedule

test "Di is disabled and loses her place, and her last mail says that she's out of the draw"
    with scenarios {
  is_down = each(false, true)
  play(() => {
    historian = enter_four().historian
    di = id_of(historian, "di")
    wait_until(on("03-10T11:00"))
    since = checkpoint()
    if is_down { set_peer("smtp", :down) }
    wait_until(on("03-10T12:00"))
    historian.send(Server.people.set_disabled(di, true))
    wait(1m)
    historian.send(Server.places.take_back(di, Seen.of(some(8))))
    wait_until(on("03-10T14:00"))
    set_peer("smtp", :ok)

    wait(1h)
    mails = mails_to("di", since)
    expect mails.last() is some(last) and last.contains("you aren't in the draw")
    expect mails_to("di", since, "taken back").size == 1
    expect mails.count(mail => mail.contains("you're still in it")) == if is_down { 0 } else { 1 }
  })
}

test "the mail that says she's out waits for a slow one that says she's in, so it comes last"
    with scenarios {
  play(() => {
    historian = enter_four().historian
    wait(1m)
    (di, since) = (id_of(historian, "di"), checkpoint())
    set_peer("smtp", :slow(20s))
    historian.send(Server.people.set_disabled(di, true))
    wait(5s)
    set_peer("smtp", :ok)
    historian.send(Server.places.take_back(di, Seen.of(some(8))))
    wait(10s)
    expect inbox_of("di", since).size == 1
    expect mails_to("di", since).map(says_has_place) == [some(true), some(false)]
  })
}

test "Di is mailed a closing time that's set while she's disabled, and again when she's enabled"
    with scenarios {
  play(() => {
    historian = enter_four().historian
    di = id_of(historian, "di")
    wait_until(on("03-05T12:00"))
    historian.send(Server.people.set_disabled(di, true))
    wait_until(on("03-05T12:01"))
    var since = checkpoint()
    historian.send(Server.schedule.move_closing(Seen.of(on("03-31T12:00")), on("03-10T12:00")))
    expect mails_to("di", since) is [mail] and mail.contains("before Wed, 10 Mar 2027 12:00:00")

    wait_until(on("03-05T12:30"))
    since = checkpoint()
    historian.send(Server.people.set_disabled(di, false))
    expect mails_to("di", since) is [mail]
      and mail.contains("you can sign in again")
      and mail.contains("before Wed, 10 Mar 2027 12:00:00")
    historian.send(Server.people.set_disabled(di, false))
    wait(2h)
    expect since.outgoing_calls("MAIL").size == 1
  })
}

test "Ed is disabled, placed, enabled and disabled again, and each mail says where he stands"
    with scenarios {
  play(() => {
    (historian, _) = (enter_four().historian, joined("ed"))
    (ed, since) = (id_of(historian, "ed"), checkpoint())
    for call in [
      Server.people.set_disabled(ed, true),
      Server.places.give(ed, no_message, 9),
      Server.people.set_disabled(ed, false),
      Server.people.set_disabled(ed, true),
    ] {
      historian.send(call)
      wait(1m)
    }

    mails = mails_to("ed", since)
    seal = historian.send(Server.schedule.status()).seal else panic("entries are open")
    closing = "before Wed, 31 Mar 2027 12:00:00 GMT"
    expect mails.size == 5
    expect mails[0].contains("You have no place in the tree, so you aren't in the draw.")
    expect mails[1..3].any(mail => mail.contains(closing) and mail.contains(seal))
    expect mails[1..3].any(
      mail => mail.contains("You can see the tree and the items once your account is enabled.")
    )
    expect mails[3].contains("you can sign in again") and mails[3].contains(closing)
    expect mails[4].contains("You have yet to confirm your descent.")
  })
}

// ## Whatever the historian does to Di, in any order

type Step = disable | enable | take_back | give | move_closing | relay_down | relay_up
type Steps = List<Step> where it.size <= 12

// She never confirms her descent again, so she's out of the draw once she has lost her place.
data Standing {
  has_place: Bool = true,
  is_in_draw: Bool = true,
  is_disabled: Bool = false,
  is_relay_up: Bool = true,
  closes_at: Moment = on("03-31T12:00"),
  is_owed_welcome: Bool = false,  // She has been enabled, and has yet to be told.
}

// Whether a mail tells its reader that they have a place, or none if it doesn't say.
fn says_has_place(mail: Str) -> Bool? {
  if mail.contains("you aren't in the draw") { return false }
  if ["still in it", "given you your place", "Confirm your descent"].any(it => mail.contains(it)) {
    return true
  }

  none
}

fn gives_closing_time(mail: Str) -> Bool { mail.contains("rank what you'd care for before") }

fn Standing.take_step(edit self, step: Step, historian: TestClient) {
  di = id_of(historian, "di")
  match step {
    :disable | :enable => {
      if @is_disabled and step is :enable { @is_owed_welcome = @has_place }
      @is_disabled = step is :disable
      historian.send(Server.people.set_disabled(di, @is_disabled))
    }
    :take_back => {
      (@has_place, @is_in_draw) = (false, false)
      historian.send(Server.places.take_back(di, Seen.of(some(8))))
    }
    :give => {
      @has_place = true
      historian.send(Server.places.give(di, no_message, 8))
    }
    :move_closing => {
      historian.send(Server.schedule.move_closing(Seen.of(@closes_at), @closes_at - 24h))
      @closes_at -= 24h
    }
    :relay_down | :relay_up => {
      @is_relay_up = step is :relay_up
      set_peer("smtp", if @is_relay_up { :ok } else { :down }, optional: true)
    }
  }
}

fn expect_di_kept_informed(steps: [Step]) {
  play(() => {
    (start, historian) = (checkpoint(), enter_four().historian)
    wait(1m)
    var standing = Standing {}
    for step in steps.list() + [:relay_up] {
      since = checkpoint()
      standing.take_step(step, historian)
      wait(15m)

      // No mail is wrong when it comes.
      (arrived, closing) = (mails_to("di", since), time.format_http(standing.closes_at))
      for mail in arrived {
        expect says_has_place(mail) != some(not standing.has_place)
        expect standing.is_in_draw or not mail.contains("still in it")
        expect mail.contains(closing) or not gives_closing_time(mail)
      }

      // What she last heard is how things stand.
      if not standing.is_relay_up { continue }
      heard = mails_to("di", start)
      expect heard.filter_map(says_has_place).last() == standing.has_place
      if standing.has_place {
        expect heard.last_where(gives_closing_time) is some(mail) and mail.contains(closing)
      }

      is_welcomed = standing.is_owed_welcome and standing.has_place and not standing.is_disabled
      expect arrived.count(mail => mail.contains("sign in again") and mail.contains(closing))
        == if is_welcomed { 1 } else { 0 }
      standing.is_owed_welcome = false
    }
  })
}

test "Di's mail is right about her place and the closing time, whether or not she's disabled" (
  steps: Steps,
) with scenarios {
  set_time_limit(5m)
  expect_di_kept_informed(steps)
}

test "after an outage, she's told once that she can sign in, with the closing time as it is then"
    with scenarios {
  expect_di_kept_informed([Step.relay_down, :disable, :enable, :disable, :enable, :move_closing])
}
