import calls { Seen }
import time
import server/scenarios { checkpoint, set_peer, wait }
import ./account { joined, signed_in }
import ./copies
import ./custody
import ./hales { cousin, draw_hales, no_message, open_entries, record_hales, set_closing, week }
import ./inbox { latest_mail, mails_to }
import ./main { play }
import ./people { id_of }
import ./places
import ./schedule

test "the historian hears of a newcomer, who hears of their place and is sent the seal"
    with scenarios {
  play(() => {
    (historian, ann, since) = (record_hales(), joined("ann"), checkpoint())
    ann.send(Server.places.tell_historian("I'm Ann."))
    expect latest_mail("historian", since).contains("Someone has written to you.")
    historian.send(Server.places.give(id_of(historian, "ann"), Seen<Text?>.of("I'm Ann."), 5))
    expect latest_mail("ann", since).contains("has given you your place")
    open_entries(historian)
    seal = ann.send(Server.schedule.status()).seal else panic("entries are open")
    expect latest_mail("ann", since).contains(seal)
    historian.send(Server.places.take_back(id_of(historian, "ann"), Seen.of(some(5))))
    expect latest_mail("ann", since).contains("you aren't in the draw")
  })
}

test "entrants hear what they were drawn for, what passes to them, and about copies"
    with scenarios {
  play(() => {
    (since, drawn) = (checkpoint(), draw_hales())
    expect latest_mail(drawn[1].name, since).contains("Oil portrait")
    expect latest_mail(drawn[3].name, since).contains("You weren't drawn")
    drawn[0].client.send(Server.custody.decline(1))
    expect latest_mail(drawn[1].name, since)
      .contains("was declined, and you were the next person drawn:\n\nWar letters\n")

    drawn[3].client.send(Server.copies.ask(1, "Please"))
    expect latest_mail(drawn[1].name, since).contains("asked you for a copy of “War letters”")
    request = drawn[1].client.send(Server.copies.mine()).received[0]
    drawn[1].client.send(Server.copies.answer(Seen.of(request), true, ""))
    expect latest_mail(drawn[3].name, since).contains("has been answered")
  })
}

test "the historian hears when the last willing keeper declines an item" with scenarios {
  play(() => {
    (drawn, since) = (draw_hales(), checkpoint())
    for keeper in drawn { keeper.client.send(Server.custody.decline(1)) }
    expect latest_mail("historian", since, "come back").contains("“War letters” was declined")
  })
}

test "someone who is invited after entries open is sent the closing time and the seal"
    with scenarios {
  play(() => {
    (historian, since) = (record_hales(), checkpoint())
    open_entries(historian)
    historian.send(Server.people.invite("ann@example.com", 5))
    seal = historian.send(Server.schedule.status()).seal else panic("entries are open")
    mail = latest_mail("ann", since, "closing")
    expect mail.contains("08 Mar 2027") and mail.contains(seal)
  })
}

test "someone who is placed after the draw isn't asked to confirm their descent" with scenarios {
  play(() => {
    (_, historian, _, since) = (draw_hales(), signed_in("historian"), joined("di"), checkpoint())
    historian.send(Server.places.give(id_of(historian, "di"), no_message, 8))
    mail = latest_mail("di", since)
    expect mail.contains("has given you your place") and not mail.contains("confirm")
    expect mails_to("di", since, "closing").is_empty()
  })
}

test "a closing time that was held up in the mail doesn't arrive after the one that replaced it"
    with scenarios {
  play(() => {
    (historian, _, since) = (record_hales(), cousin("ann", [1, 2, 5]), checkpoint())
    set_peer("smtp", :down)
    set_closing(historian, Clock.now() + week * 4)
    wait(30m)
    set_peer("smtp", :ok)
    set_closing(historian, Clock.now() + week)
    wait(30m)
    expect latest_mail("ann", since, "closing").contains("08 Mar 2027")
  })
}

// ## Whatever the historian does, in any order

type Step = set_closing | invite | give | take_back

// Each says whether the mail relay is down at the time.
type Steps = List<(Step, Bool)> where it.size <= 8

test "Ann's latest mail is right about her place, the closing time and the seal" (steps: Steps)
    with scenarios {
  set_time_limit(5m)
  play(() => {
    (historian, since) = (record_hales(), checkpoint())
    historian.send(Server.people.invite("ann@example.com", none))
    ann = id_of(historian, "ann")
    var has_place = false, closes_at = Clock.now()
    for (step, is_down) in steps {
      if is_down { set_peer("smtp", :down, optional: true) }
      match step {
        :set_closing => {
          closes_at += week
          set_closing(historian, closes_at)
        }
        :invite => historian.send(Server.people.invite("ann@example.com", 5))
        :give => historian.send(Server.places.give(ann, no_message, 5))
        :take_back => historian.send(Server.places.take_back(ann, Seen.of(some(5))))
      }

      if step is :invite | :give | :take_back { has_place = step is not :take_back }
      wait(if is_down { 10m } else { 5s })
      set_peer("smtp", :ok)
    }

    wait(20m)
    if not has_place {
      expect mails_to("ann", since, "place").last()?.contains("has given you") != true
      return
    }

    expect not latest_mail("ann", since).contains("taken back")
    if historian.send(Server.schedule.status()).seal is some(seal) {
      mail = latest_mail("ann", since, "closing")
      expect mail.contains(time.format_http(closes_at)) and mail.contains(seal)
    }
  })
}
