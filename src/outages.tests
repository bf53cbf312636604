// Mail gets through in the end, however long the relay is down, and whatever it refuses.
import calls { Seen }
import server/scenarios { Behavior, checkpoint, kill, set_peer, set_peer_behavior, start, wait }
import ./copies
import ./custody
import ./hales { draw_four, enter_four, mails_to, move_under, on, wait_until }
import ./main { play }
import ./schedule
import ./time_limit { person_of }

// The relay gives this answer for their address, and takes everyone else's mail.
fn refuse_mail_to(name: Str, code: Int) {
  set_peer_behavior("smtp", Behavior { response: :status(code), path: "{name}@example.com" })
}

test "after ten days with no relay, Di hears that she was moved, and of the new closing time"
    with scenarios {
  play(() => {
    historian = enter_four().historian
    wait_until(on("03-10T12:00"))
    since = checkpoint()
    set_peer("smtp", :down)
    move_under(historian, 8, 2)
    historian.send(Server.schedule.move_closing(Seen.of(on("03-31T12:00")), on("03-25T12:00")))
    wait_until(on("03-15T12:00"))
    kill()
    start([])
    wait_until(on("03-20T12:00"))
    set_peer("smtp", :ok)

    wait_until(on("03-20T12:59"))
    expect mails_to("di", since, "Changes") is [mail] and mail.contains("“Rose” to “Arthur”")
    expect mails_to("di", since, "closing") is [mail] and mail.contains("25 Mar 2027 12:00:00")
  })
}

test "Ann hears her deadlines through a long outage and a full mailbox, which delays nobody else"
    with scenarios {
  play(() => {
    four = draw_four()
    wait_until(on("04-01T12:00"))
    var since = checkpoint()
    set_peer("smtp", :down)
    four.di.send(Server.custody.decline(1))
    wait(80h)
    set_peer("smtp", :ok)
    wait(59m)
    expect mails_to("ann", since) is [mail] and mail.contains("before Thu, 22 Apr 2027 12:00")

    wait_until(on("04-10T12:00"))
    since = checkpoint()
    refuse_mail_to("ann", 552)
    four.historian.send(Server.time_limit.set_deadline(person_of("ann"), on("05-10T12:00")))
    wait_until(on("04-11T12:00"))
    four.bo.send(Server.copies.ask(4, "Please"))
    expect mails_to("historian", since) is [mail] and mail.contains("a copy of “Pocket watch”")

    wait_until(on("04-12T12:00"))
    expect mails_to("ann", since).is_empty()
    set_peer("smtp", :ok)
    wait_until(on("04-13T11:59"))
    expect mails_to("ann", since) is [mail] and mail.contains("before Mon, 10 May 2027 12:00:00")
  })
}
