import calls { Seen }
import server/scenarios { Checkpoint, OutgoingCall, checkpoint, kill, start, wait }
import ../share/catalog { Description }
import ./account { joined }
import ./hales { enter_four, on, wait_until }
import ./items
import ./main { play }
import ./people { id_of }

fn mail_about(word: Str, name: Str, since: Checkpoint) -> List<OutgoingCall> {
  since.outgoing_calls("MAIL {name}@example.com")
    .filter(mail => mail.header("subject").contains(word))
}

fn digests_for(name: Str, since: Checkpoint) -> List<OutgoingCall> {
  mail_about("Changes", name, since)
}

fn are_an_hour_apart(mails: [OutgoingCall]) -> Bool {
  every index in 1..mails.size {
    Duration.from_ms(mails[index].at - mails[index - 1].at) >= 1h
  }
}

test "thirty new items are mailed to everyone within the hour, in one mail or two" with scenarios {
  restarts = each(false, true)
  play(() => {
    historian = enter_four().historian
    wait_until(on("03-10T09:00"))
    since = checkpoint()
    for number in 0..30 {
      _ = historian.send(Server.items.add(Description { title: "Letter {number}" }))
      wait(40s)
    }

    wait_until(on("03-10T09:30"))
    if restarts {
      kill()
      start([])
    }

    wait_until(on("03-10T10:20"))
    for name in ["ann", "bo", "cy", "di"] {
      mails = digests_for(name, since)
      expect mails.size is 1 | 2 and are_an_hour_apart(mails)
      for number in 0..30 {
        expect mails.count(mail => mail.body.contains("“Letter {number}”")) == 1
      }
    }
  })
}

test "someone who is disabled while entries are open is told so" with scenarios {
  play(() => {
    (historian, _, since) = (enter_four().historian, joined("mal"), checkpoint())
    for name in ["di", "di", "mal"] {
      historian.send(Server.people.set_disabled(id_of(historian, name), true))
    }

    wait(1h)
    expect mail_about("disabled", "di", since).size == 1
    expect mail_about("disabled", "mal", since).size == 1
    expect digests_for("ann", since).any(mail => mail.body.contains("Disabled Di's account"))
  })
}
