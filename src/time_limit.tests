import test_tabs { css }
import server/scenarios { TestClient, checkpoint, wait }
import ./account { signed_in }
import ./custody
import ./hales { draw_four, mails_to, on, registered, wait_until }
import ./items
import ./main { play }

fn deadline_of(keeper: TestClient, item: Int) -> Moment {
  keeper.send(Server.items.one(item)).keeper?.deadline else panic("they have nothing to answer")
}

test "a keeper's home screen and mail give the deadline, with its time zone"
    with scenarios, test_tabs {
  play(() => {
    (since, four) = (checkpoint(), draw_four())
    expect four.di.open_tab("/").texts(css(".deadline"))
      == ["Answer before April 21, 2027 at 12:00:00 PM UTC, or it passes on."]
    expect mails_to("di", since, "The draw") is [mail]
      and mail.contains("War letters")
      and mail.contains("before Wed, 21 Apr 2027 12:00:00 GMT")

    wait_until(on("04-02T09:00"))
    four.di.send(Server.custody.decline(1))
    expect mails_to("ann", since, "passed to you") is [mail]
      and mail.contains("before Fri, 23 Apr 2027 09:00:00 GMT")
  })
}

test "a keeper who accepts with a minute to spare stays the keeper" with scenarios {
  play(() => {
    di = draw_four().di
    wait_until(on("04-21T11:59"))
    di.send(Server.custody.accept(1))
    wait_until(on("06-01T12:00"))
    expect registered(1).keeper == "Di" and registered(1).is_accepted
  })
}

test "from the deadline, accepting and declining are refused" with scenarios {
  answer = each(Server.custody.accept(1), Server.custody.decline(1))
  play(() => {
    di = draw_four().di
    deadline = deadline_of(di, 1)
    expect deadline == registered(1).since + 24h * 21
    wait_until(deadline)
    expect di.send(answer) fails e and e.kind is :invalid | :forbidden
    expect not registered(1).is_accepted
  })
}
