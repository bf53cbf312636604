import calls
import test_tabs { BrowserTab, css }
import server/scenarios { becomes_true, checkpoint }
import ./account { signed_in }
import ./custody
import ./hales { draw_four, on, registered, wait_until }
import ./inbox { mails_to }
import ./main { play }
import ./people { id_of }

fn counts(tab: BrowserTab) -> Text { tab.texts(css(".stats dd")).join(" ") }

test "the desk counts and lists the items at each stage" with scenarios, test_tabs {
  play(() => {
    four = draw_four(di_wants: [1, 3], ann_wants: [2])
    tab = four.historian.open_tab("/")
    expect tab.texts(css(".stats dt"))
      == ["Awaiting an answer", "To be sent", "On the way", "Received", "Remaining with you"]
    expect counts(tab) == "3 0 0 0 1"

    for item in [1, 3] { four.di.send(Server.custody.accept(item)) }
    expect becomes_true(15s, () => counts(tab) == "1 2 0 0 1")
    tab.click("Mark War letters as sent")
    expect becomes_true(15s, () => counts(tab) == "1 1 1 0 1")
    expect tab.texts(css(".whats-left td a"))
      == ["Edith's diary", "Oil portrait", "War letters", "Pocket watch"]
    expect tab.texts(css(".progress-note")) == [
      "Has until April 21, 2027 at 12:00:00 PM UTC",
      "From the historian to Di",
      "From the historian to Di",
      "With the historian",
    ]

    four.di.send(Server.handover.confirm_arrival(1))
    expect becomes_true(15s, () => counts(tab) == "1 1 0 1 1")
    expect not four.di.open_tab("/").is_visible("What's left")
  })
}

test "the desk says that a keeper's account is disabled, in place of a deadline"
    with scenarios, test_tabs {
  play(() => {
    historian = draw_four().historian
    wait_until(on("04-20T12:00"))
    historian.send(Server.people.set_disabled(id_of(historian, "di"), true))
    wait_until(on("06-01T12:00"))
    tab = signed_in("historian").open_tab("/")
    expect counts(tab) == "1 0 0 0 3"
    expect tab.texts(css(".progress-note"))[0] == "Their account is disabled"
  })
}

fn set_deadline(tab: BrowserTab, keeper: Str, deadline: Str) {
  tab.type("Keeper", keeper)
  tab.click(css("[role=option]", text: "{keeper}, child of Arthur"))
  tab.type("Answer before", deadline)
  tab.click("Set the deadline")
}

test "the historian sets a deadline, which the keeper is shown, mailed and reminded of"
    with scenarios, test_tabs {
  play(() => {
    four = draw_four()
    wait_until(on("04-10T12:00"))
    (since, desk) = (checkpoint(), four.historian.open_tab("/"))
    set_deadline(desk, "Di", "2027-05-10T12:00")
    expect desk.texts(css(".progress-note"))[0] == "Has until May 10, 2027 at 12:00:00 PM UTC"
    expect desk.value("Keeper") == "" and desk.value("Answer before") == ""
    home = four.di.open_tab("/")
    expect home.texts(css(".deadline"))
      == ["Answer before May 10, 2027 at 12:00:00 PM UTC, or it passes on."]
    expect not home.is_visible("Set the deadline")
    for tab in [desk, home] { tab.close() }

    wait_until(on("05-03T11:59"))
    expect mails_to("di", since) is [mail]
      and mail.contains("War letters")
      and mail.contains("before Mon, 10 May 2027 12:00:00 GMT")
    wait_until(on("05-03T12:00"))
    expect mails_to("di", since, "reminder") is [mail] and mail.contains("10 May 2027 12:00:00")

    wait_until(on("05-10T11:59"))
    signed_in("di").send(Server.custody.accept(1))
    wait_until(on("06-01T12:00"))
    expect registered(1).keeper == "Di" and mails_to("di", since).size == 2
    expect not signed_in("historian").open_tab("/").is_visible("Set the deadline")
  })
}

test "the desk offers each keeper who has something to answer, and says why one is refused"
    with scenarios, test_tabs {
  play(() => {
    four = draw_four(di_wants: [1, 4], ann_wants: [2], bo_wants: [3])
    four.bo.send(Server.custody.accept(3))
    four.historian.send(Server.people.set_disabled(id_of(four.historian, "ann"), true))
    desk = four.historian.open_tab("/")
    set_deadline(desk, "Di", "2027-05-10T12:00")
    desk.press_in("Keeper", "down")
    expect desk.texts(css("[role=option]")).sorted()
      == ["Ann, child of Arthur", "Di, child of Arthur"]

    for (keeper, deadline, why) in [
      ("Ann", "2027-05-10T12:00", "Their account is disabled, so they have no deadline."),
      ("Di", "2027-03-30T12:00", "That time has already passed."),
      ("Di", "2027-04-20T12:00", "their deadline can't be before Wed, 21 Apr 2027 12:00"),
      ("Di", "2027-06-30T12:00", "That's more than 90 days away."),
    ] {
      set_deadline(desk, keeper, deadline)
      expect desk.has_text(css("form"), why)
    }
  })
}
