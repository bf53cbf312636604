import calls { Seen }
import test_tabs { BrowserTab, css }
import server/scenarios { becomes_true }
import ./account { signed_in }
import ./custody
import ./hales { draw_four, on, wait_until }
import ./main { play }
import ./people { id_of }

fn counts(tab: BrowserTab) -> Text { tab.texts(css(".stats dd")).join(" ") }

test "the desk counts and lists the items at each stage" with scenarios, test_tabs {
  play(() => {
    four = draw_four(di_wants: [1, 3], ann_wants: [2])
    tab = four.historian.open_tab("/")
    expect tab.texts(css(".stats dt"))
      == ["Awaiting an answer", "To be sent", "On the way", "Received", "Remaining with you"]
    expect counts(tab) == "3 0 0 0 1"

    for item in [1, 3] { four.di.send(Server.custody.accept(item)) }
    expect becomes_true(15s, () => counts(tab) == "1 2 0 0 1")
    tab.click("Mark War letters as sent")
    expect becomes_true(15s, () => counts(tab) == "1 1 1 0 1")
    expect tab.texts(css(".whats-left td a"))
      == ["Edith's diary", "Oil portrait", "War letters", "Pocket watch"]
    expect tab.texts(css(".progress-note")) == [
      "Has until April 21, 2027 at 12:00:00 PM UTC",
      "From the historian to Di",
      "From the historian to Di",
      "With the historian",
    ]

    four.di.send(Server.handover.confirm_arrival(1))
    expect becomes_true(15s, () => counts(tab) == "1 1 0 1 1")
    expect not four.di.open_tab("/").is_visible("What's left")
  })
}

test "the desk says that a keeper's account is disabled, in place of a deadline"
    with scenarios, test_tabs {
  play(() => {
    historian = draw_four().historian
    wait_until(on("04-20T12:00"))
    historian.send(Server.people.set_disabled(id_of(historian, "di"), true))
    wait_until(on("06-01T12:00"))
    tab = signed_in("historian").open_tab("/")
    expect counts(tab) == "1 0 0 0 3"
    expect tab.texts(css(".progress-note"))[0] == "Their account is disabled"
  })
}
