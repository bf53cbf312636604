import calls { ExportCall, Seen }
import test_tabs { css }
import server/scenarios { TestClient, anonymous, checkpoint }
import ./account { signed_in }
import ./custody
import ./hales { Four, draw_four, mails_to, on, registered, wait_until }
import ./main { play }
import ./people { invited }

fn standing_of_letters() -> Text { anonymous().open_tab("/register").texts(css(".standing"))[0] }

fn is_forbidden(client: TestClient, call: ExportCall<()>) -> Bool {
  client.post_call(call).status() == 403
}

test "only a keeper who has accepted confirms an arrival, and the register gives its date"
    with scenarios, test_tabs {
  play(() => {
    (four, since, confirming) = (draw_four(), checkpoint(), Server.handover.confirm_arrival(1))
    expect is_forbidden(four.di, confirming)
    four.di.send(Server.custody.accept(1))
    expect mails_to("historian", since, "to send") is [mail] and mail.contains("War letters")
    expect is_forbidden(four.historian, confirming) and is_forbidden(four.ann, confirming)
    expect standing_of_letters() == "Accepted"

    wait_until(on("04-05T12:00"))
    four.di.send(confirming)
    tab = anonymous().open_tab("/register")
    expect tab.texts(css(".standing"))[0] == "Received" and tab.is_visible("Apr 5, 2027")
    expect is_forbidden(four.di, confirming)
  })
}

// Di has received the letters, and gives them up on 10 April.
fn give_up_after_arrival() -> Four {
  four = draw_four()
  four.di.send(Server.custody.accept(1))
  four.di.send(Server.handover.confirm_arrival(1))
  wait_until(on("04-10T12:00"))
  four.di.send(Server.custody.decline(1))
  four
}

test "with no keeper left, an original is returning until any historian confirms it"
    with scenarios, test_tabs {
  is_last_silent = each(false, true)
  play(() => {
    (four, since, confirming) =
      (give_up_after_arrival(), checkpoint(), Server.handover.confirm_arrival(1))
    for keeper in [four.ann, four.bo] { keeper.send(Server.custody.decline(1)) }
    expect is_forbidden(four.historian, confirming) and mails_to("di", since).is_empty()
    if is_last_silent {
      wait_until(on("05-02T12:00"))
    } else {
      four.cy.send(Server.custody.decline(1))
    }

    expect standing_of_letters() == "Returning to the historian"
    expect mails_to("di", since, "to send").size == 1 and is_forbidden(signed_in("di"), confirming)
    invited("helper", :historian).0.send(confirming)
    expect standing_of_letters() == "Remains with the historian"
  })
}
