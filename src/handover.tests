import calls { Edit, ExportCall, Seen }
import tasks
import test_tabs { css }
import server/scenarios {
  TestClient, anonymous, becomes_true, checkpoint, count_files_containing, stored_rows, wait,
}
import ./account { joined, signed_in }
import ./copies
import ./custody
import ./hales { Four, draw_four, letters_for, on, registered, wait_until }
import ./inbox { mails_to }
import ./main { play }
import ./people { id_of, invited, person_of }
import ./register
import ./time_limit

fn standing_of_letters() -> Text { anonymous().open_tab("/register").texts(css(".standing"))[0] }

fn is_forbidden(client: TestClient, call: ExportCall<()>) -> Bool {
  client.post_call(call).status() == 403
}

test "only a keeper who has accepted confirms an arrival, and the register gives its date"
    with scenarios, test_tabs {
  play(() => {
    (four, since, confirming) = (draw_four(), checkpoint(), Server.handover.confirm_arrival(1))
    expect is_forbidden(four.di, confirming)
    four.di.send(Server.custody.accept(1))
    expect mails_to("historian", since, "to send") is [mail] and mail.contains("War letters")
    expect is_forbidden(four.historian, confirming) and is_forbidden(four.ann, confirming)
    expect standing_of_letters() == "Accepted"

    wait_until(on("04-05T12:00"))
    four.di.send(confirming)
    tab = anonymous().open_tab("/register")
    expect tab.texts(css(".standing"))[0] == "Received" and tab.is_visible("Apr 5, 2027")
    expect is_forbidden(four.di, confirming)
  })
}

// Di has received the letters, and gives them up on 10 April.
fn give_up_after_arrival() -> Four {
  four = draw_four()
  four.di.send(Server.custody.accept(1))
  four.di.send(Server.handover.confirm_arrival(1))
  wait_until(on("04-10T12:00"))
  four.di.send(Server.custody.decline(1))
  four
}

test "with no keeper left, an original is returning until any historian confirms it"
    with scenarios, test_tabs {
  is_last_silent = each(false, true)
  play(() => {
    (four, since, confirming) =
      (give_up_after_arrival(), checkpoint(), Server.handover.confirm_arrival(1))
    for keeper in [four.ann, four.bo] { keeper.send(Server.custody.decline(1)) }
    expect is_forbidden(four.historian, confirming) and mails_to("di", since).is_empty()
    if is_last_silent {
      wait_until(on("05-02T12:00"))
    } else {
      four.cy.send(Server.custody.decline(1))
    }

    expect standing_of_letters() == "Returning to the historian"
    expect mails_to("di", since, "to send").size == 1 and is_forbidden(signed_in("di"), confirming)
    invited("helper", :historian).0.send(confirming)
    expect standing_of_letters() == "Remains with the historian"
  })
}

// ## Marking as sent

fn parcel_from(sender: TestClient) -> Seen<Parcel> {
  Seen.of(sender.send(Server.handover.mine()).to_send[0])
}

test "only the first mark is mailed, and a marked item can't be given up" with scenarios {
  play(() => {
    (Four { historian, di, .. }, since) = (draw_four(), checkpoint())
    expect historian.send(Server.handover.mark_sent(Seen.of(letters_for(3)), "")) fails e
      and e.message == "There's nobody to send that to."

    di.send(Server.custody.accept(1))
    historian.send(Server.handover.mark_sent(parcel_from(historian), ""))
    historian.send(Server.handover.take_back_mark(parcel_from(historian)))
    historian.send(Server.handover.mark_sent(parcel_from(historian), ""))
    expect mails_to("di", since, "on its way").size == 1
    expect di.send(Server.custody.decline(1)) fails e and e.message.contains("on its way")
    expect is_forbidden(di, Server.handover.take_back_mark(parcel_from(historian)))

    historian.send(Server.handover.take_back_mark(parcel_from(historian)))
    di.send(Server.custody.decline(1))
  })
}

test "a mark that was meant for the last keeper isn't taken for the next" with scenarios {
  play(() => {
    Four { historian, di, ann, .. } = draw_four()
    di.send(Server.custody.accept(1))
    marking = Server.handover.mark_sent(parcel_from(historian), "")
    di.send(Server.custody.decline(1))
    ann.send(Server.custody.accept(1))
    expect historian.send(marking) fails e and e.code == "changed_elsewhere"
    expect not parcel_from(historian).value.is_sent
  })
}

test "if an item is marked and given up at the same time, just one of them happens" with scenarios {
  play(() => {
    Four { historian, di, .. } = draw_four()
    di.send(Server.custody.accept(1))
    marking = Server.handover.mark_sent(parcel_from(historian), "")
    simulate(only: [], () => {
      replies = tasks.map_index(2, index => {
        if index == 0 {
          historian.post_call(marking)
        } else {
          di.post_call(Server.custody.decline(1))
        }
      })

      expect replies.map(reply => reply.status()).sorted() == [200, 400]
      expect (registered(1).keeper == "Di") == (replies[0].status() == 200)
    })
  })
}

// ## Notes

fn write_address(recipient: TestClient, address: Note) {
  _ = recipient.send(Server.handover.write_note(1, Edit<Note>.of("", address)))
}

test "no note is mailed or logged, and both are erased when the item arrives or passes on"
    with scenarios {
  has_arrived = each(true, false)
  play(() => {
    (Four { historian, di, .. }, since) = (draw_four(), checkpoint())
    di.send(Server.custody.accept(1))
    write_address(di, "12 Mill Lane")
    historian.send(Server.handover.mark_sent(parcel_from(historian), "Parcel 4471"))
    expect mails_to("di", since, "on its way").size == 1
    expect stored_rows("deliveries") is [row]
      and row.value.contains("Mill Lane")
      and row.value.contains("4471")

    if has_arrived {
      di.send(Server.handover.confirm_arrival(1))
    } else {
      historian.send(Server.handover.take_back_mark(parcel_from(historian)))
      expect di.send(Server.handover.mine()).awaited[0].senders_note == ""
      di.send(Server.custody.decline(1))
    }

    expect stored_rows("deliveries").is_empty()
    wait(72h)
    for note in ["12 Mill Lane", "Parcel 4471"] {
      expect since.places_reached(note).is_empty() and count_files_containing(note) == 0
    }
  })
}

test "a note can have 1,000 characters, and no more" with scenarios {
  (size, status) = each((1_000, 200), (1_001, 400))
  play(() => {
    Four { historian, di, .. } = draw_four()
    di.send(Server.custody.accept(1))
    (short, long) = ("XX", "é".repeat(size))
    marking = historian.new_call(Server.handover.mark_sent(parcel_from(historian), "XX"))
    expect historian.post(marking.path, marking.body.replace(short, long)).status() == status
    writing = di.new_call(Server.handover.write_note(1, Edit<Note>.of("", "XX")))
    expect di.post(writing.path, writing.body.replace(short, long)).status() == status
  })
}

// ## The screens

test "the historian sends the letters to the address that Di gives, and Di confirms them"
    with scenarios, test_tabs {
  set_time_limit(2m)
  play(() => {
    (four, since) = (draw_four(), checkpoint())
    (desk, home) = (four.historian.open_tab("/"), four.di.open_tab("/"))
    expect desk.count(css(".parcel")) == 0 and home.count(css(".parcel")) == 0
    home.click("Accept War letters")
    home.type("Delivery note for War letters", "12 Mill Lane")
    home.click("Save the note for War letters")
    expect becomes_true(15s, () => desk.is_visible("12 Mill Lane"))
    for other in [four.ann, anonymous()] {
      for address in ["/", "/items/1", "/register"] {
        expect not other.open_tab(address).received_text().contains("Mill Lane")
      }
    }

    for is_final in [false, true] {
      desk.type("Note to go with War letters", "Parcel 4471")
      desk.click("Mark War letters as sent")
      if not is_final { desk.click("Take back the mark on War letters") }
    }

    expect mails_to("di", since, "on its way") is [mail] and not mail.contains("4471")
    expect home.is_visible("Parcel 4471") and home.is_visible("On the way")
    home.click("War letters has arrived")
    home.click("Yes, it has arrived")
    expect becomes_true(
      15s,
      () => desk.count(css(".parcel")) == 0 and home.count(css(".parcel")) == 0,
    )
  })
}

test "after giving the letters up, Di sends them to Ann without the historian"
    with scenarios, test_tabs {
  play(() => {
    (four, since) = (give_up_after_arrival(), checkpoint())
    home = four.di.open_tab("/")
    expect home.count(css(".parcel")) == 0
    four.ann.send(Server.custody.accept(1))
    write_address(four.ann, "3 Quay Street")
    expect mails_to("di", since, "to send").size == 1 and mails_to("historian", since).is_empty()
    expect home.texts(css(".to-send h3")) == ["To Ann"] and home.is_visible("3 Quay Street")
    expect not four.historian.open_tab("/").received_text().contains("Quay")
    expect is_forbidden(four.historian, Server.handover.mark_sent(parcel_from(four.di), ""))

    four.ann.send(Server.handover.confirm_arrival(1))
    expect becomes_true(15s, () => home.count(css(".parcel")) == 0)
  })
}

test "a historian who is a keeper sets her own deadline, and then has the original as a relative"
    with scenarios, test_tabs {
  play(() => {
    Four { historian, ann, di, .. } = draw_four()
    historian.send(Server.people.set_role(id_of(historian, "di"), :historian))
    wait_until(on("04-10T12:00"))
    since = checkpoint()
    di.send(Server.time_limit.set_deadline(person_of("di"), on("05-10T12:00")))
    expect mails_to("di", since) is [mail] and mail.contains("before Mon, 10 May 2027 12:00:00")

    di.send(Server.custody.accept(1))
    home = di.open_tab("/")
    expect home.is_visible("To send") and home.texts(css(".to-send a")) == ["War letters"]
    expect home.is_visible("Waiting for") and home.texts(css(".awaited a")) == ["War letters"]

    di.send(Server.handover.confirm_arrival(1))
    di.send(Server.custody.decline(1))
    ann.send(Server.custody.accept(1))
    expect di.open_tab("/").texts(css(".to-send h3, .to-send a")) == ["To Ann", "War letters"]
    expect historian.send(Server.handover.mine()).to_send.is_empty()
  })
}

test "what someone has to send is grouped by recipient" with scenarios, test_tabs {
  play(() => {
    four = draw_four(di_wants: [1, 3], ann_wants: [2])
    for (keeper, item) in [(four.di, 1), (four.ann, 2), (four.di, 3)] {
      keeper.send(Server.custody.accept(item))
    }

    expect four.historian.open_tab("/").texts(css(".to-send h3, .to-send a"))
      == ["To Ann", "Edith's diary", "To Di", "War letters", "Oil portrait"]
    expect four.di.open_tab("/").texts(css(".awaited a")) == ["War letters", "Oil portrait"]
  })
}

test "only the family sees who has an original, and whether it's on its way"
    with scenarios, test_tabs {
  play(() => {
    four = give_up_after_arrival()
    four.ann.send(Server.custody.accept(1))
    (outsiders, published) = ([anonymous(), joined("mal")], anonymous().send(Server.register.get()))
    expect four.cy.open_tab("/register").texts(css(".original")) == ["The original is with Di."]
    four.di.send(Server.handover.mark_sent(parcel_from(four.di), ""))
    for (reader, address) in [(four.historian, "/register"), (four.cy, "/items/1")] {
      expect reader.open_tab(address).is_visible("The original is on its way from Di.")
    }

    expect not four.ann.open_tab("/").is_visible("Give up War letters")
    expect registered(1).original is none
    for outsider in outsiders { expect outsider.send(Server.register.get()) == published }
  })
}

test "a request for a copy goes to the keeper, and the asker sees that she has no original yet"
    with scenarios, test_tabs {
  play(() => {
    four = give_up_after_arrival()
    four.bo.send(Server.copies.ask(1, "Please"))
    expect four.ann.send(Server.copies.mine()).received.size == 1
    expect four.di.send(Server.copies.mine()).received.is_empty()
    (home, warning) = (four.bo.open_tab("/"), "Whoever keeps it doesn't have the original yet.")
    expect home.is_visible(warning)
    four.ann.send(Server.custody.accept(1))
    four.ann.send(Server.handover.confirm_arrival(1))
    expect becomes_true(15s, () => not home.is_visible(warning))
  })
}
