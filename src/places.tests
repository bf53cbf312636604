import tasks
import test_tabs { css }
import server/scenarios { becomes_true, checkpoint, wait }
import ./account { joined }
import ./family
import ./hales { Four, cousin, enter_four, no_message, record_hales }
import ./inbox { mails_to }
import ./main { play }
import ./people { id_of, invited }

test "a newcomer sees the family only while they have a place" with scenarios {
  play(() => {
    (historian, ann) = (record_hales(), joined("ann"))
    id = id_of(historian, "ann")
    expect ann.send(Server.family.get()) fails e and e.kind is :forbidden
    expect ann.send(Server.places.give(id, no_message, 5)) fails e and e.kind is :forbidden
    expect ann.send(Server.places.confirm_descent([1, 2, 5])) fails e and e.kind is :forbidden

    historian.send(Server.places.give(id, no_message, 5))
    expect ann.send(Server.family.get()).tree.people.size == 11
    expect historian.send(Server.places.give(id, no_message, 6)) fails e
      and e.message.contains("already has a place")

    historian.send(Server.places.take_back(id, Seen.of(some(5))))
    expect ann.send(Server.family.get()) fails e and e.kind is :forbidden
  })
}

test "of three accounts that are given one place at once, one gets it" with scenarios {
  play(() => {
    historian = record_hales()
    names: List<Text> = ["ann", "annie", "anna"]
    for name in names { _ = joined(name) }
    ids = names.map(name => id_of(historian, name))
    replies =
      tasks.map_index(3, i => historian.post_call(Server.places.give(ids[i], no_message, 5)))
    expect replies.count(reply => reply.status() == 200) == 1
    expect replies.count(reply => reply.contains("Ann already has an account.")) == 2
  })
}

test "nobody is placed as the shared ancestors, or removed while they have an account"
    with scenarios {
  play(() => {
    (historian, _) = (record_hales(), cousin("bo", [1, 2, 6]))
    expect historian.send(Server.people.invite("edith@example.com", 1)) fails e
      and e.message.contains("Choose a descendant")
    expect historian.send(Server.ancestry.remove(6, Seen.of("Bo"))) fails e
      and e.message.contains("Bo has an account")
  })
}

test "a cousin confirms one of their own lines, and no other" with scenarios {
  play(() => {
    (_, gus) = (record_hales(), cousin("gus", [1, 2, 7, 11]))
    wrong_lines: List<Line> = [[], [11], [1, 11], [1, 4, 9], [1, 4, 9, 11]]
    for line in wrong_lines {
      expect gus.send(Server.places.confirm_descent(line)) fails e
        and e.message.contains("isn't your line")
    }

    gus.send(Server.places.confirm_descent([1, 3, 8, 11]))
    expect gus.send(Server.account.me()).confirmed_line is some([1, 3, 8, 11])
  })
}

test "a message is mailed only if none is waiting, and is dismissed only as it was last written"
    with scenarios {
  play(() => {
    Four { historian, ann, .. } = enter_four()
    wait(1m)
    (id, since) = (id_of(historian, "ann"), checkpoint())
    ann.send(Server.places.tell_historian("One"))
    ann.send(Server.places.tell_historian("Two"))
    expect mails_to("historian", since).size == 1
    expect historian.send(Server.places.dismiss_message(id, Seen.of("One"))) fails e
      and e.code == "changed_elsewhere"
    expect ann.send(Server.account.me()).message == "Two"

    historian.send(Server.places.dismiss_message(id, Seen.of("Two")))
    expect ann.send(Server.account.me()).message is none and mails_to("ann", since).is_empty()
    ann.send(Server.places.tell_historian("Three"))
    expect mails_to("historian", since).size == 2
  })
}

// ## Through the page

test "a newcomer introduces herself, is given a place and confirms her descent"
    with scenarios, test_tabs {
  play(() => {
    (historian, ann) = (record_hales(), joined("ann").open_tab("/"))
    ann.type("Message to the historian", "I'm Arthur's eldest.")
    ann.click("Send")

    office = historian.open_tab("/people")
    expect office.is_visible("I'm Arthur's eldest.")
    office.click("Give ann a place")
    office.type("Their place in the tree", "Ann, ch")
    office.click(css("[role=option]", text: "Ann, child of Arthur"))
    office.click("Give this place")
    expect not office.is_visible("I'm Arthur's eldest.")
      and office.is_visible("Descent not confirmed")

    expect becomes_true(15s, () => ann.is_visible("Josiah and Edith › Arthur › Ann"))
    ann.click("Confirm Josiah and Edith › Arthur › Ann")
    expect becomes_true(15s, () => office.is_visible("Descent confirmed"))
  })
}

test "a place isn't given on a message that has been corrected since the historian read it"
    with scenarios, test_tabs {
  play(() => {
    (historian, ann) = (record_hales(), joined("ann"))
    ann.send(Server.places.tell_historian("I'm Arthur's."))
    office = historian.open_tab("/people")
    office.click("Give ann a place")
    office.type("Their place in the tree", "Ann, ch")
    office.click(css("[role=option]", text: "Ann, child of Arthur"))

    correction = "I mean his granddaughter."
    ann.send(Server.places.tell_historian(correction))
    wait(each(0s, 10s))  // so that her screen has or hasn't caught up
    office.click("Give this place")
    me = ann.send(Server.account.me())
    expect me.person is none and me.message == correction

    expect becomes_true(15s, () => office.has_text(css("dialog blockquote"), correction))
    office.click("Give this place")
    expect ann.send(Server.account.me()).person == 5
  })
}

test "a child of two cousins is offered both lines" with scenarios, test_tabs {
  play(() => {
    (_, (gus, _)) = (record_hales(), invited("gus", person: 11))
    tab = gus.open_tab("/")
    tab.click("Confirm Josiah and Edith › Arthur › Cy › Gus")
    tab.click("Confirm Josiah and Edith › Rose › Di › Gus")
    expect tab.texts(css(".descent .badge")) == ["Confirmed"]
    expect gus.send(Server.account.me()).confirmed_line is some([1, 3, 8, 11])
  })
}
