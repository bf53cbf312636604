import calls { Edit, Seen }
import test_tabs { css }
import server/scenarios { anonymous, checkpoint, kill, start, wait }
import ../share/catalog { Description }
import ./account { joined, mailed_code, signed_in }
import ./ancestry { Details }
import ./hales {
  enter_four, listed_for, move_under, no_message, on, open_entries, place_four, record_of,
  wait_until,
}
import ./items
import ./main { play }
import ./people { id_of }
import ./photos
import ./pictures { gif, upload_of }
import ./places

test "Ann can see that Di has been moved into her branch" with scenarios, test_tabs {
  play(() => {
    four = enter_four()
    tab = four.ann.open_tab("/changes")
    expect tab.is_visible("Nothing has been changed.")
    tab.close()
    wait_until(on("03-10T12:00"))
    move_under(four.historian, 8, 2)
    wait(1h)
    _ = four.historian.send(Server.ancestry.add(Details { name: "Hal", parent: "4" }))

    later = four.ann.open_tab("/")
    later.click("Changes")
    expect later.has_text(css("main"), "Parent: changed from “Rose” to “Arthur”")
    expect later.texts(css(".change b")) == ["Added Hal to the tree", "Edited Di in the tree"]
    expect later.texts(css("tbody tr:last-child td"))[1..]
      == ["The historian", "Mar 10, 2027, 12:00 PM"]
  })
}

test "the list stays after a restart and the draw, and is only for the family" with scenarios {
  play(() => {
    (four, newcomer) = (enter_four(), joined("mal"))
    move_under(four.historian, 8, 2)
    for is_drawn in [false, true] {
      if is_drawn {
        kill()
        start([])
        wait_until(on("03-31T12:00"))
        _ = record_of(signed_in("ann"))
      }

      expect listed_for(signed_in("ann"))
        == ["Edited Di in the tree | Parent: changed from “Rose” to “Arthur”"]
      expect signed_in("mal").send(Server.changes.list()) fails e and e.kind is :forbidden
      expect anonymous().send(Server.changes.list()) fails e and e.kind is :signed_out
    }
  })
}

test "each change to the tree is listed with the names that people had at the time" with scenarios {
  play(() => {
    four = enter_four()
    (historian, rose) = (four.historian, Details { name: "Rose", parent: "2" })
    namesake = historian.send(Server.ancestry.add(rose))
    move_under(historian, 8, namesake)
    move_under(historian, 8, 4)
    rosa = Details { ..rose, name: "Rosa", years: "1921", second_parent: "4" }
    _ = historian.send(Server.ancestry.update(namesake, Edit.of(rose, rosa)))
    historian.send(Server.ancestry.remove(namesake, Seen.of("Rosa (1921)")))
    expect listed_for(four.ann) == [
      "Added Rose to the tree | Name: “Rose” | Parent: “Arthur”",
      "Edited Di in the tree | Parent: changed from “Rose, no. 3” to “Rose, no. 12”",
      "Edited Di in the tree | Parent: changed from “Rose” to “Walter”",
      "Edited Rose in the tree | Name: changed from “Rose” to “Rosa” | Years: changed from nothing to “1921” | Second parent: changed from nothing to “Walter”",
      "Removed Rosa (1921) from the tree | Name: “Rosa” | Years: “1921” | Parent: “Arthur” | Second parent: “Walter”",
    ]
  })
}

test "each change to an item is listed with its old and new values" with scenarios {
  play(() => {
    four = enter_four()
    (historian, bible) = (four.historian, Description { title: "Bible", dates: "1850" })
    bills = Description { title: "Bills", kind: :document, story: "Damp" }
    number = historian.send(Server.items.add(bible))
    _ = historian.send(Server.items.update(number, Edit.of(bible, bills)))
    for picture in [gif, "{gif}, retouched"] {
      historian.send(Server.photos.set(number, upload_of(picture)))
    }

    historian.send(Server.items.remove(number, Seen.of(bills)))
    expect listed_for(four.ann) == [
      "Added item 5, “Bible” | Title: “Bible” | Kind: “Letters” | Dates: “1850”",
      "Edited item 5, “Bible” | Title: changed from “Bible” to “Bills” | Kind: changed from “Letters” to “Document” | Dates: changed from “1850” to nothing | Story: changed from nothing to “Damp”",
      "Added a photograph of item 5, “Bills”",
      "Replaced the photograph of item 5, “Bills”",
      "Removed item 5, “Bills” | Title: “Bills” | Kind: “Document” | Story: “Damp”",
    ]
  })
}

test "places and disabled accounts are listed without anyone's address" with scenarios {
  play(() => {
    (four, since) = (enter_four(), checkpoint())
    joining = Server.account.join("hal@example.com", "hal@example.com", "a-password", none)
    _ = anonymous().post_call(joining)
    code = mailed_code("hal", since)
    anonymous().send(Server.account.join("hal@example.com", "hal@example.com", "a-password", code))
    four.historian.send(Server.people.set_role(id_of(four.historian, "hal"), :historian))

    helper = signed_in("hal")
    helper.send(Server.people.invite("ed@example.com", 9))
    helper.send(Server.people.withdraw(id_of(helper, "ed")))
    helper.send(Server.people.set_disabled(id_of(helper, "di"), true))
    helper.send(Server.places.take_back(id_of(helper, "cy"), Seen.of(some(7))))
    helper.send(Server.places.give(id_of(helper, "hal"), no_message, 7))
    expect listed_for(four.ann) == [
      "Gave Ed a place",
      "Took back Ed's place",
      "Disabled Di's account",
      "Took back Cy's place",
      "Gave Cy a place",
    ]
    expect not four.ann.post_call(Server.changes.list()).contains("@")
  })
}

test "nothing is listed before entries open, or for a save that changes nothing" with scenarios {
  play(() => {
    (four, _) = (place_four(), joined("mal"))
    historian = four.historian
    watch = historian.send(Server.items.one(4)).description
    for is_open in [false, true] {
      if is_open { open_entries(historian) }
      move_under(historian, 8, 2)
      _ = historian.send(Server.items.update(4, Edit.of(watch, watch)))
      historian.send(Server.photos.set(1, upload_of(gif)))
      historian.send(Server.people.invite("ed@example.com", 9))
      historian.send(Server.people.set_disabled(id_of(historian, "di"), true))
    }

    // Neither of these has a place.
    historian.send(Server.people.set_disabled(id_of(historian, "mal"), true))
    historian.send(Server.people.invite("guest@example.com", none))
    historian.send(Server.people.withdraw(id_of(historian, "guest")))
    expect listed_for(four.ann).is_empty()
  })
}
