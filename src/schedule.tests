import calls { Edit }
import test_tabs { css }
import server/scenarios { wait }
import ../share/catalog { Description }
import ./account { signed_in }
import ./ancestry { Details }
import ./hales { cousin, open_entries, record_hales, set_closing, week }
import ./items
import ./main { play }
import ./people { id_of, invited }
import ./places

test "entries open once, with something to draw for and time to enter" with scenarios {
  play(() => {
    expect open_entries(signed_in("historian")) fails e and e.message.contains("Record the tree")
    historian = record_hales()
    expect open_entries(cousin("ann", [1, 2, 5])) fails e and e.kind is :forbidden
    expect historian.send(Server.schedule.open(Clock.now() - 1m)) fails e
      and e.message == "That time has already passed."
    open_entries(historian)
    expect open_entries(historian) fails e and e.message.contains("There's only one draw.")
  })
}

test "entries open with at least three days to run" with scenarios {
  play(() => {
    historian = record_hales()
    for time_to_run in [5s, 71h] {
      expect historian.send(Server.schedule.open(Clock.now() + time_to_run)) fails e
        and e.message.contains("at least three days")
    }

    historian.send(Server.schedule.open(Clock.now() + 72h))
  })
}

test "the closing time can be put back, or brought forward with three days' notice" with scenarios {
  play(() => {
    historian = record_hales()
    open_entries(historian)
    seal = historian.send(Server.schedule.status()).seal
    expect set_closing(historian, Clock.now() + 71h) fails e
      and e.message.contains("three days' notice")
    set_closing(historian, Clock.now() + 73h)
    wait(72h)
    set_closing(historian, Clock.now() + 2h)
    expect historian.send(Server.schedule.status()).seal == seal
  })
}

test "the tree, the items, the descents and the closing time freeze when entries close"
    with scenarios {
  play(() => {
    (historian, gus) = (record_hales(), cousin("gus", [1, 2, 7, 11]))
    open_entries(historian)
    wait(week)
    (bo, closed) = (Details { name: "Bo", parent: "2" }, "Entries have closed")
    expect historian.send(Server.ancestry.add(bo)) fails e and e.message.contains(closed)
    expect historian.send(Server.ancestry.update(6, Edit.of(bo, Details {
      ..bo,
      parent: "3",
    }))) fails e and e.message.contains(closed)

    expect historian.send(Server.ancestry.remove(6, Seen.of("Bo"))) fails e
      and e.message.contains(closed)
    expect historian.send(Server.items.add(Description { title: "Bible" })) fails e
      and e.message.contains(closed)
    expect gus.send(Server.places.confirm_descent([1, 3, 8, 11])) fails e
      and e.message.contains(closed)
    expect historian.send(
      Server.places.take_back(id_of(historian, "gus"), Seen.of(some(11)))
    ) fails e and e.message.contains(closed)
    expect set_closing(historian, Clock.now() + week) fails e and e.message.contains(closed)

    (_, latecomer) = invited("bo", person: 6)
    historian.send(Server.places.take_back(latecomer, Seen.of(some(6))))
  })
}

test "the historian opens entries from her desk" with scenarios, test_tabs {
  play(() => {
    tab = record_hales().open_tab("/")
    expect tab.texts(css(".steps p")) == [
      "It has 10 descendants. Open the tree",
      "The catalog has 4 items. Open the catalog",
      "0 relatives have a place. Invite and place people",
    ]
    tab.type("Entries close", "2027-03-20T18:00")
    tab.click("Open entries")
    tab.click("Open them")
    expect tab.has_text(css(".lead"), "Entries close on Saturday, March 20, 2027")
  })
}
