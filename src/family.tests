import calls { Edit, Seen }
import test_tabs { css }
import server/scenarios { becomes_true }
import ./ancestry { Details }
import ./hales { enter_hales, no_message }
import ./main { play }
import ./people { id_of }
import ./places
import ./rankings

test "a cousin traces their chance, which grows when a branch withdraws" with scenarios, test_tabs {
  play(() => {
    cousins = enter_hales()
    tab = cousins.ann.open_tab("/")
    expect tab.is_visible("Ann's chance of being drawn first is 1 in 12 (8.3%).")
    expect tab.texts(css(".trace b")) == ["The whole", "1 in 3", "1 in 6", "1 in 12"]
    expect tab.texts(css(".trace small"))[1] == "One of 3 lines taking part"

    cousins.ed.send(Server.rankings.withdraw())
    expect becomes_true(
      15s,
      () => tab.is_visible("Ann's chance of being drawn first is 1 in 8 (12.5%)."),
    )
  })
}

test "the tree gives a cousin with two lines a chance in only one" with scenarios, test_tabs {
  play(() => {
    tab = enter_hales().bo.open_tab("/tree")
    expect tab.is_visible("Bo's chance of being drawn first is 1 in 6 (16.7%).")

    // These are Ann, Flo, Bo, Gus and Ed.
    expect tab.texts(css(".outline .badge")) == ["1 in 12", "1 in 12", "1 in 6", "1 in 3", "1 in 3"]
    expect tab.texts(css(".fan .entrant text")) == ["Ann", "Flo", "Bo", "Gus", "Ed"]
    expect tab.texts(css(".fan .traced text")) == ["Arthur", "Bo"]
    expect not tab.is_visible("Add a child")
    tab.visit("/tree?line=1.2.7.11")
    expect tab.has_text(
      css(".chance"),
      "another line. Through this one, their chance would be 1 in 6 ",
    )
    tab.visit("/tree?line=1.2.7")
    expect tab.has_text(css(".chance"), "Nobody in this line")
      and tab.has_text(css(".chance"), "1 in 9")
    tab.visit("/tree?line=1.2")
    expect tab.is_visible("Those who descend from Arthur share a chance of 1 in 3 (33.3%).")
  })
}

test "a cousin whose line is corrected stays in the draw, and is asked to check it"
    with scenarios, test_tabs {
  play(() => {
    cousins = enter_hales()
    bo = Details { name: "Bo", parent: "2" }
    _ = cousins.historian.send(Server.ancestry.update(6, Edit.of(bo, Details {
      ..bo,
      parent: "4",
    })))

    expect cousins.ann.send(Server.family.get()).entrants.has([1, 4, 6])
    expect cousins.bo.open_tab("/").has_text(css(".alert"), "has corrected your line")
  })
}

test "a cousin with two lines stays on the side that he chose when that line is corrected"
    with scenarios {
  play(() => {
    // Gus has entered through Di, his second parent. Her own turns out to be someone else.
    historian = enter_hales().historian
    branch = each(3, 4)
    may = historian.send(Server.ancestry.add(Details { name: "May", parent: "{branch}" }))
    di = historian.send(Server.ancestry.details(8))
    corrected = Details { ..di, parent: "{may}" }
    _ = historian.send(Server.ancestry.update(8, Edit.of(di, corrected)))
    expect historian.send(Server.family.get()).entrants.has([1, branch, may, 8, 11])
  })
}

test "someone whose place is taken back no longer takes part" with scenarios {
  play(() => {
    historian = enter_hales().historian
    historian.send(Server.places.take_back(id_of(historian, "ed"), Seen.of(some(9))))
    expect historian.send(Server.family.get()).entrants.map(line => tree.end_of(line))
      == [5, 10, 6, 11]
  })
}

test "someone who is given a new place isn't told that they're in the draw until they confirm"
    with scenarios, test_tabs {
  play(() => {
    cousins = enter_hales()
    id = id_of(cousins.historian, "ed")
    cousins.historian.send(Server.places.take_back(id, Seen.of(some(9))))
    cousins.historian.send(Server.places.give(id, no_message, 8))
    (tab, entered) = (cousins.ed.open_tab("/"), "You're in the draw, with 3 items ranked.")
    expect not tab.has_text(css("main"), entered)
    tab.click("Confirm Josiah and Edith › Rose › Di")
    expect tab.has_text(css("main"), entered)
  })
}
