import calls { Seen }
import tasks
import test_tabs { css }
import server/scenarios { TestClient, wait }
import ./hales { cousin, open_entries, rank, record_hales, week }
import ./items
import ./main { play }
import ./people { invited }
import ./family

test "a ranking is taken only from someone who has confirmed, while entries are open"
    with scenarios {
  play(() => {
    (historian, ann, (bo, _)) = (record_hales(), cousin("ann", [1, 2, 5]), invited("bo", person: 6))
    expect rank(ann, [1]) fails e and e.message == "Entries haven't opened yet."
    open_entries(historian)
    expect rank(bo, [1]) fails e and e.message.contains("Confirm your descent")
    expect rank(historian, [1]) fails e and e.message.contains("You need a place")
    expect rank(ann, [9]) fails e and e.message.contains("no longer in the catalog")
    rank(ann, [2, 1, 2])

    wait(week)
    for change in [
      Server.rankings.add(3), Server.rankings.remove(1), Server.rankings.move(1, 2),
      Server.rankings.withdraw(),
    ] {
      expect ann.send(change) fails e and e.message.contains("Entries have closed")
    }

    expect ann.send(Server.rankings.mine()) is some([2, 1])
  })
}

test "items that are added from several devices at once are all kept" with scenarios {
  play(() => {
    open_entries(record_hales())
    ann = cousin("ann", [1, 2, 5])
    _ = tasks.map_index(4, index => ann.post_call(Server.rankings.add(index + 1)))
    expect ann.send(Server.rankings.mine())?.sorted() is some([1, 2, 3, 4])
  })
}

fn remove_from_catalog(historian: TestClient, item: Int) {
  description = historian.send(Server.items.one(item)).description
  historian.send(Server.items.remove(item, Seen.of(description)))
}

test "an item that's removed from the catalog leaves each ranking" with scenarios {
  play(() => {
    (historian, ann) = (record_hales(), cousin("ann", [1, 2, 5]))
    open_entries(historian)
    rank(ann, [3, 1, 2])
    remove_from_catalog(historian, 1)
    expect ann.send(Server.rankings.mine()) is some([3, 2])
  })
}

test "dragging an item that has just left the catalog doesn't withdraw its owner" with scenarios {
  play(() => {
    (historian, ann) = (record_hales(), cousin("ann", [1, 2, 5]))
    open_entries(historian)
    rank(ann, [1, 2])
    for item in [1, 2] { remove_from_catalog(historian, item) }
    ann.send(Server.rankings.move(2, 1))
    expect ann.send(Server.rankings.mine()) is some([])
  })
}

test "a relative adds, reorders and removes items, and then withdraws" with scenarios, test_tabs {
  play(() => {
    open_entries(record_hales())
    ann = cousin("ann", [1, 2, 5])
    tab = ann.open_tab("/items/3")
    tab.click("Add to my ranking")
    expect tab.is_visible("This is number 1 in your ranking.")
    tab.click("your ranking")
    tab.click("Add War letters")
    tab.click("Add Pocket watch")
    tab.press_in(css(".ranking li:nth-child(3) button:first-child"), "space")
    for key in ["arrowup", "arrowup", "space"] { tab.press(key) }
    expect tab.texts(css(".ranking a")) == ["Pocket watch", "Oil portrait", "War letters"]

    tab.click("Remove Oil portrait")
    expect tab.texts(css(".rank")) == ["1", "2"]
    expect ann.send(Server.rankings.mine()) is some([4, 1])
    tab.click("Withdraw from the draw")
    tab.click("Withdraw")
    expect ann.send(Server.rankings.mine()) is none
  })
}

// ## A plain model of who has entered, and for what

type Number = Int where 1 <= it <= 2
type Step = add(Number) | remove(Number) | move(Number) | withdraw | leave_catalog(Number)
type Steps = List<Step> where it.size <= 12

test "only withdrawing, or removing her own last item, takes Ann out of the draw" (steps: Steps)
    with scenarios {
  set_time_limit(5m)
  play(() => {
    (historian, ann) = (record_hales(), cousin("ann", [1, 2, 5]))
    open_entries(historian)
    rank(ann, [1])
    var has_entered = true, wanted = Set<Int>.of([1]), gone = Set<Int>()
    for step in steps {
      match step {
        :add(item) | :leave_catalog(item) if gone.has(item) => continue
        :add(item) => {
          rank(ann, [item])
          wanted.add(item)
          has_entered = true
        }
        :remove(item) => {
          ann.send(Server.rankings.remove(item))
          if wanted.size == 1 and wanted.has(item) { has_entered = false }
          wanted.swap_remove(item)
        }
        :move(item) => ann.send(Server.rankings.move(item, none))
        :withdraw => {
          ann.send(Server.rankings.withdraw())
          (has_entered, wanted) = (false, Set())
        }
        :leave_catalog(item) => {
          remove_from_catalog(historian, item)
          gone.add(item)
          wanted.swap_remove(item)
        }
      }

      expect historian.send(Server.family.get()).entrants.has([1, 2, 5]) == has_entered
      expect Set.of(ann.send(Server.rankings.mine()) else []) == wanted
    }
  })
}
