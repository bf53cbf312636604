test "only the historian records the tree and the items" {
  expect broken_by("historian", State {}, db => add_diary(edit db, 1, 1)) is none
  expect broken_by("ann", State {}, db => add_diary(edit db, 1, 1))
    == "only the historian records the tree, the items and the closing time"
}

test "only the historian sets the closing time" {
  expect broken_by("ann", closing_in(1h), db => edit_draw(edit db, draw => draw.closes_at += 1h))
    == "only the historian records the tree, the items and the closing time"
}

test "an item's number is never used again" {
  (before, rule) = (State { last_item: 2 }, "an item's number is never used again")
  expect broken_by("historian", before, db => add_diary(edit db, 3, 3)) is none
  expect broken_by("historian", before, db => add_diary(edit db, 2, 3)) == rule
  expect broken_by("historian", before, db => add_diary(edit db, 3, 2)) == rule
  expect broken_by("historian", before, db => db.last_item = 1) == rule
}

test "a small copy changes only when its photograph does" {
  (description, photo) = (Description { title: "Diary" }, picture("Diary"))
  var before = State { last_item: 1 }
  before.items.put(1, Item { description, photo, small_copy: picture("diary") })
  small_copy = each<SavedFile?>(picture("bills"), none)
  replaced = Item { description, photo: picture("Bills"), small_copy }
  expect broken_by("historian", before, db => db.items.put(1, replaced)) is none
  expect broken_by("historian", before, db => db.items.put(1, Item { ..replaced, photo }))
    == "a small copy changes only when its photograph does"
}

test "the historian gives a place, and whoever has it confirms the descent" {
  var before = State {}
  before.places.put("ann", Place { person: 2 })
  expect broken_by("historian", before, db => db.places.put("bo", Place { person: 3 })) is none
  expect broken_by("ann", before, db => db.places.put("ann", Place { person: 3 }))
    == "only the historian gives out places"

  confirmed = Place { person: 2, confirmed_line: [1, 2] }
  expect broken_by("ann", before, db => db.places.put("ann", confirmed)) is none
  expect broken_by("historian", before, db => db.places.put("ann", confirmed))
    == "nobody confirms a descent or ranks for someone else"
}

test "everyone descends from the shared ancestors" {
  (edith, stray) = (Person { name: "Edith" }, Person { name: "Stray", parents: [9] })
  expect broken_by("historian", State {}, db => db.people.put(1, edith)) is none
  expect broken_by("ann", State {}, db => db.people.put(1, edith))
    == "only the historian records the tree, the items and the closing time"
  expect broken_by("historian", State {}, db => db.people.put(1, stray))
    == "everyone descends from the shared ancestors"
}
