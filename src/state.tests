// These tests break each rule in `State.rules` on purpose. The mutations never do, so nothing else
// would notice if a rule were weakened or removed.

// Returns the rule that this edit of `before` breaks, if any. The account "historian" has that
// role.
fn broken_by(account: Str, before: State, make_edit: fn(edit State)) -> Text? {
  role = if account == "historian" { Role.historian } else { Role.member }
  var after = copy before, tx = saved_state.fake_tx(account, Moment.epoch(), role.rank())
  make_edit(edit after)
  saved_state.run_rules(before, after, edit tx)
  tx.broken_rule.map(rule => "{rule.text()}")
}

test "only the historian names someone else" {
  expect broken_by(each("ann", "historian"), State {}, db => db.names.put("ann", "Ann")) is none
  expect broken_by("bo", State {}, db => db.names.put("ann", "Ann"))
    == "only the historian names someone else"
}

test "only the historian records the tree and the items" {
  diary = Item { description: Description { title: "Diary" } }
  expect broken_by("historian", State {}, db => db.items.put(1, diary)) is none
  expect broken_by("ann", State {}, db => db.items.put(1, diary))
    == "only the historian records the tree and the items"
}

test "everyone descends from the shared ancestors" {
  (edith, stray) = (Person { name: "Edith" }, Person { name: "Stray", parents: [9] })
  expect broken_by("historian", State {}, db => db.people.put(1, edith)) is none
  expect broken_by("ann", State {}, db => db.people.put(1, edith))
    == "only the historian records the tree and the items"
  expect broken_by("historian", State {}, db => db.people.put(1, stray))
    == "everyone descends from the shared ancestors"
}

test "nobody writes to the historian in another's name" {
  expect broken_by("ann", State {}, db => db.messages.put("ann", "Hello")) is none
  expect broken_by(each("bo", "historian"), State {}, db => db.messages.put("ann", "Hello"))
    == "nobody writes to the historian in another's name"
}

test "the historian gives a place, and its holder confirms the descent" {
  var before = State {}
  before.places.put("ann", Place { person: 2 })
  expect broken_by("historian", before, db => db.places.put("bo", Place { person: 3 })) is none
  expect broken_by("ann", before, db => db.places.put("ann", Place { person: 3 }))
    == "only the historian gives out places"

  confirmed = Place { person: 2, confirmed_line: [1, 2] }
  expect broken_by("ann", before, db => db.places.put("ann", confirmed)) is none
  expect broken_by("historian", before, db => db.places.put("ann", confirmed))
    == "nobody confirms another's descent"
}
