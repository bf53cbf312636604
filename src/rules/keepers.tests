test "only its keeper accepts or declines an item" {
  passed_on = Custody { keeper: 3, since: Moment.epoch(), former_keepers: [2] }
  rule = keepers_rule
  expect broken_by("ann", drawn(), db => db.custody.put(1, passed_on)) is none
  expect broken_by(each("historian", ""), drawn(), db => db.custody.put(1, passed_on)) == rule
  expect broken_by("ann", drawn(), db => db.custody.put(2, passed_on)) == rule
}

test "a keeper may accept, and the last to decline leaves the item with nobody" {
  var before = drawn()
  cys = Custody { keeper: 4, since: Moment.epoch(), former_keepers: [2, 3] }
  before.custody.put(1, cys)
  answered = each(
    Custody { ..cys, is_accepted: true },
    Custody { ..cys, keeper: none, former_keepers: [2, 3, 4] },
  )
  expect broken_by("cy", before, db => db.custody.put(1, answered)) is none
}

test "an item never returns to an earlier keeper" {
  var before = drawn()
  before.custody.put(1, Custody { keeper: 2, since: Moment.epoch(), former_keepers: [3] })
  former_keepers: List<Int> = if each(true, false) { [3, 2] } else { [2] }
  returned = Custody { keeper: 3, since: Moment.epoch(), former_keepers }
  expect broken_by("ann", before, db => db.custody.put(1, returned))
    == "an item never returns to an earlier keeper"
}

test "a keeper who declines can't choose who is next, accept for them or shorten their time" {
  to_bo = Custody { keeper: 3, since: Moment.epoch(), former_keepers: [2] }
  rigged = each(
    Custody { ..to_bo, keeper: 4 },
    Custody { ..to_bo, keeper: none },
    Custody { ..to_bo, is_accepted: true },
    Custody { ..to_bo, since: Moment.epoch() - 1ms },
  )
  expect broken_by("ann", drawn(), db => db.custody.put(1, rigged))
    == "an item passes to the next person drawn, whose 21 days start then"
}
