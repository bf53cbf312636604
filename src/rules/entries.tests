test "a ranking is changed only by its owner, and only until entries close" {
  anns = Private<Ranking>.new("ann", [1])
  expect broken_by("ann", closing_in(1h), db => db.rankings.put("ann", anns)) is none
  expect broken_by("historian", closing_in(1h), db => db.rankings.put("ann", anns))
    == "nobody confirms a descent or ranks for someone else"
  expect broken_by("ann", closing_in(0h), db => db.rankings.put("ann", anns))
    == "everything freezes when entries close"
}

test "while Ann has her place, nobody else can take her out of the draw" {
  (other, unconfirmed) = (each("bo", "historian", ""), Place { person: 2 })
  expect broken_by(other, entered(1h), db => db.places.put("ann", unconfirmed))
    == "nobody confirms a descent or ranks for someone else"
  expect broken_by("historian", entered(1h), db => db.people.remove(2))
    == "nobody leaves the tree while an account has their place"
  expect broken_by("historian", entered(100h), db => do_and_list(edit db, :take_back)) is none
}

test "everything freezes at the very moment that entries close" {
  time_left = each(1ms, 0ms)
  before = closing_in(time_left)
  expected: Text? = if time_left == 0ms { "everything freezes when entries close" } else { none }
  expect broken_by("historian", before, db => do_and_list(edit db, :add_person)) == expected
  for act in [Act.rename, :remove_item, :take_back] {
    expect broken_by("historian", before, db => do_and_list(edit db, act))
      == (expected else time_left_rule)
  }

  expect broken_by("historian", before, db => edit_draw(edit db, draw => draw.closes_at += 1h))
    == expected
}

test "entries close sooner only with three days' notice, or once everyone has entered" {
  var before = entered(100h)
  (notice, has_cy_entered) = (each(0h, 72h - 1ms, 72h, 200h), each(true, false))
  if not has_cy_entered { before.rankings.remove("cy") }
  closes_at = Moment.epoch() + notice
  broken =
    broken_by("historian", before, db => edit_draw(edit db, draw => draw.closes_at = closes_at))
  if has_cy_entered or notice >= 72h {
    expect broken is none
  } else {
    expect broken == "entries close sooner only with notice, or once everyone has entered"
  }
}

test "entries open with three days to run" {
  time_left = each(5s, 72h - 1ms, 72h)
  opened = closing_in(time_left).draw() else panic("entries are open")
  expected: Text? = if time_left == 72h { none } else { "entries open with three days to run" }
  expect broken_by("historian", State {}, db => db.put_draw(opened)) == expected
}
