test "while entries are open, each change is listed as what it was" {
  (before, act) = (closing_in(100h), each(Act.all))
  rule = "while entries are open, each change to the tree, the items or the places is listed"
  expect broken_by("historian", before, db => do_and_list(edit db, act)) is none
  expect broken_by("historian", before, db => _ = do_act(edit db, act)) == rule
  expect broken_by("historian", before, db => {
    _ = do_act(edit db, act)
    put_on_list(edit db, :disabled(2))
  }) == rule

  // It isn't enough that the same change was listed once before.
  var listed_before = copy before, undone = copy before
  put_on_list(edit listed_before, do_act(edit undone, act))
  expect broken_by("historian", listed_before, db => _ = do_act(edit db, act)) == rule
}

test "nobody alters or erases what's listed, backdates it, or lists it in another's name" {
  rule = "the list of changes is only added to, by a historian, in her own name and at the time"
  var before = closing_in(100h)
  put_on_list(edit before, :disabled(2))
  listed = before.changes.get(0) else panic("it has just been listed")
  expect broken_by("historian", before, db => db.changes.put(1, listed)) is none
  expect broken_by("historian", before, db => db.changes.remove(0)) == rule
  expect broken_by("historian", before, db => db.changes.put(0, Listed { ..listed, by: "Bo" }))
    == rule
  backdated = Listed { ..listed, at: Moment.epoch() - 72h }
  expect broken_by("historian", before, db => db.changes.put(1, backdated)) == rule
  anns = Listed { ..listed, account: "ann" }
  expect broken_by(each("historian", "ann"), before, db => db.changes.put(1, anns)) == rule
}

test "in the last three days, the historian only adds people and gives places" {
  (time_left, act) = (each(1ms, 72h - 1ms, 72h), each(Act.all))
  before = closing_in(time_left)
  too_late: Text? = if time_left < 72h { time_left_rule } else { none }
  expected: Text? = if act is :add_person | :give { none } else { too_late }
  expect broken_by("historian", before, db => do_and_list(edit db, act)) == expected
  expect broken_by("historian", before, db => put_on_list(edit db, :disabled(2))) == too_late
}

test "even once everyone has entered, entries don't close within three days of a weighty change" {
  (change, ago) = (each(Change.disabled(2), :place_given(2)), each(72h, 72h - 1ms, 0h - 1h))
  var before = entered(100h)
  listed = Listed {
    at: Moment.epoch() - ago,
    account: "historian",
    by: "Hester",
    change,
    labels: [],
  }

  before.changes.put(0, listed)
  before.changes.put(1, Listed { ..listed, at: Moment.epoch() - 100h })
  broken = broken_by(
    "historian",
    before,
    db => edit_draw(edit db, draw => draw.closes_at = Moment.epoch()),
  )
  if change is :place_given(_) or ago == 72h {
    expect broken is none
  } else {
    expect broken == "the closing time isn't brought within three days of a weighty change"
  }
}

test "nobody who is signed in can mark a change as mailed" {
  (mailed, rule) =
    (Mailed { at: Moment.epoch(), count: 1 }, "nobody who is signed in can mark a change as mailed")
  expect broken_by("", State {}, db => db.mailed.put("ann", mailed)) is none
  expect broken_by(each("historian", "ann"), State {}, db => db.mailed.put("ann", mailed)) == rule
}
