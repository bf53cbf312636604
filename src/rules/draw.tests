test "the sealed seed never changes" {
  (before, rule) = (closing_in(1h), "the sealed seed never changes")
  expect broken_by(
    "historian",
    before,
    db => edit_draw(edit db, draw => draw.seed = Private(seed_owner, "luckier")),
  ) == rule
  expect broken_by("historian", before, db => edit_draw(edit db, draw => draw.seal = "other"))
    == rule
  expect broken_by("historian", before, db => db.draws.remove(the_draw)) == rule
}

test "entries open with a seal that fits the seed" {
  (sealed, expected) =
    each<(Text, Text?)>((seed, none), ("luckier", "the seal fits the sealed seed"))
  opened = Draw {
    closes_at: Moment.epoch() + 72h,
    seal: seal_of(seed),
    seed: Private(seed_owner, sealed),
  }

  expect broken_by("historian", State {}, db => db.put_draw(opened)) == expected
}

test "the draw is made once, after entries close" {
  rule = "the draw is made once, after entries close"
  expect broken_by("", entered(0h), draw_for_ann) is none
  expect broken_by("historian", entered(1ms), draw_for_ann) == rule
  expect broken_by("historian", drawn(), db => edit_draw(edit db, draw => draw.made = none)) == rule
  expect broken_by("historian", drawn(), db => db.turns.remove(0)) == rule
  expect broken_by("historian", drawn(), db => db.items.remove(1))
    == "everything freezes when entries close"
}

// Returns the rule that's broken if the change which makes the draw also makes this edit.
fn broken_by_rigging(rig: fn(edit State)) -> Text? {
  broken_by("", entered(0h), db => {
    draw_for_ann(edit db)
    rig(edit db)
  })
}

test "the seed that's published is the one that was sealed" {
  made = Made { at: Moment.epoch(), seed: "luckier" }
  expect broken_by_rigging(db => edit_draw(edit db, draw => draw.made = made))
    == "the seed that's published is the one that was sealed"
}

test "no turn of the draw is altered, left out or added" {
  rule = "the record is the draw that the seed and the rankings give"
  expect broken_by_rigging(db => db.turns.put(0, Turn { line: [1, 3], outcome: :won(1) })) == rule
  expect broken_by_rigging(db => db.turns.put(0, Turn { line: [1, 2], outcome: :won(2) })) == rule
  expect broken_by_rigging(db => db.turns.remove(2)) == rule
  index = each(-1, 3)
  expect broken_by_rigging(db => db.turns.put(index, Turn { line: [1, 2], outcome: :reserve }))
    == rule
}

test "an item's first keeper is whoever won it, who has yet to accept it" {
  (rule, anns) =
    ("an item's first keeper is whoever won it", Custody { keeper: 2, since: Moment.epoch() })
  for rigged in [
    Custody { ..anns, keeper: 3 }, Custody { ..anns, keeper: none },
    Custody { ..anns, is_accepted: true }, Custody { ..anns, former_keepers: [3] },
  ] {
    expect broken_by_rigging(db => db.custody.put(1, rigged)) == rule
  }

  expect broken_by_rigging(db => db.custody.remove(1)) == rule
  expect broken_by_rigging(db => db.custody.put(2, anns)) == rule
}
