// ## The 21 days

// Ann has had the diary for this long, and the time limit began long ago.
fn unanswered_for(time: Duration) -> State {
  var db = drawn()
  db.custody.put(1, Custody { keeper: 2, since: Moment.epoch() - time })
  db.limit_began_at = Moment.epoch() - 1_000h
  db
}

const overdue_rule = "an item that's overdue can only lapse, and no other is said to have"

fn lapse(edit db: State) {
  db.custody.put(1, Custody { keeper: 3, since: Moment.epoch(), former_keepers: [2], lapsed: [2] })
}

test "an item lapses only after its keeper's full 21 days, and never once it's accepted" {
  caller = each("", "historian", "bo")
  expect broken_by("", unanswered_for(504h), lapse) is none
  expect broken_by(caller, unanswered_for(504h - 1ms), lapse) == keepers_rule
  expect broken_by("ann", unanswered_for(504h - 1ms), lapse) == overdue_rule

  var before = unanswered_for(900h)
  before.limit_began_at = each<Moment?>(none, Moment.epoch() - 503h)
  expect broken_by(caller, before, lapse) == keepers_rule

  before = unanswered_for(900h)
  _ = before.custody.update(1, held => held.is_accepted = true)
  expect broken_by(caller, before, lapse) == keepers_rule
}

test "a keeper answers only before their deadline" {
  time = each(504h - 1ms, 504h)
  answered = each(
    Custody { keeper: 2, since: Moment.epoch(), is_accepted: true },
    Custody { keeper: 3, since: Moment.epoch(), former_keepers: [2] },
  )
  expected: Text? = if time == 504h { overdue_rule } else { none }
  expect broken_by("ann", unanswered_for(time), db => db.custody.put(1, answered)) == expected
}

// Like `broken_by` for the historian, when Ann's account is disabled.
fn broken_while_disabled(take start: State, make_edit: fn(edit State)) -> Text? {
  var before = start
  var tx = saved_state.fake_tx("historian", Moment.epoch(), Role.historian.rank())
  id = members.add_account(edit tx, "ann@example.com", members.no_password(), database)
    .to_member().id
  before.places.remove("ann")
  before.places.put(id, Place { person: 2, confirmed_line: [1, 2] })
  before.rankings.put(id, Private<Ranking>.new(id, [1]))
  members.disable(edit tx, id, members.allowed_by_app(), database)
  var after = copy before
  make_edit(edit after)
  saved_state.run_rules(before, after, edit tx)
  tx.broken_rule.map(rule => "{rule.text()}")
}

test "nothing lapses while its keeper's account is disabled" {
  expect broken_while_disabled(unanswered_for(504h), lapse)
    == "nothing lapses while its keeper's account is disabled"
}

test "after their account is enabled, a keeper has the full 21 days again" {
  var before = unanswered_for(900h)
  before.enabled_at.put(2, Moment.epoch() - 504h)
  expect broken_by("", before, lapse) is none
  before.enabled_at.put(2, Moment.epoch() - 504h + 1ms)
  expect broken_by("", before, lapse) == keepers_rule
}

test "only the historian starts someone's 21 days afresh, and she can't backdate or undo that" {
  (now, rule) =
    (Moment.epoch(), "only the historian starts someone's 21 days afresh, and they start then")
  var before = drawn()
  before.enabled_at.put(2, now - 1h)
  expect broken_by("historian", before, db => db.enabled_at.put(2, now)) is none
  expect broken_by("ann", before, db => db.enabled_at.put(2, now)) == rule
  expect broken_by("historian", before, db => db.enabled_at.put(2, now - 2h)) == rule
  expect broken_by("historian", before, db => db.enabled_at.remove(2)) == rule
}

test "an alarm isn't removed before its deadline" {
  (now, soon) = (Moment.epoch(), Moment.epoch() + 1ms)
  var before = drawn()
  for deadline in [now, soon] { before.alarms.put(deadline, Alarm {}) }
  expect broken_by("", before, db => db.alarms.remove(now)) is none
  expect broken_by("", before, db => db.alarms.remove(soon))
    == "an alarm isn't removed before its deadline"
}

test "the time limit begins once, and isn't backdated" {
  (now, rule) = (Moment.epoch(), "the time limit begins once, and isn't backdated")
  expect broken_by("", drawn(), db => db.limit_began_at = now) is none
  expect broken_by("", drawn(), db => db.limit_began_at = now - 1ms) == rule
  moved = each<Moment?>(now, none)
  expect broken_by("", unanswered_for(1h), db => db.limit_began_at = moved) == rule
}

// ## The historian's date

fn extend(edit db: State, time_left: Duration) {
  _ = db.custody.update(1, held => held.extended_to = Moment.epoch() + time_left)
}

// Ann's 21 days are long over, and the historian's date is this far away.
fn extended_by(time_left: Duration) -> State {
  var db = unanswered_for(900h)
  extend(edit db, time_left)
  db
}

test "an item lapses at the historian's date, and can be answered until then" {
  expect broken_by("", extended_by(0ms), lapse) is none
  expect broken_by(each("", "historian"), extended_by(1ms), lapse) == keepers_rule

  expect broken_by("ann", extended_by(1ms), give_up) is none
  expect broken_by("ann", extended_by(0ms), give_up) == overdue_rule

  var enabled = extended_by(0ms)
  enabled.enabled_at.put(2, Moment.epoch() - 503h)
  expect broken_by("", enabled, lapse) == keepers_rule
}

test "only the historian sets a deadline, and it doesn't pass on with the item" {
  rule = "only the historian sets a deadline, and it doesn't pass on with the item"
  expect broken_by("historian", extended_by(1h), db => extend(edit db, 2h)) is none
  expect broken_by(each("ann", "bo", ""), extended_by(1h), db => extend(edit db, 2h)) == rule
  expect broken_by("ann", extended_by(1h), db => {
    give_up(edit db)
    extend(edit db, 1h)
  }) == rule
}

test "in setting a deadline, the historian doesn't answer for the keeper" {
  expect broken_by("historian", extended_by(1h), db => {
    extend(edit db, 2h)
    _ = db.custody.update(1, held => held.is_accepted = true)
  }) == keepers_rule
}

test "a deadline is set within its limits, and never cuts the 21 days short" {
  rule = "a deadline is set within 90 days, for an enabled keeper with time left, who keeps their 21 days"
  for (before, time_left, is_allowed) in [
    (unanswered_for(4h), 500h, true),
    (unanswered_for(4h), 500h - 1ms, false),
    (unanswered_for(4h), 2_160h, true),
    (unanswered_for(4h), 2_160h + 1ms, false),
    (unanswered_for(504h), 1h, false),
    (extended_by(1ms), 2ms, true),
    (extended_by(1h), 0ms, false),
    (extended_by(0ms), 1h, false),
    (accepted(), 900h, false),
  ] {
    expected: Text? = if is_allowed { none } else { rule }
    expect broken_by("historian", before, db => extend(edit db, time_left)) == expected
  }

  expect broken_while_disabled(extended_by(1h), db => extend(edit db, 2h)) == rule
  expect broken_by("historian", extended_by(1h), db => {
    _ = db.custody.update(1, held => held.extended_to = none)
  }) == rule
}

test "a deadline is brought forward only with seven days' notice, and put back with none" {
  rule = "a keeper's deadline is never brought forward to less than seven days away"
  for (old_time_left, time_left, is_allowed) in [
    (900h, 168h, true),
    (900h, 168h - 1ms, false),
    (1h, 1ms, false),
    (96h, 96h - 1ms, false),
    (96h, 96h + 1ms, true),
  ] {
    expected: Text? = if is_allowed { none } else { rule }
    expect broken_by("historian", extended_by(old_time_left), db => extend(edit db, time_left))
      == expected
  }
}
