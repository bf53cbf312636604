// These tests break each rule in `State.rules` on purpose. The mutations never do, so nothing else
// would notice if a rule were weakened or removed.
import server/attachments

// Returns the rule that this edit of `before` breaks, if any. The account "historian" has that
// role.
fn broken_by(account: Str, before: State, make_edit: fn(edit State)) -> Text? {
  role = if account == "historian" { Role.historian } else { Role.member }
  var after = copy before, tx = saved_state.fake_tx(account, Moment.epoch(), role.rank())
  make_edit(edit after)
  saved_state.run_rules(before, after, edit tx)
  tx.broken_rule.map(rule => "{rule.text()}")
}

test "only the historian names someone else" {
  expect broken_by(each("ann", "historian"), State {}, db => db.names.put("ann", "Ann")) is none
  expect broken_by("bo", State {}, db => db.names.put("ann", "Ann"))
    == "only the historian names someone else"
}

fn add_diary(edit db: State, number: Int, last_item: Int) {
  db.items.put(number, Item { description: Description { title: "Diary" } })
  db.last_item = last_item
}

test "only the historian records the tree and the items" {
  expect broken_by("historian", State {}, db => add_diary(edit db, 1, 1)) is none
  expect broken_by("ann", State {}, db => add_diary(edit db, 1, 1))
    == "only the historian records the tree, the items and the closing time"
}

test "an item's number is never used again" {
  (before, rule) = (State { last_item: 2 }, "an item's number is never used again")
  expect broken_by("historian", before, db => add_diary(edit db, 3, 3)) is none
  expect broken_by("historian", before, db => add_diary(edit db, 2, 3)) == rule
  expect broken_by("historian", before, db => add_diary(edit db, 3, 2)) == rule
  expect broken_by("historian", before, db => db.last_item = 1) == rule
}

test "everyone descends from the shared ancestors" {
  (edith, stray) = (Person { name: "Edith" }, Person { name: "Stray", parents: [9] })
  expect broken_by("historian", State {}, db => db.people.put(1, edith)) is none
  expect broken_by("ann", State {}, db => db.people.put(1, edith))
    == "only the historian records the tree, the items and the closing time"
  expect broken_by("historian", State {}, db => db.people.put(1, stray))
    == "everyone descends from the shared ancestors"
}

test "nobody writes to the historian in another's name" {
  expect broken_by("ann", State {}, db => db.messages.put("ann", "Hello")) is none
  expect broken_by(each("bo", "historian"), State {}, db => db.messages.put("ann", "Hello"))
    == "nobody writes in another's name"
}

test "only the historian erases someone's message to her" {
  var before = State {}
  before.messages.put("ann", "Hello")
  expect broken_by("historian", before, db => db.messages.remove("ann")) is none
  expect broken_by(each("bo", ""), before, db => db.messages.remove("ann"))
    == "only the historian erases a message"
}

test "the historian gives a place, and its holder confirms the descent" {
  var before = State {}
  before.places.put("ann", Place { person: 2 })
  expect broken_by("historian", before, db => db.places.put("bo", Place { person: 3 })) is none
  expect broken_by("ann", before, db => db.places.put("ann", Place { person: 3 }))
    == "only the historian gives out places"

  confirmed = Place { person: 2, confirmed_line: [1, 2] }
  expect broken_by("ann", before, db => db.places.put("ann", confirmed)) is none
  expect broken_by("historian", before, db => db.places.put("ann", confirmed))
    == "nobody confirms a descent or ranks for someone else"
}

// This draws person 2 before person 3, and 3 before 4, as check_draw.py's tickets do.
const seed = "seed 2"

// Ann has confirmed her descent, and entries close this long after the time of each change.
fn closing_in(time_left: Duration) -> State {
  var db = State {}
  db.people.put(1, Person { name: "Edith" })
  db.people.put(2, Person { name: "Ann", parents: [1] })
  db.people.put(9, Person { name: "Ivy", parents: [1] })
  db.items.put(1, Item { description: Description { title: "Diary" } })
  db.places.put("ann", Place { person: 2, confirmed_line: [1, 2] })
  db.put_draw(Draw {
    closes_at: Moment.epoch() + time_left,
    seal: seal_of(seed),
    seed: Private(seed_owner, seed),
  })

  db
}

fn edit_draw(edit db: State, change: fn(edit Draw)) { _ = db.draws.update(the_draw, change) }

fn put_on_list(edit db: State, change: Change) {
  listed = Listed { at: Moment.epoch(), account: "historian", by: "Hester", change, labels: [] }
  db.changes.put(db.changes.size(), listed)
}

fn picture(contents: Str) -> SavedFile {
  SavedFile { file: attachments.fake_file(contents), name: "a.gif", media_type: "image/gif" }
}

test "a small copy changes only when its photograph does" {
  (description, photo) = (Description { title: "Diary" }, picture("Diary"))
  var before = State { last_item: 1 }
  before.items.put(1, Item { description, photo, small_copy: picture("diary") })
  small_copy = each<SavedFile?>(picture("bills"), none)
  replaced = Item { description, photo: picture("Bills"), small_copy }
  expect broken_by("historian", before, db => db.items.put(1, replaced)) is none
  expect broken_by("historian", before, db => db.items.put(1, Item { ..replaced, photo }))
    == "a small copy changes only when its photograph does"
}

type Act =
  | add_person
  | rename
  | remove_person
  | add_item
  | retitle
  | remove_item
  | photograph
  | give
  | take_back

// Makes an edit to a State from `closing_in`, and returns what has to be listed for it.
fn do_act(edit db: State, act: Act) -> Change {
  (diary, bible) = (Description { title: "Diary" }, Description { title: "Bible" })
  (edie, hal) = (Person { name: "Edie" }, Person { name: "Hal", parents: [1] })
  match act {
    :add_person => {
      db.people.put(8, hal)
      :person(8, none, hal)
    }
    :rename => {
      db.people.put(1, edie)
      :person(1, Person { name: "Edith" }, edie)
    }
    :remove_person => {
      db.people.remove(9)
      :person(9, Person { name: "Ivy", parents: [1] }, none)
    }
    :add_item => {
      add_diary(edit db, 2, 2)
      :item(2, none, diary)
    }
    :retitle => {
      db.items.put(1, Item { description: bible })
      :item(1, diary, bible)
    }
    :remove_item => {
      db.items.remove(1)
      :item(1, diary, none)
    }
    :photograph => {
      db.items.put(1, Item { description: diary, photo: picture("GIF"), photo_version: 1 })
      :photograph(1, "Diary", 1)
    }
    :give => {
      db.places.put("ivy", Place { person: 9 })
      :place_given(9)
    }
    :take_back => {
      db.places.remove("ann")
      :place_taken_back(2)
    }
  }
}

fn do_and_list(edit db: State, act: Act) {
  change = do_act(edit db, act)
  put_on_list(edit db, change)
}

test "while entries are open, each change is listed as what it was" {
  (before, act) = (closing_in(100h), each(Act.all))
  rule = "while entries are open, each change to the tree, the items or the places is listed"
  expect broken_by("historian", before, db => do_and_list(edit db, act)) is none
  expect broken_by("historian", before, db => _ = do_act(edit db, act)) == rule
  expect broken_by("historian", before, db => {
    _ = do_act(edit db, act)
    put_on_list(edit db, :disabled(2))
  }) == rule

  // It isn't enough that the same change was listed once before.
  var listed_before = copy before, undone = copy before
  put_on_list(edit listed_before, do_act(edit undone, act))
  expect broken_by("historian", listed_before, db => _ = do_act(edit db, act)) == rule
}

test "nobody alters or erases what's listed, backdates it, or lists it in another's name" {
  rule = "the list of changes is only added to, by a historian, in her own name and at the time"
  var before = closing_in(100h)
  put_on_list(edit before, :disabled(2))
  listed = before.changes.get(0) else panic("it has just been listed")
  expect broken_by("historian", before, db => db.changes.put(1, listed)) is none
  expect broken_by("historian", before, db => db.changes.remove(0)) == rule
  expect broken_by("historian", before, db => db.changes.put(0, Listed { ..listed, by: "Bo" }))
    == rule
  backdated = Listed { ..listed, at: Moment.epoch() - 72h }
  expect broken_by("historian", before, db => db.changes.put(1, backdated)) == rule
  anns = Listed { ..listed, account: "ann" }
  expect broken_by(each("historian", "ann"), before, db => db.changes.put(1, anns)) == rule
}

test "nobody who is signed in can mark a change as mailed" {
  (mailed, rule) =
    (Mailed { at: Moment.epoch(), count: 1 }, "nobody who is signed in can mark a change as mailed")
  expect broken_by("", State {}, db => db.mailed.put("ann", mailed)) is none
  expect broken_by(each("historian", "ann"), State {}, db => db.mailed.put("ann", mailed)) == rule
}

const time_left_rule = "a weighty change leaves three days before entries close"

test "in the last three days, the historian only adds people and gives places" {
  (time_left, act) = (each(1ms, 72h - 1ms, 72h), each(Act.all))
  before = closing_in(time_left)
  too_late: Text? = if time_left < 72h { time_left_rule } else { none }
  expected: Text? = if act is :add_person | :give { none } else { too_late }
  expect broken_by("historian", before, db => do_and_list(edit db, act)) == expected
  expect broken_by("historian", before, db => put_on_list(edit db, :disabled(2))) == too_late
}

test "even once everyone has entered, entries don't close within three days of a weighty change" {
  (change, ago) = (each(Change.disabled(2), :place_given(2)), each(72h, 72h - 1ms, 0h - 1h))
  var before = entered(100h)
  listed = Listed {
    at: Moment.epoch() - ago,
    account: "historian",
    by: "Hester",
    change,
    labels: [],
  }

  before.changes.put(0, listed)
  before.changes.put(1, Listed { ..listed, at: Moment.epoch() - 100h })
  broken = broken_by(
    "historian",
    before,
    db => edit_draw(edit db, draw => draw.closes_at = Moment.epoch()),
  )
  if change is :place_given(_) or ago == 72h {
    expect broken is none
  } else {
    expect broken == "the closing time isn't brought within three days of a weighty change"
  }
}

test "everything freezes at the very moment that entries close" {
  time_left = each(1ms, 0ms)
  before = closing_in(time_left)
  expected: Text? = if time_left == 0ms { "everything freezes when entries close" } else { none }
  expect broken_by("historian", before, db => do_and_list(edit db, :add_person)) == expected
  for act in [Act.rename, :remove_item, :take_back] {
    expect broken_by("historian", before, db => do_and_list(edit db, act))
      == (expected else time_left_rule)
  }

  expect broken_by("historian", before, db => edit_draw(edit db, draw => draw.closes_at += 1h))
    == expected
}

test "only the historian sets the closing time" {
  expect broken_by("ann", closing_in(1h), db => edit_draw(edit db, draw => draw.closes_at += 1h))
    == "only the historian records the tree, the items and the closing time"
}

test "the sealed seed never changes" {
  (before, rule) = (closing_in(1h), "the sealed seed never changes")
  expect broken_by(
    "historian",
    before,
    db => edit_draw(edit db, draw => draw.seed = Private(seed_owner, "luckier")),
  ) == rule
  expect broken_by("historian", before, db => edit_draw(edit db, draw => draw.seal = "other"))
    == rule
  expect broken_by("historian", before, db => db.draws.remove(the_draw)) == rule
}

test "entries open with a seal that fits the seed" {
  (sealed, expected) =
    each<(Text, Text?)>((seed, none), ("luckier", "the seal fits the sealed seed"))
  opened = Draw {
    closes_at: Moment.epoch() + 72h,
    seal: seal_of(seed),
    seed: Private(seed_owner, sealed),
  }

  expect broken_by("historian", State {}, db => db.put_draw(opened)) == expected
}

test "entries open with three days to run" {
  time_left = each(5s, 72h - 1ms, 72h)
  opened = closing_in(time_left).draw() else panic("entries are open")
  expected: Text? = if time_left == 72h { none } else { "entries open with three days to run" }
  expect broken_by("historian", State {}, db => db.put_draw(opened)) == expected
}

test "a ranking is changed only by its owner, and only until entries close" {
  anns = Private<Ranking>.new("ann", [1])
  expect broken_by("ann", closing_in(1h), db => db.rankings.put("ann", anns)) is none
  expect broken_by("historian", closing_in(1h), db => db.rankings.put("ann", anns))
    == "nobody confirms a descent or ranks for someone else"
  expect broken_by("ann", closing_in(0h), db => db.rankings.put("ann", anns))
    == "everything freezes when entries close"
}

// Ann, Bo and Cy are persons 2, 3 and 4. They all want the diary, and nobody wants the watch.
fn entered(time_left: Duration) -> State {
  var db = closing_in(time_left)
  db.items.put(2, Item { description: Description { title: "Watch" } })
  for (account, person) in [("ann", 2), ("bo", 3), ("cy", 4)] {
    db.people.put(person, Person { name: account, parents: [1] })
    db.places.put(account, Place { person, confirmed_line: [1, person] })
    db.rankings.put(account, Private<Ranking>.new(account, [1]))
  }

  db
}

test "while Ann has her place, nobody else can take her out of the draw" {
  (other, unconfirmed) = (each("bo", "historian", ""), Place { person: 2 })
  expect broken_by(other, entered(1h), db => db.places.put("ann", unconfirmed))
    == "nobody confirms a descent or ranks for someone else"
  expect broken_by("historian", entered(1h), db => db.people.remove(2))
    == "nobody leaves the tree while an account has their place"
  expect broken_by("historian", entered(100h), db => do_and_list(edit db, :take_back)) is none
}

test "entries close sooner only with three days' notice, or once everyone has entered" {
  var before = entered(100h)
  (notice, has_cy_entered) = (each(0h, 72h - 1ms, 72h, 200h), each(true, false))
  if not has_cy_entered { before.rankings.remove("cy") }
  closes_at = Moment.epoch() + notice
  broken =
    broken_by("historian", before, db => edit_draw(edit db, draw => draw.closes_at = closes_at))
  if has_cy_entered or notice >= 72h {
    expect broken is none
  } else {
    expect broken == "entries close sooner only with notice, or once everyone has entered"
  }
}

fn draw_for_ann(edit db: State) {
  edit_draw(edit db, draw => draw.made = Made { at: Moment.epoch(), seed })
  db.turns.put(0, Turn { line: [1, 2], outcome: :won(1) })
  db.turns.put(1, Turn { line: [1, 3], outcome: :reserve })
  db.turns.put(2, Turn { line: [1, 4], outcome: :reserve })
  db.custody.put(1, Custody { keeper: 2, since: Moment.epoch() })
}

// The closing time is still ahead, as it would be if the clock had been set back.
fn drawn() -> State {
  var db = entered(1h)
  draw_for_ann(edit db)
  db
}

test "the draw is made once, after entries close" {
  rule = "the draw is made once, after entries close"
  expect broken_by("", entered(0h), draw_for_ann) is none
  expect broken_by("historian", entered(1ms), draw_for_ann) == rule
  expect broken_by("historian", drawn(), db => edit_draw(edit db, draw => draw.made = none)) == rule
  expect broken_by("historian", drawn(), db => db.turns.remove(0)) == rule
  expect broken_by("historian", drawn(), db => db.items.remove(1))
    == "everything freezes when entries close"
}

// Returns the rule that's broken if the change which makes the draw also makes this edit.
fn broken_by_rigging(rig: fn(edit State)) -> Text? {
  broken_by("", entered(0h), db => {
    draw_for_ann(edit db)
    rig(edit db)
  })
}

test "the seed that's published is the one that was sealed" {
  made = Made { at: Moment.epoch(), seed: "luckier" }
  expect broken_by_rigging(db => edit_draw(edit db, draw => draw.made = made))
    == "the seed that's published is the one that was sealed"
}

test "no turn of the draw is altered, left out or added" {
  rule = "the record is the draw that the seed and the rankings give"
  expect broken_by_rigging(db => db.turns.put(0, Turn { line: [1, 3], outcome: :won(1) })) == rule
  expect broken_by_rigging(db => db.turns.put(0, Turn { line: [1, 2], outcome: :won(2) })) == rule
  expect broken_by_rigging(db => db.turns.remove(2)) == rule
  index = each(-1, 3)
  expect broken_by_rigging(db => db.turns.put(index, Turn { line: [1, 2], outcome: :reserve }))
    == rule
}

test "an item's first keeper is whoever won it, who has yet to accept it" {
  (rule, anns) =
    ("an item's first keeper is whoever won it", Custody { keeper: 2, since: Moment.epoch() })
  for rigged in [
    Custody { ..anns, keeper: 3 }, Custody { ..anns, keeper: none },
    Custody { ..anns, is_accepted: true }, Custody { ..anns, former_keepers: [3] },
  ] {
    expect broken_by_rigging(db => db.custody.put(1, rigged)) == rule
  }

  expect broken_by_rigging(db => db.custody.remove(1)) == rule
  expect broken_by_rigging(db => db.custody.put(2, anns)) == rule
}

test "only its keeper accepts or declines an item" {
  passed_on = Custody { keeper: 3, since: Moment.epoch(), former_keepers: [2] }
  rule = keepers_rule
  expect broken_by("ann", drawn(), db => db.custody.put(1, passed_on)) is none
  expect broken_by(each("historian", ""), drawn(), db => db.custody.put(1, passed_on)) == rule
  expect broken_by("ann", drawn(), db => db.custody.put(2, passed_on)) == rule
}

// Ann has had the diary for this long, and the time limit began long ago.
fn unanswered_for(time: Duration) -> State {
  var db = drawn()
  db.custody.put(1, Custody { keeper: 2, since: Moment.epoch() - time })
  db.limit_began_at = Moment.epoch() - 1_000h
  db
}

const overdue_rule = "an item that's overdue can only lapse, and no other is said to have"
const keepers_rule = "only its keeper accepts or declines an item, until their time is up"

fn lapse(edit db: State) {
  db.custody.put(1, Custody { keeper: 3, since: Moment.epoch(), former_keepers: [2], lapsed: [2] })
}

test "an item lapses only after its keeper's full 21 days, and never once it's accepted" {
  caller = each("", "historian", "bo")
  expect broken_by("", unanswered_for(504h), lapse) is none
  expect broken_by(caller, unanswered_for(504h - 1ms), lapse) == keepers_rule
  expect broken_by("ann", unanswered_for(504h - 1ms), lapse) == overdue_rule

  var before = unanswered_for(900h)
  before.limit_began_at = each<Moment?>(none, Moment.epoch() - 503h)
  expect broken_by(caller, before, lapse) == keepers_rule

  before = unanswered_for(900h)
  _ = before.custody.update(1, held => held.is_accepted = true)
  expect broken_by(caller, before, lapse) == keepers_rule
}

// Like `broken_by` for the historian, when Ann's account is disabled.
fn broken_while_disabled(take start: State, make_edit: fn(edit State)) -> Text? {
  var before = start
  var tx = saved_state.fake_tx("historian", Moment.epoch(), Role.historian.rank())
  id = members.add_account(edit tx, "ann@example.com", members.no_password(), database)
    .to_member().id
  before.places.remove("ann")
  before.places.put(id, Place { person: 2, confirmed_line: [1, 2] })
  before.rankings.put(id, Private<Ranking>.new(id, [1]))
  members.disable(edit tx, id, members.allowed_by_app(), database)
  var after = copy before
  make_edit(edit after)
  saved_state.run_rules(before, after, edit tx)
  tx.broken_rule.map(rule => "{rule.text()}")
}

test "nothing lapses while its keeper's account is disabled" {
  expect broken_while_disabled(unanswered_for(504h), lapse)
    == "nothing lapses while its keeper's account is disabled"
}

test "after their account is enabled, a keeper has the full 21 days again" {
  var before = unanswered_for(900h)
  before.enabled_at.put(2, Moment.epoch() - 504h)
  expect broken_by("", before, lapse) is none
  before.enabled_at.put(2, Moment.epoch() - 504h + 1ms)
  expect broken_by("", before, lapse) == keepers_rule
}

test "only the historian starts someone's 21 days afresh, and she can't backdate or undo that" {
  (now, rule) =
    (Moment.epoch(), "only the historian starts someone's 21 days afresh, and they start then")
  var before = drawn()
  before.enabled_at.put(2, now - 1h)
  expect broken_by("historian", before, db => db.enabled_at.put(2, now)) is none
  expect broken_by("ann", before, db => db.enabled_at.put(2, now)) == rule
  expect broken_by("historian", before, db => db.enabled_at.put(2, now - 2h)) == rule
  expect broken_by("historian", before, db => db.enabled_at.remove(2)) == rule
}

test "a keeper answers only before their deadline" {
  time = each(504h - 1ms, 504h)
  answered = each(
    Custody { keeper: 2, since: Moment.epoch(), is_accepted: true },
    Custody { keeper: 3, since: Moment.epoch(), former_keepers: [2] },
  )
  expected: Text? = if time == 504h { overdue_rule } else { none }
  expect broken_by("ann", unanswered_for(time), db => db.custody.put(1, answered)) == expected
}

fn extend(edit db: State, time_left: Duration) {
  _ = db.custody.update(1, held => held.extended_to = Moment.epoch() + time_left)
}

// Ann's 21 days are long over, and the historian's date is this far away.
fn extended_by(time_left: Duration) -> State {
  var db = unanswered_for(900h)
  extend(edit db, time_left)
  db
}

test "an item lapses at the historian's date, and can be answered until then" {
  expect broken_by("", extended_by(0ms), lapse) is none
  expect broken_by(each("", "historian"), extended_by(1ms), lapse) == keepers_rule

  expect broken_by("ann", extended_by(1ms), give_up) is none
  expect broken_by("ann", extended_by(0ms), give_up) == overdue_rule

  var enabled = extended_by(0ms)
  enabled.enabled_at.put(2, Moment.epoch() - 503h)
  expect broken_by("", enabled, lapse) == keepers_rule
}

test "only the historian sets a deadline, and it doesn't pass on with the item" {
  rule = "only the historian sets a deadline, and it doesn't pass on with the item"
  expect broken_by("historian", extended_by(1h), db => extend(edit db, 2h)) is none
  expect broken_by(each("ann", "bo", ""), extended_by(1h), db => extend(edit db, 2h)) == rule
  expect broken_by("ann", extended_by(1h), db => {
    give_up(edit db)
    extend(edit db, 1h)
  }) == rule
}

test "in setting a deadline, the historian doesn't answer for the keeper" {
  expect broken_by("historian", extended_by(1h), db => {
    extend(edit db, 2h)
    _ = db.custody.update(1, held => held.is_accepted = true)
  }) == keepers_rule
}

test "a deadline is set within its limits, and never cuts the 21 days short" {
  rule = "a deadline is set within 90 days, for an enabled keeper with time left, who keeps their 21 days"
  for (before, time_left, is_allowed) in [
    (unanswered_for(4h), 500h, true),
    (unanswered_for(4h), 500h - 1ms, false),
    (unanswered_for(4h), 2_160h, true),
    (unanswered_for(4h), 2_160h + 1ms, false),
    (unanswered_for(504h), 1h, false),
    (extended_by(1ms), 2ms, true),
    (extended_by(1h), 0ms, false),
    (extended_by(0ms), 1h, false),
    (accepted(), 900h, false),
  ] {
    expected: Text? = if is_allowed { none } else { rule }
    expect broken_by("historian", before, db => extend(edit db, time_left)) == expected
  }

  expect broken_while_disabled(extended_by(1h), db => extend(edit db, 2h)) == rule
  expect broken_by("historian", extended_by(1h), db => {
    _ = db.custody.update(1, held => held.extended_to = none)
  }) == rule
}

test "a deadline is brought forward only with seven days' notice, and put back with none" {
  rule = "a keeper's deadline is never brought forward to less than seven days away"
  for (old_time_left, time_left, is_allowed) in [
    (900h, 168h, true),
    (900h, 168h - 1ms, false),
    (1h, 1ms, false),
    (96h, 96h - 1ms, false),
    (96h, 96h + 1ms, true),
  ] {
    expected: Text? = if is_allowed { none } else { rule }
    expect broken_by("historian", extended_by(old_time_left), db => extend(edit db, time_left))
      == expected
  }
}

test "an alarm isn't removed before its deadline" {
  (now, soon) = (Moment.epoch(), Moment.epoch() + 1ms)
  var before = drawn()
  for deadline in [now, soon] { before.alarms.put(deadline, Alarm {}) }
  expect broken_by("", before, db => db.alarms.remove(now)) is none
  expect broken_by("", before, db => db.alarms.remove(soon))
    == "an alarm isn't removed before its deadline"
}

test "the time limit begins once, and isn't backdated" {
  (now, rule) = (Moment.epoch(), "the time limit begins once, and isn't backdated")
  expect broken_by("", drawn(), db => db.limit_began_at = now) is none
  expect broken_by("", drawn(), db => db.limit_began_at = now - 1ms) == rule
  moved = each<Moment?>(now, none)
  expect broken_by("", unanswered_for(1h), db => db.limit_began_at = moved) == rule
}

test "an item never returns to an earlier keeper" {
  var before = drawn()
  before.custody.put(1, Custody { keeper: 2, since: Moment.epoch(), former_keepers: [3] })
  former_keepers: List<Int> = if each(true, false) { [3, 2] } else { [2] }
  returned = Custody { keeper: 3, since: Moment.epoch(), former_keepers }
  expect broken_by("ann", before, db => db.custody.put(1, returned))
    == "an item never returns to an earlier keeper"
}

test "a keeper who declines can't choose who is next, accept for them or shorten their time" {
  to_bo = Custody { keeper: 3, since: Moment.epoch(), former_keepers: [2] }
  rigged = each(
    Custody { ..to_bo, keeper: 4 },
    Custody { ..to_bo, keeper: none },
    Custody { ..to_bo, is_accepted: true },
    Custody { ..to_bo, since: Moment.epoch() - 1ms },
  )
  expect broken_by("ann", drawn(), db => db.custody.put(1, rigged))
    == "an item passes to the next person drawn, whose 21 days start then"
}

test "a keeper may accept, and the last to decline leaves the item with nobody" {
  var before = drawn()
  cys = Custody { keeper: 4, since: Moment.epoch(), former_keepers: [2, 3] }
  before.custody.put(1, cys)
  answered = each(
    Custody { ..cys, is_accepted: true },
    Custody { ..cys, keeper: none, former_keepers: [2, 3, 4] },
  )
  expect broken_by("cy", before, db => db.custody.put(1, answered)) is none
}

// Ann has accepted the diary, which is still with the historian.
fn accepted() -> State {
  var db = drawn()
  db.custody.put(1, Custody { keeper: 2, since: Moment.epoch(), is_accepted: true })
  db
}

fn arrive(edit db: State, holder: Party) {
  db.arrivals.put(1, Arrival { holder, at: Moment.epoch() })
}

const holders_rule = "an original changes hands only when its recipient confirms it"

test "only a keeper who has accepted confirms an arrival, for themselves, and that's final" {
  expect broken_by("ann", accepted(), db => arrive(edit db, :relative(2))) is none
  expect broken_by("ann", drawn(), db => arrive(edit db, :relative(2))) == holders_rule
  (other, holder) = (each("bo", "historian", ""), each(Party.relative(2), :relative(3), :historian))
  expect broken_by(other, accepted(), db => arrive(edit db, holder)) == holders_rule

  var before = accepted()
  before.arrivals.put(1, Arrival { holder: :relative(2), at: Moment.epoch() - 1h })
  expect broken_by("ann", before, db => arrive(edit db, holder)) == holders_rule
  expect broken_by("ann", before, db => db.arrivals.remove(1)) == holders_rule
}

test "only a historian confirms that an original with no keeper is back" {
  var before = drawn()
  before.custody.put(1, Custody { keeper: none, since: Moment.epoch(), former_keepers: [2, 3, 4] })
  arrive(edit before, :relative(2))
  expect broken_by("historian", before, db => arrive(edit db, :historian)) is none
  expect broken_by("ann", before, db => arrive(edit db, :historian)) == holders_rule
}

fn mark_as(edit db: State, mark: Mark) { db.deliveries.put(1, Delivery { mark }) }

fn marked(mark: Mark) -> State {
  var db = accepted()
  mark_as(edit db, mark)
  db
}

fn give_up(edit db: State) {
  db.custody.put(1, Custody { keeper: 3, since: Moment.epoch(), former_keepers: [2] })
}

test "only whoever has an original marks it as sent, and the first mark is remembered" {
  rule = "only whoever has an original marks it as sent, and the first mark is remembered"
  expect broken_by("historian", accepted(), db => mark_as(edit db, :sent)) is none
  expect broken_by(each("ann", "bo", ""), accepted(), db => mark_as(edit db, :sent)) == rule
  expect broken_by("historian", marked(:sent), db => mark_as(edit db, :taken_back)) is none
  expect broken_by("ann", marked(:sent), db => mark_as(edit db, :taken_back)) == rule
  expect broken_by("historian", marked(:sent), db => mark_as(edit db, :unmarked)) == rule

  var before = accepted()
  arrive(edit before, :relative(3))
  expect broken_by("bo", before, db => mark_as(edit db, :sent)) is none
  expect broken_by("historian", before, db => mark_as(edit db, :sent)) == rule
}

test "a delivery needs a recipient, and is erased just when the item arrives or passes on" {
  rule = "a delivery lasts from when there's a recipient until the item arrives or passes on"
  before = marked(:taken_back)
  expect broken_by("historian", drawn(), db => mark_as(edit db, :sent)) == rule
  expect broken_by("historian", before, db => db.deliveries.remove(1)) == rule
  (has_arrived, is_erased) = (each(true, false), each(true, false))
  expected: Text? = if is_erased { none } else { rule }
  expect broken_by("ann", before, db => {
    if has_arrived { arrive(edit db, :relative(2)) } else { give_up(edit db) }
    if is_erased { db.deliveries.remove(1) }
  }) == expected
}

test "only the recipient and the sender write a handover's notes, each their own" {
  (caller, note) =
    (each("ann", "bo", "historian", ""), Private<DeliveryNote>.new("ann", "12 Mill Lane"))
  (author, delivery) = each(
    ("ann", Delivery { recipients_note: note }),
    ("historian", Delivery { senders_note: note }),
  )
  rule = "only the recipient and the sender write a handover's notes, each their own"
  expected: Text? = if caller == author { none } else { rule }
  expect broken_by(caller, accepted(), db => db.deliveries.put(1, delivery)) == expected
}

test "an item isn't given up while it's marked as sent" {
  expect broken_by("ann", marked(:sent), db => {
    give_up(edit db)
    db.deliveries.remove(1)
  }) == "an item isn't given up while it's marked as sent"
}

test "nobody asks for a copy in another's name" {
  request = CopyRequest { note: "Please" }
  expect broken_by("bo", drawn(), db => db.copy_requests.put((1, "bo"), request)) is none
  expect broken_by("ann", drawn(), db => db.copy_requests.put((1, "bo"), request))
    == "nobody writes in another's name"
}

// Ann keeps the diary. Bo and Cy have asked for copies of it, and Bo for one of the watch.
fn asked(stage: CopyStage) -> State {
  var db = drawn()
  keys: List<(Int, Text)> = [(1, "bo"), (1, "cy"), (2, "bo")]
  for key in keys {
    db.copy_requests.put(key, CopyRequest { note: "Please", stage })
  }

  db
}

test "only whoever holds an item answers a request for a copy" {
  rule = "only whoever holds an item answers a request for a copy"
  ((item, holder), caller) =
    (each((1, "ann"), (2, "historian")), each("ann", "bo", "cy", "historian", ""))
  answered = CopyRequest { note: "Please", stage: each(:sent, :refused), reply: "With love" }
  expected: Text? = if caller == holder { none } else { rule }
  expect broken_by(caller, asked(:waiting), db => db.copy_requests.put((item, "bo"), answered))
    == expected
}

test "a request for a copy is answered once" {
  answered = CopyRequest { note: "Please", stage: each(:sent, :refused), reply: "Again" }
  expect broken_by("ann", asked(:sent), db => db.copy_requests.put((1, "bo"), answered))
    == "a request for a copy is answered once"
}

test "an asker doesn't write the reply, and a keeper doesn't reword or renew the request" {
  rule = "only whoever holds an item answers a request for a copy"
  again = CopyRequest { note: "Please" }
  expect broken_by("bo", asked(:refused), db => db.copy_requests.put((1, "bo"), again)) is none
  expect broken_by("ann", asked(:refused), db => db.copy_requests.put((1, "bo"), again)) == rule

  forged = CopyRequest { note: "Please", reply: "Have the original" }
  expect broken_by("bo", drawn(), db => db.copy_requests.put((1, "bo"), forged)) == rule
  reworded = CopyRequest { note: "Never mind", stage: :refused }
  expect broken_by("ann", asked(:waiting), db => db.copy_requests.put((1, "bo"), reworded))
    == "nobody writes in another's name"
}

test "only the asker notes a mail about a request, and only an answer erases the note" {
  rule = "only the asker notes a mail about a request, and only an answer erases the note"
  key: (Int, Text) = (1, "bo")
  mail = CopyMail { at: Moment.epoch(), keeper: 2 }
  var before = asked(:waiting)
  expect broken_by("bo", before, db => db.copy_mails.put(key, mail)) is none
  expect broken_by("cy", before, db => db.copy_mails.put(key, mail)) == rule
  backdated = CopyMail { ..mail, at: Moment.epoch() - 24h }
  expect broken_by("bo", before, db => db.copy_mails.put(key, backdated)) == rule

  before.copy_mails.put(key, mail)
  expect broken_by("bo", before, db => {
    db.copy_requests.remove(key)
    db.copy_mails.remove(key)
  }) == rule

  expect broken_by("ann", before, db => {
    db.copy_requests.put(key, CopyRequest { note: "Please", stage: :sent })
    db.copy_mails.remove(key)
  }) is none
}

const erasing_rule =
  "a request is erased only by its asker, or once it's settled and the item passes on"

test "while an item stays where it is, only the asker erases a request" {
  before = asked(each(:waiting, :sent))
  expect broken_by("bo", before, db => db.copy_requests.remove((1, "bo"))) is none
  expect broken_by(
    each("ann", "cy", "historian", ""),
    before,
    db => db.copy_requests.remove((1, "bo")),
  ) == erasing_rule
}

// Returns the rule that's broken if Ann erases these requests as she passes the diary on to Bo.
fn broken_by_declining(before: State, erased: [(Int, Text)]) -> Text? {
  broken_by("ann", before, db => {
    db.custody.put(1, Custody { keeper: 3, since: Moment.epoch(), former_keepers: [2] })
    for key in erased { db.copy_requests.remove(key) }
  })
}

test "when an item passes on, waiting requests go with it, and answered ones don't" {
  expect broken_by_declining(asked(:waiting), [(1, "bo")]) is none
  expect broken_by_declining(asked(:waiting), [(1, "bo"), (1, "cy")]) == erasing_rule
  expect broken_by_declining(asked(:sent), [(1, "bo"), (1, "cy")]) is none
  expect broken_by_declining(asked(:sent), [(1, "bo"), (1, "cy"), (2, "bo")]) == erasing_rule
  expect broken_by_declining(asked(:sent), [(1, "bo")])
    == "an answered request doesn't pass on with the item"
}
