fn arrive(edit db: State, holder: Party) {
  db.arrivals.put(1, Arrival { holder, at: Moment.epoch() })
}

const holders_rule = "an original changes hands only when its recipient confirms it"

test "only a keeper who has accepted confirms an arrival, for themselves, and that's final" {
  expect broken_by("ann", accepted(), db => arrive(edit db, :relative(2))) is none
  expect broken_by("ann", drawn(), db => arrive(edit db, :relative(2))) == holders_rule
  (other, holder) = (each("bo", "historian", ""), each(Party.relative(2), :relative(3), :historian))
  expect broken_by(other, accepted(), db => arrive(edit db, holder)) == holders_rule

  var before = accepted()
  before.arrivals.put(1, Arrival { holder: :relative(2), at: Moment.epoch() - 1h })
  expect broken_by("ann", before, db => arrive(edit db, holder)) == holders_rule
  expect broken_by("ann", before, db => db.arrivals.remove(1)) == holders_rule
}

test "only a historian confirms that an original with no keeper is back" {
  var before = drawn()
  before.custody.put(1, Custody { keeper: none, since: Moment.epoch(), former_keepers: [2, 3, 4] })
  arrive(edit before, :relative(2))
  expect broken_by("historian", before, db => arrive(edit db, :historian)) is none
  expect broken_by("ann", before, db => arrive(edit db, :historian)) == holders_rule
}

fn mark_as(edit db: State, mark: Mark) { db.deliveries.put(1, Delivery { mark }) }

fn marked(mark: Mark) -> State {
  var db = accepted()
  mark_as(edit db, mark)
  db
}

test "only whoever has an original marks it as sent, and the first mark is remembered" {
  rule = "only whoever has an original marks it as sent, and the first mark is remembered"
  expect broken_by("historian", accepted(), db => mark_as(edit db, :sent)) is none
  expect broken_by(each("ann", "bo", ""), accepted(), db => mark_as(edit db, :sent)) == rule
  expect broken_by("historian", marked(:sent), db => mark_as(edit db, :taken_back)) is none
  expect broken_by("ann", marked(:sent), db => mark_as(edit db, :taken_back)) == rule
  expect broken_by("historian", marked(:sent), db => mark_as(edit db, :unmarked)) == rule

  var before = accepted()
  arrive(edit before, :relative(3))
  expect broken_by("bo", before, db => mark_as(edit db, :sent)) is none
  expect broken_by("historian", before, db => mark_as(edit db, :sent)) == rule
}

test "a delivery needs a recipient, and is erased just when the item arrives or passes on" {
  rule = "a delivery lasts from when there's a recipient until the item arrives or passes on"
  before = marked(:taken_back)
  expect broken_by("historian", drawn(), db => mark_as(edit db, :sent)) == rule
  expect broken_by("historian", before, db => db.deliveries.remove(1)) == rule
  (has_arrived, is_erased) = (each(true, false), each(true, false))
  expected: Text? = if is_erased { none } else { rule }
  expect broken_by("ann", before, db => {
    if has_arrived { arrive(edit db, :relative(2)) } else { give_up(edit db) }
    if is_erased { db.deliveries.remove(1) }
  }) == expected
}

test "only the recipient and the sender write a handover's notes, each their own" {
  (caller, note) =
    (each("ann", "bo", "historian", ""), Private<DeliveryNote>.new("ann", "12 Mill Lane"))
  (author, delivery) = each(
    ("ann", Delivery { recipients_note: note }),
    ("historian", Delivery { senders_note: note }),
  )
  rule = "only the recipient and the sender write a handover's notes, each their own"
  expected: Text? = if caller == author { none } else { rule }
  expect broken_by(caller, accepted(), db => db.deliveries.put(1, delivery)) == expected
}

test "an item isn't given up while it's marked as sent" {
  expect broken_by("ann", marked(:sent), db => {
    give_up(edit db)
    db.deliveries.remove(1)
  }) == "an item isn't given up while it's marked as sent"
}
