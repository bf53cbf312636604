// A keeper has 21 days to accept or decline, unless the historian gives them longer.
// `State.deadline` says when their time ends.
import calls
import server/backend { Staff }
import server/jobs
import server/rules
import server/saved_state { Tx }
import ./custody
import ./news { Occasion }
import ./notices
import ./state { Alarm, Custody, State, database }
import ./times

// ## The 21 days

// Call this whenever anyone's 21 days start, once their items are saved. It mails them their
// deadline, and has the server wake for it.
pub fn start_21_days(edit db: State, edit tx: Tx, items: [Int], occasion: Occasion) {
  set_alarm(edit db, tx.now + state.time_to_answer)
  notices.tell_deadlines(db, edit tx, items, occasion)
}

// Anyone who was drawn before there was a limit gets their 21 days from now. Call this before
// serving. It changes nothing after the first start.
pub fn begin_at_first_start() {
  if database.state().limit_began_at is not none { return }
  database.change(rules.no_caller(), begin)
}

fn begin(edit db: State, edit tx: Tx) {
  if db.limit_began_at is not none { return }
  db.limit_began_at = tx.now
  start_21_days(edit db, edit tx, db.custody.all().keys(), :new_limit)
}

// For someone whose account has just been enabled.
pub fn start_afresh(edit db: State, edit tx: Tx, person: Int) {
  db.enabled_at.put(person, tx.now)
  start_21_days(edit db, edit tx, items_where(db, held => held.keeper == person), :enabled)
}

// ## The historian's date

const furthest_deadline = 2_160h         // 90 days
const notice_of_earlier_deadline = 168h  // 7 days

// Covers everything that this person has yet to answer.
export mutation set_deadline(
  _historian: Staff,
  edit db: State,
  edit tx: Tx,
  keeper: Int,
  deadline: Moment,
) {
  claim if succeeds {
    every item: Int {
      if (old db).custody.row(item) is some(held)
          and held.keeper == keeper
          and not held.is_accepted
          and not (old db).is_overdue(held, tx.now) {
        db.custody.row(item) is some(extended) and db.deadline(extended) == deadline
      }
    }
  }

  claim every item: Int {
    if (old db).custody.row(item) is some(held) and held.keeper != keeper {
      db.custody.row(item) == held and db.deadline(held) == (old db).deadline(held)
    }
  }

  if db.is_disabled(keeper, tx.members) {
    fail calls.invalid("Their account is disabled, so they have no deadline.", field: "keeper")
  }

  items = items_to_answer(db, keeper, tx.now)
  if items.is_empty() {
    fail calls.invalid("They have nothing to answer.", field: "keeper")
  }

  check_time(db, items, deadline, tx.now)
  set_alarm(edit db, deadline)

  // If it's too close for a reminder, use that up before this keeper has the deadline. It then goes
  // only to those who had the same one already.
  if deadline <= tx.now + state.time_after_reminder { remind(edit db, edit tx, deadline) }

  is_news = items.any(item => db.deadline(custody_of(db, item)) != deadline)
  for done, item in items {
    invariant every number: Int {
      saved = (old db).custody.row(number)
      if items[..done].has(number) {
        saved is some(held) and db.custody.row(number) == Custody { ..held, extended_to: deadline }
      } else {
        identical(db.custody.row(number), saved)
      }
    }

    db.custody.put(item, Custody { ..custody_of(db, item), extended_to: deadline })
  }

  if is_news {
    notices.tell_deadlines(db, edit tx, items, :set_by_historian)
  }
}

fn items_to_answer(db: State, keeper: Int, now: Moment) -> List<Int> {
  claim every item: Int {
    result.has(item)
      == (db.custody.row(item) is some(held) and has_to_answer(db, keeper, held, now))
  }

  items_where(db, held => has_to_answer(db, keeper, held, now))
}

// An overdue item is about to lapse, and it's too late to stop that.
fn has_to_answer(db: State, keeper: Int, held: Custody, now: Moment) -> Bool {
  held.keeper == keeper and db.deadline(held) is some(deadline) and deadline > now
}

fn check_time(db: State, items: [Int], deadline: Moment, now: Moment) {
  claim succeeds
    == (now < deadline <= now + 24h * 90 and every item in items {
      if db.custody.row(item) is some(held)
          and db.end_of_21_days(held) is some(end)
          and db.deadline(held) is some(current) {
        end <= deadline and (current <= deadline or now + 24h * 7 <= deadline)
      }
    })

  if deadline <= now {
    fail calls.invalid("That time has already passed.", field: "deadline")
  }

  if deadline > now + furthest_deadline {
    fail calls.invalid("That's more than 90 days away.", field: "deadline")
  }

  earliest =
    items.filter_map(item => earliest_deadline(db, custody_of(db, item), now)).max() else return
  if deadline >= earliest { return }

  fail calls.invalid(
    "A keeper has a full 21 days for each item, and seven days' notice of an earlier date, so their deadline can't be before {times.rounded_up(earliest)}.",
    field: "deadline",
  )
}

// Returns none if there's nothing to answer.
fn earliest_deadline(db: State, held: Custody, now: Moment) -> Moment? {
  max(try db.end_of_21_days(held), min(try db.deadline(held), now + notice_of_earlier_deadline))
}

fn custody_of(db: State, item: Int) -> Custody {
  db.custody.get(item) else panic("it has a keeper")
}

fn items_where(db: State, test: fn(Custody) -> Bool) -> List<Int> {
  db.custody.all().to_list().filter(((_, held)) => test(held)).map(((item, _)) => item)
}

// ## Alarms

// Keepers with the same deadline share an alarm, so one that has already reminded them is kept.
fn set_alarm(edit db: State, deadline: Moment) {
  if not db.alarms.has(deadline) { db.alarms.put(deadline, Alarm {}) }
}

// If the server is down at a deadline, this catches up when it next starts.
pub fn watch_deadlines() {
  jobs.when_due(database, db => db.alarms.times(it => it.due), ring)
}

fn ring(edit db: State, edit tx: Tx, deadline: Moment) {
  if tx.now < deadline {
    remind(edit db, edit tx, deadline)
  } else {
    db.alarms.remove(deadline)
    custody.lapse_overdue(edit db, edit tx)
  }
}

fn remind(edit db: State, edit tx: Tx, deadline: Moment) {
  if db.alarms.get(deadline)?.is_reminded != false { return }
  db.alarms.put(deadline, Alarm { is_reminded: true })
  due = items_where(db, held => db.deadline(held) == deadline)
  notices.tell_deadlines(db, edit tx, due, :reminder)
}
