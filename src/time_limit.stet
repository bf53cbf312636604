// A keeper has 21 days to accept or decline. `State.deadline` says when those end.
import server/jobs
import server/rules
import server/saved_state { Tx }
import ./custody
import ./notices
import ./state { Alarm, Custody, State, database }

// Anyone who was drawn before there was a limit gets their 21 days from now. Call this before
// serving. It changes nothing after the first start.
pub fn begin_at_first_start() {
  if database.state().limit_began_at is not none { return }
  database.change(rules.no_caller(), begin)
}

fn begin(edit db: State, edit tx: Tx) {
  if db.limit_began_at is not none { return }
  db.limit_began_at = tx.now
  db.set_alarm(tx.now)
  notices.tell_deadlines(db, edit tx, db.custody.all().keys(), :new_limit)
}

// For someone whose account has just been enabled.
pub fn start_afresh(edit db: State, edit tx: Tx, person: Int) {
  db.enabled_at.put(person, tx.now)
  db.set_alarm(tx.now)
  notices.tell_deadlines(db, edit tx, items_where(db, held => held.keeper == person), :enabled)
}

fn items_where(db: State, test: fn(Custody) -> Bool) -> List<Int> {
  db.custody.all().to_list().filter(((_, held)) => test(held)).map(((item, _)) => item)
}

// If the server is down at a deadline, this catches up when it next starts.
pub fn watch_deadlines() {
  jobs.when_due(database, db => db.alarms.times(it => it.due), ring)
}

fn ring(edit db: State, edit tx: Tx, deadline: Moment) {
  if tx.now < deadline {
    remind(edit db, edit tx, deadline)
  } else {
    db.alarms.remove(deadline)
    custody.lapse_overdue(edit db, edit tx)
  }
}

fn remind(edit db: State, edit tx: Tx, deadline: Moment) {
  if db.alarms.get(deadline)?.is_reminded != false { return }
  db.alarms.put(deadline, Alarm { is_reminded: true })
  due = items_where(db, held => db.deadline(held) == deadline)
  notices.tell_deadlines(db, edit tx, due, :reminder)
}
