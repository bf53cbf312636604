// A keeper has 21 days to accept or decline. `State.deadline` says when those end.
import server/jobs
import server/rules
import server/saved_state { Tx }
import ./custody
import ./state { State, database }

// Call this before serving. It changes nothing after the first start.
pub fn begin_at_first_start() {
  if database.state().limit_began_at is not none { return }
  database.change(rules.no_caller(), begin)
}

fn begin(edit db: State, edit tx: Tx) {
  if db.limit_began_at is not none { return }
  db.limit_began_at = tx.now
}

// If the server is down at a deadline, this catches up when it next starts.
pub fn watch_deadlines() {
  jobs.when_due(database, db => db.alarms.times(it => it.due), ring)
}

fn ring(edit db: State, edit tx: Tx, deadline: Moment) {
  if tx.now < deadline { return }
  db.alarms.remove(deadline)
  custody.lapse_overdue(edit db, edit tx)
}
