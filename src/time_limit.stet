// A keeper has 21 days to accept or decline. `State.deadline` says when those end.
import server/rules
import server/saved_state { Tx }
import ./state { State, database }

// Call this before serving. It changes nothing after the first start.
pub fn begin_at_first_start() {
  if database.state().limit_began_at is not none { return }
  database.change(rules.no_caller(), begin)
}

fn begin(edit db: State, edit tx: Tx) {
  if db.limit_began_at is not none { return }
  db.limit_began_at = tx.now
}
