// A relative's own ranking. Ranking an item enters them in the draw.
import calls
import server/backend { Tx, User }
import server/private_rows { Private }
import ../share/ranking { Ranking, move_before }
import ./access
import ./schedule
import ./state { State }

// Returns none if they haven't entered. It's empty if the historian has removed all that they
// ranked.
export query mine(user: User, db: State) -> Ranking? {
  access.own_ranking(db, access.viewer(db, user))
}

export mutation add(user: User, edit db: State, edit tx: Tx, item: Int) {
  var own = ranking_to_change(db, user, tx.now)
  if not db.items.has(item) { fail calls.invalid("That item is no longer in the catalog.") }
  if not own.has(item) { own.push(item) }
  save(edit db, tx.user_id, own)
}

export mutation remove(user: User, edit db: State, edit tx: Tx, item: Int) {
  own = ranking_to_change(db, user, tx.now)
  if not own.has(item) { return }
  save(edit db, tx.user_id, own.filter(other => other != item))
}

export mutation move(user: User, edit db: State, edit tx: Tx, item: Int, before: Int?) {
  var own = ranking_to_change(db, user, tx.now)
  if not own.has(item) { return }
  move_before(edit own, item, before)
  save(edit db, tx.user_id, own)
}

export mutation withdraw(user: User, edit db: State, edit tx: Tx) {
  _ = ranking_to_change(db, user, tx.now)
  db.rankings.remove(tx.user_id)
}

fn ranking_to_change(db: State, user: User, now: Moment) -> Ranking {
  viewer = access.viewer(db, user)
  _ = schedule.open_draw(db, now)
  if viewer.own_place().confirmed_line is none {
    fail calls.invalid("Confirm your descent before you rank the items.")
  }

  access.own_ranking(db, viewer) else []
}

// An empty list withdraws its owner, so don't save one that only the historian has emptied.
fn save(edit db: State, account: Str, own: Ranking) {
  if own.is_empty() {
    db.rankings.remove(account)
  } else {
    db.rankings.put(account, Private(account, own))
  }
}
