// A keeper accepts or declines what they've been drawn for.
import server/backend { Tx, User }
import ../share/succession { next_keeper }
import ./access
import ./notices
import ./state { Custody, State }

export mutation accept(user: User, edit db: State, edit tx: Tx, item: Int) {
  held = access.own_custody(db, access.viewer(db, user), item)
  if not held.is_accepted {
    db.custody.put(item, Custody { ..held, is_accepted: true, since: tx.now })
  }
}

// A keeper who has accepted can do this too, if they can no longer care for the item.
export mutation decline(user: User, edit db: State, edit tx: Tx, item: Int) {
  viewer = access.viewer(db, user)
  declined_by = access.own_custody(db, viewer, item).declined_by + [viewer.own_place().person]
  keeper = successor(db, tx.now, item, declined_by)
  db.custody.put(item, Custody { keeper, since: tx.now, declined_by })
  drop_settled_requests(edit db, item, keeper)
  if keeper is some(person) {
    notices.tell_person(db, edit tx, person, :passed_to_you(db.item(item).description.title))
  }
}

// Requests for a copy go on with the item, apart from the new keeper's own and those that the last
// one answered.
fn drop_settled_requests(edit db: State, item: Int, keeper: Int?) {
  keys = db.copy_requests.all().under(item).keys()
  for done, key in keys {
    invariant every index in 0..done {
      if db.copy_requests.row(keys[index]) is some(kept) { kept.stage is :waiting }
    }

    invariant every index in done..keys.size {
      db.copy_requests.row(keys[index]) == (old db).copy_requests.row(keys[index])
    }

    invariant every other: (Int, Text) {
      if (old db).copy_requests.row(other) is none { db.copy_requests.row(other) is none }
    }

    is_keepers = keeper is not none and db.places.get(key.1)?.person == keeper
    if is_keepers or db.copy_requests.get(key)?.stage != :waiting { db.copy_requests.remove(key) }
  }
}

// This reads the rankings, and gives away only the one name.
pub fn successor(db: State, now: Moment, item: Int, declined_by: [Int]) -> Int? {
  sealed = access.unseal(db, now) else panic("nothing has a keeper until entries close")
  next_keeper(db.turns.all().values(), sealed.entries, item, declined_by)
}
