// A keeper accepts or declines what they've been drawn for.
import calls
import server/backend { Tx, User }
import server/store { Table }
import ../share/succession { next_keeper }
import ./access
import ./notices
import ./state { CopyRequest, Custody, State }

export mutation accept(user: User, edit db: State, edit tx: Tx, item: Int) {
  held = access.own_custody(db, access.viewer(db, user), item)
  check_in_time(db, held, tx.now)
  if not held.is_accepted {
    db.custody.put(item, Custody { ..held, is_accepted: true, since: tx.now })
  }
}

// A keeper who has accepted can do this too, if they can no longer care for the item.
export mutation decline(user: User, edit db: State, edit tx: Tx, item: Int) {
  viewer = access.viewer(db, user)
  held = access.own_custody(db, viewer, item)
  check_in_time(db, held, tx.now)
  declined_by = held.declined_by + [viewer.own_place().person]
  title = db.item(item).description.title
  keeper = successor(db, tx.now, item, declined_by)
  db.custody.put(item, Custody { keeper, since: tx.now, declined_by })
  keepers_account = if keeper is some(person) { db.account_of(person) } else { none }
  drop_settled_requests(edit db.copy_requests, item, keepers_account)
  match keeper {
    some(_) => notices.tell_deadlines(db, edit tx, [item], :declined)
    none => notices.tell_historians(edit tx, :came_back(title))
  }
}

fn check_in_time(db: State, held: Custody, now: Moment) {
  if db.is_overdue(held, now) { fail calls.invalid("Your 21 days to answer have run out.") }
}

// Requests for a copy go on with the item, apart from the new keeper's own and those that the last
// one answered.
fn drop_settled_requests(
  edit requests: Table<(Int, Text), CopyRequest>,
  item: Int,
  keepers_account: Text?,
) {
  claim every key: (Int, Text) {
    saved = (old requests).row(key)
    is_settled = key.0 == item and (keepers_account == key.1 or saved?.stage != :waiting)
    if is_settled { requests.row(key) is none } else { requests.row(key) == saved }
  }

  keys = requests.all().under(item).keys()
  for done, key in keys {
    invariant every other: (Int, Text) {
      saved = (old requests).row(other)
      is_dropped =
        keys[..done].has(other) and (keepers_account == other.1 or saved?.stage != :waiting)
      if is_dropped { requests.row(other) is none } else { requests.row(other) == saved }
    }

    if keepers_account == key.1 or requests.get(key)?.stage != :waiting { requests.remove(key) }
  }
}

// This reads the rankings, and gives away only the one name.
pub fn successor(db: State, now: Moment, item: Int, declined_by: [Int]) -> Int? {
  sealed = access.unseal(db, now) else panic("nothing has a keeper until entries close")
  next_keeper(db.turns.all().values(), sealed.entries, item, declined_by)
}
