// A keeper accepts or declines what they've been drawn for, or else it lapses.
import calls
import server/backend { Tx, User }
import server/store { Table }
import ../share/succession { next_keeper }
import ./access
import ./notices
import ./state { CopyRequest, Custody, State }

export mutation accept(user: User, edit db: State, edit tx: Tx, item: Int) {
  held = access.own_custody(db, access.viewer(db, user), item)
  check_in_time(db, held, tx.now)
  if not held.is_accepted {
    db.custody.put(item, Custody { ..held, is_accepted: true, since: tx.now })
    notices.tell_senders(db, edit tx, [item])
  }
}

// A keeper who has accepted can do this too, if they can no longer care for the item.
export mutation decline(user: User, edit db: State, edit tx: Tx, item: Int) {
  viewer = access.viewer(db, user)
  held = access.own_custody(db, viewer, item)
  check_in_time(db, held, tx.now)
  if db.delivery(item).mark is :sent {
    fail calls.invalid("That's on its way to you. You can give it up once it has arrived.")
  }

  former_keepers = held.former_keepers + [viewer.own_place().person]
  title = db.item(item).description.title
  keeper = successor(db, tx.now, item, former_keepers)
  pass_on(edit db, item, Custody { keeper, since: tx.now, former_keepers, lapsed: held.lapsed })
  match keeper {
    some(_) => notices.tell_deadlines(db, edit tx, [item], :declined)
    none => notices.tell_historians(edit tx, :came_back(title))
  }

  notices.tell_senders(db, edit tx, [item])
}

fn check_in_time(db: State, held: Custody, now: Moment) {
  if db.is_overdue(held, now) { fail calls.invalid("Your 21 days to answer have run out.") }
}

// Everything that's overdue lapses in one change, so whoever gets several items has one deadline.
pub fn lapse_overdue(edit db: State, edit tx: Tx) {
  overdue = db.custody.all().to_list().filter(((_, held)) => {
    db.is_overdue(held, tx.now) and not db.is_keeper_disabled(held, tx.members)
  })

  if overdue.is_empty() { return }
  sealed = access.unseal(db, tx.now) else panic("nothing has a keeper until entries close")
  record = db.turns.all().values()
  for (item, held) in overdue {
    silent = held.keeper else panic("only a keeper has a deadline")
    (former_keepers, lapsed) = (held.former_keepers + [silent], held.lapsed + [silent])
    keeper = next_keeper(record, sealed.entries, item, former_keepers)
    pass_on(edit db, item, Custody { keeper, since: tx.now, former_keepers, lapsed })
  }

  announce_lapses(db, edit tx, overdue)
}

// `overdue` has each item's custody as it was before it lapsed.
fn announce_lapses(db: State, edit tx: Tx, overdue: [(Int, Custody)]) {
  var lost = Map<Int, List<Int>>()
  for (item, held) in overdue {
    if held.keeper is some(silent) { lost.get_or_insert(silent, []).push(item) }
  }

  for silent, items in lost { notices.tell_person(db, edit tx, silent, :lapsed(items)) }
  items = overdue.map(((item, _)) => item)
  notices.tell_deadlines(db, edit tx, items, :lapsed)
  unclaimed = items.filter(item => db.custody.get(item)?.keeper is none)
  if not unclaimed.is_empty() { notices.tell_historians(edit tx, :unclaimed(unclaimed)) }
  notices.tell_senders(db, edit tx, unclaimed)
}

fn pass_on(edit db: State, item: Int, next: Custody) {
  db.custody.put(item, next)
  db.deliveries.remove(item)
  db.set_alarm(next.since)
  keepers_account = if next.keeper is some(person) { db.account_of(person) } else { none }
  drop_settled_requests(edit db.copy_requests, item, keepers_account)
}

// Requests for a copy go on with the item, apart from the new keeper's own and those that the last
// one answered.
fn drop_settled_requests(
  edit requests: Table<(Int, Text), CopyRequest>,
  item: Int,
  keepers_account: Text?,
) {
  claim every key: (Int, Text) {
    saved = (old requests).row(key)
    is_settled = key.0 == item and (keepers_account == key.1 or saved?.stage != :waiting)
    if is_settled { requests.row(key) is none } else { requests.row(key) == saved }
  }

  keys = requests.all().under(item).keys()
  for done, key in keys {
    invariant every other: (Int, Text) {
      saved = (old requests).row(other)
      is_dropped =
        keys[..done].has(other) and (keepers_account == other.1 or saved?.stage != :waiting)
      if is_dropped { requests.row(other) is none } else { requests.row(other) == saved }
    }

    if keepers_account == key.1 or requests.get(key)?.stage != :waiting { requests.remove(key) }
  }
}

// This reads the rankings, and gives away only the one name.
pub fn successor(db: State, now: Moment, item: Int, former_keepers: [Int]) -> Int? {
  sealed = access.unseal(db, now) else panic("nothing has a keeper until entries close")
  next_keeper(db.turns.all().values(), sealed.entries, item, former_keepers)
}
