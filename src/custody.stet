// A keeper accepts or declines what they've been drawn for, or else it lapses.
import calls
import server/backend { Tx, User }
import server/members { Members }
import ../share/succession { next_keeper }
import ./access
import ./news { Loss }
import ./notices
import ./state { CopyRequest, Custody, State }
import ./time_limit

export mutation accept(user: User, edit db: State, edit tx: Tx, item: Int) {
  held = access.own_custody(db, access.viewer(db, user), item)
  check_in_time(db, held, tx.now)
  if not held.is_accepted {
    db.custody.put(item, Custody { ..held, is_accepted: true, since: tx.now })
    notices.tell_senders(db, edit tx, [item])
  }
}

// A keeper who has accepted can do this too, if they can no longer care for the item.
export mutation decline(user: User, edit db: State, edit tx: Tx, item: Int) {
  viewer = access.viewer(db, user)
  held = access.own_custody(db, viewer, item)
  check_in_time(db, held, tx.now)
  if db.delivery(item).mark is :sent {
    fail calls.invalid("That's on its way to you. You can give it up once it has arrived.")
  }

  former_keepers = held.former_keepers + [viewer.own_place().person]
  keeper = successor(db, tx.now, item, former_keepers)
  next = Custody { keeper, since: tx.now, former_keepers, lapsed: held.lapsed, extended_to: none }

  // This isn't a `pass_on_each` of one item, since privacy.stet's proof would know less after a
  // loop.
  pass_on(edit db, item, next)
  announce(edit db, edit tx, [item], :declined)
}

fn check_in_time(db: State, held: Custody, now: Moment) {
  if db.is_overdue(held, now) { fail calls.invalid("Your time to answer has run out.") }
}

// This reads the rankings, and gives away only the one name.
pub fn successor(db: State, now: Moment, item: Int, former_keepers: [Int]) -> Int? {
  sealed = access.unseal(db, now) else panic("nothing has a keeper until entries close")
  next_keeper(db.turns.all().values(), sealed.entries, item, former_keepers)
}

// ## Lapsing

// Everything that's overdue lapses in one change, so whoever gets several items has one deadline.
pub fn lapse_overdue(edit db: State, edit tx: Tx) {
  claim every item: Int {
    if is_due(old db, (old tx).members, tx.now, item) {
      db.custody.row(item) is some(next)
        and is_lapse(old db, tx.now, item, next)
        and db.deliveries.row(item) is none
    } else {
      identical(db.custody.row(item), (old db).custody.row(item))
        and identical(db.deliveries.row(item), (old db).deliveries.row(item))
    }
  }

  claim every key: (Int, Text) {
    has_lapsed = is_due(old db, (old tx).members, tx.now, key.0)
    db.copy_requests.row(key)
      == request_left(old db, key, has_lapsed, db.custody.row(key.0)?.keeper)
  }

  lapses = lapses_due(db, tx.members, tx.now)
  if lapses.is_empty() { return }
  pass_on_each(edit db, lapses)
  announce(edit db, edit tx, lapses.keys(), :lapsed)
}

// Returns the next custody of each item that's due to lapse.
pub fn lapses_due(db: State, accounts: Members, now: Moment) -> Map<Int, Custody> {
  claim every item, next in result {
    is_due(db, accounts, now, item) and is_lapse(db, now, item, next)
  }

  claim every item: Int {
    if is_due(db, accounts, now, item) { result.has(item) }
  }

  var overdue = db.custody.all().to_map(), lapses = Map<Int, Custody>()
  overdue.retain(
    (_, held) => db.is_overdue(held, now) and not db.is_keeper_disabled(held, accounts)
  )
  if overdue.is_empty() { return lapses }
  sealed = access.unseal(db, now) else panic("nothing has a keeper until entries close")
  record = db.turns.all().values()
  for item, held in overdue {
    invariant every done, next in lapses {
      is_due(db, accounts, now, done) and is_lapse(db, now, done, next)
    }

    invariant every number, _ in overdue { _rest.has(number) or lapses.has(number) }

    silent = held.keeper else panic("only a keeper has a deadline")
    (former_keepers, lapsed) = (held.former_keepers + [silent], held.lapsed + [silent])
    keeper = next_keeper(record, sealed.entries, item, former_keepers)
    lapse = Custody { keeper, since: now, former_keepers, lapsed }
    prove is_due(db, accounts, now, item)
    prove is_lapse(db, now, item, lapse)
    lapses[item] = lapse
  }

  lapses
}

// ## Passing items on

fn pass_on(edit db: State, item: Int, next: Custody) {
  db.custody.put(item, next)
  db.deliveries.remove(item)
  drop_settled_requests(edit db, item, next.keeper)
}

fn pass_on_each(edit db: State, passing: Map<Int, Custody>) {
  claim have_passed_on(old db, db, passing, SpecMap())

  // This follows, but the proof that no answered request passes on needs it said of a walk.
  claim every item: Int {
    identical(db.custody.row(item), (old db).custody.row(item))
      or db.copy_requests.all().under(item).values().all(request => request.stage is :waiting)
  }

  for item, next in passing {
    invariant have_passed_on(old db, db, passing, _rest)

    pass_on(edit db, item, next)
  }
}

fn drop_settled_requests(edit db: State, item: Int, keeper: Int?) {
  claim every key: (Int, Text) {
    db.copy_requests.row(key) == request_left(old db, key, key.0 == item, keeper)
  }

  keys = db.copy_requests.all().under(item).keys()
  for done, key in keys {
    invariant every other: (Int, Text) {
      db.copy_requests.row(other) == request_left(old db, other, keys[..done].has(other), keeper)
    }

    is_answered = db.copy_requests.get(key)?.stage != :waiting
    is_keepers_own = db.places.get(key.1) is some(place) and keeper == place.person
    if is_answered or is_keepers_own { db.copy_requests.remove(key) }
  }
}

// Starts the next keepers' 21 days, and mails everyone who has to know that these have passed on.
fn announce(edit db: State, edit tx: Tx, items: [Int], loss: Loss) {
  if loss is :lapsed { notices.tell_lapsed(db, edit tx, items) }
  time_limit.start_21_days(edit db, edit tx, items, loss.occasion)
  unkept = items.filter(item => db.custody.get(item)?.keeper is none)
  if not unkept.is_empty() {
    notices.tell_historians(edit tx, :no_keeper_left(unkept, loss))
  }

  notices.tell_senders(db, edit tx, unkept)
}

// ## What's proved

spec fn is_due(db: State, accounts: Members, now: Moment, item: Int) -> Bool {
  db.custody.row(item) is some(held)
    and db.is_overdue(held, now)
    and not db.is_keeper_disabled(held, accounts)
}

spec fn is_lapse(db: State, now: Moment, item: Int, next: Custody) -> Bool {
  db.custody.row(item) is some(held)
    and held.keeper is some(silent)
    and next.former_keepers == held.former_keepers + [silent]
    and next.lapsed == held.lapsed + [silent]
    and access.unseal(db, now) is some(sealed)
    and next.keeper
      == next_keeper(db.turns.all().values(), sealed.entries, item, next.former_keepers)
    and next.keeper != silent
    and (if next.keeper is some(keeper) { not next.former_keepers.has(keeper) })
    and next.since == now
    and not next.is_accepted
    and next.extended_to is none
}

// What's left of a request for a copy. It goes on with its item, unless the last keeper answered
// it, or it's the new keeper's own.
spec fn request_left(
  before: State,
  key: (Int, Text),
  has_passed_on: Bool,
  keeper: Int?,
) -> CopyRequest? {
  saved = before.copy_requests.row(key)
  is_new_keepers = before.places.row(key.1) is some(place) and keeper == place.person
  if has_passed_on and (is_new_keepers or saved?.stage != :waiting) { none } else { saved }
}

// Whether just these items have passed on, apart from those that are still to come.
spec fn have_passed_on(
  before: State,
  after: State,
  passing: Map<Int, Custody>,
  to_come: SpecMap<Int, Custody>,
) -> Bool {
  has_custody = every item: Int {
    if passing.has(item) and not to_come.has(item) {
      identical(after.custody.row(item), passing.get(item)) and after.deliveries.row(item) is none
    } else {
      identical(after.custody.row(item), before.custody.row(item))
        and identical(after.deliveries.row(item), before.deliveries.row(item))
    }
  }

  has_custody and every key: (Int, Text) {
    is_done = passing.has(key.0) and not to_come.has(key.0)
    after.copy_requests.row(key) == request_left(before, key, is_done, passing.get(key.0)?.keeper)
  }
}
