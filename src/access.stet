// Who may see and do what. Queries and mutations get their rows from these functions, and don't
// test the user themselves.
import calls
import server/backend { User }
import server/private_rows { Private }
import ../share/lottery { Entries }
import ../share/ranking { Ranking }
import ../share/tree { Line, Tree, end_of }
import ../share/turns { Turn }
import ./roles
import ./state { CopyRequest, Custody, DeliveryNote, Draw, Item, Listed, Party, Place, State }

// Someone who may see the family's papers. Only `viewer` makes one, so a query can't skip the
// check.
pub check Viewer {
  pub readonly account: Text,
  pub readonly place: Place?,
  pub readonly is_historian: Bool,
}

pub fn is_family(db: State, user: User) -> Bool {
  db.places.has(user.id) or roles.is_historian(user.role)
}

pub fn viewer(db: State, user: User) -> Viewer {
  claim succeeds == (db.places.row(user.id) is not none or user.role >= roles.Role.historian.rank())
  claim if succeeds {
    result.account == user.id
      and result.place == db.places.row(user.id)
      and result.is_historian == (user.role >= roles.Role.historian.rank())
  }

  if not is_family(db, user) {
    fail calls.forbidden("This is for the family. The historian hasn't placed you in the tree yet.")
  }

  Viewer {
    account: user.id,
    place: db.places.get(user.id),
    is_historian: roles.is_historian(user.role),
  }
}

pub fn Viewer.own_place(self) -> Place {
  @place else fail calls.forbidden("You need a place in the tree to take part.")
}

pub fn items(db: State, _viewer: Viewer) -> Map<Int, Item> { db.items.all().to_map() }

pub fn item(db: State, _viewer: Viewer, number: Int) -> Item { db.item(number) }
pub fn tree(db: State, _viewer: Viewer) -> Tree { db.tree() }
pub fn entrants(db: State, _viewer: Viewer) -> List<Line> { db.entrants() }
pub fn draw(db: State, _viewer: Viewer) -> Draw? { db.draw() }
pub fn turns(db: State, _viewer: Viewer) -> List<Turn> { db.turns.all().values() }
pub fn changes(db: State, _viewer: Viewer) -> List<(Int, Listed)> { db.changes.all().to_list() }

pub fn own_custody(db: State, viewer: Viewer, number: Int) -> Custody {
  if db.custody.get(number) is some(held)
      and viewer.place is some(place)
      and held.keeper == place.person {
    return held
  }

  fail calls.forbidden("You aren't the keeper of that item.")
}

pub fn Viewer.stands_for(self, party: Party) -> Bool {
  match party {
    :historian => @is_historian
    :relative(person) => @place?.person == person
  }
}

// Refuses anyone but the original's recipient.
pub fn as_recipient(db: State, viewer: Viewer, number: Int) -> Party {
  if db.recipient(number) is some(party) and viewer.stands_for(party) { return party }
  fail calls.forbidden("That original isn't waiting to reach you.")
}

// Returns the original's recipient, and refuses anyone but whoever has it.
pub fn as_sender(db: State, viewer: Viewer, number: Int) -> Party {
  if not viewer.stands_for(db.holder(number)) {
    fail calls.forbidden("You don't have that original.")
  }

  db.recipient(number) else fail calls.invalid("There's nobody to send that to.")
}

// The historian keeps whatever has no keeper. Someone else may still have the original.
pub fn Viewer.keeps(self, db: State, number: Int) -> Bool {
  if db.custody.get(number)?.keeper is some(keeper) {
    @place?.person == keeper
  } else {
    @is_historian
  }
}

// The viewer's own requests, and those for the items that they keep.
pub fn copy_requests(db: State, viewer: Viewer) -> Map<(Int, Text), CopyRequest> {
  claim every key, _ in result {
    key.1 == viewer.account
      or if db.custody.row(key.0)?.keeper is some(keeper) {
        viewer.place?.person == keeper
      } else {
        viewer.is_historian
      }
  }

  var requests = db.copy_requests.all().to_map()
  requests.retain(((number, asker), _) => asker == viewer.account or viewer.keeps(db, number))
  requests
}

pub fn request_to_answer(db: State, viewer: Viewer, number: Int, asker: Str) -> CopyRequest {
  if not viewer.keeps(db, number) {
    fail calls.forbidden("Only whoever keeps that item can answer.")
  }

  db.copy_requests.get((number, asker))
    else fail calls.not_found("That request has been withdrawn.")
}

// ## Secrets
// main.stet claims that nothing else looks inside a private row.

pub fn own_ranking(db: State, viewer: Viewer) -> Ranking? { ranking_of(db, viewer.account) }

pub data Notes { recipients: DeliveryNote = "", senders: DeliveryNote = "" }

// An item's notes are blank to anyone but its recipient and whoever has its original.
pub fn notes(db: State, viewer: Viewer, number: Int) -> Notes {
  claim result == Notes {}
    or has_original(db, viewer, number)
    or awaits_original(db, viewer, number)

  recipient = db.recipient(number) else return Notes {}
  if not viewer.stands_for(recipient) and not viewer.stands_for(db.holder(number)) {
    return Notes {}
  }

  delivery = db.delivery(number)
  Notes {
    recipients: open_note(delivery.recipients_note),
    senders: open_note(delivery.senders_note),
  }
}

fn open_note(stored: Private<DeliveryNote>?) -> DeliveryNote {
  note = stored else return ""
  note.read(private_rows.read_as(note.owner)) else panic("that's its owner")
}

spec fn has_original(db: State, viewer: Viewer, number: Int) -> Bool {
  if db.arrivals.row(number)?.holder is some(:relative(person)) {
    viewer.place?.person == person
  } else {
    viewer.is_historian
  }
}

spec fn awaits_original(db: State, viewer: Viewer, number: Int) -> Bool {
  held = db.custody.row(number) else return false
  keeper = held.keeper else return viewer.is_historian
  held.is_accepted and viewer.place?.person == keeper
}

pub data Unsealed { seed: Text, entries: Entries }

// The seed and every entrant's ranking, for deciding who keeps what. Returns none until entries
// have closed.
pub fn unseal(db: State, now: Moment) -> Unsealed? {
  claim (result is not none) == db.is_closed(now)
  claim if result is some(opened) {
    db.draw() is some(saved)
      and saved.seed.read(private_rows.read_as(state.seed_owner)) == opened.seed
  }

  // Each entrant is in the draw with their own ranking, and nobody else is in it.
  claim if result is some(opened) {
    every line: Line { opened.entries.has(line) == db.entrants().has(line) }
  }

  claim if result is some(opened) {
    every line, wanted in opened.entries {
      line.last() is some(person)
        and db.account_of(person) is some(account)
        and ranking_of(db, account) == wanted
    }
  }

  if not db.is_closed(now) { return none }
  sealed = (try db.draw()).seed
  seed = sealed.read(private_rows.read_as(state.seed_owner)) else panic("the seed has one owner")
  var entries: Entries = Map()
  for line in db.entrants() {
    account = db.account_of(end_of(line)) else panic("an entrant has a place")
    entries[line] = ranking_of(db, account) else panic("an entrant has a ranking")
  }

  Unsealed { seed, entries }
}

fn ranking_of(db: State, account: Str) -> Ranking? {
  claim if db.rankings.row(account) is some(row)
      and row.read(private_rows.read_as(account)) is some(saved) {
    result == saved.filter(number => db.items.has(number))
  } else {
    result is none
  }

  stored = try db.rankings.get(account)
  wanted = try stored.read(private_rows.read_as(account))
  wanted.filter(number => db.items.has(number))
}
