// The catalog of letters, portraits and heirlooms.
import calls { Edit, Seen }
import server/backend { Staff, Tx, User }
import ../share/catalog { Description }
import ./access { Viewer }
import ./changes
import ./handover { Whereabouts }
import ./schedule
import ./state { State }

// `photo_version` is none if there's no photograph, and `original` if that's where it belongs.
pub data Item {
  key number: Int,
  description: Description,
  photo_version: Int?,
  has_small_copy: Bool = false,
  keeper: Keeper?,
  original: Whereabouts?,
}

// `deadline` is only sent to the keeper, while they have yet to answer.
pub data Keeper { person: Int, name: Text, is_accepted: Bool, deadline: Moment? }

fn shown(db: State, viewer: Viewer, number: Int, saved: state.Item) -> Item {
  Item {
    number,
    description: saved.description,
    photo_version: saved.photo.map(_ => saved.photo_version),
    has_small_copy: saved.small_copy is not none,
    keeper: keeper_of(db, viewer, number),
    original: handover.whereabouts(db, viewer, number),
  }
}

fn keeper_of(db: State, viewer: Viewer, number: Int) -> Keeper? {
  held = try db.custody.get(number)
  person = try held.keeper
  deadline = if viewer.place?.person == person { db.deadline(held) } else { none }
  Keeper { person, name: (try db.people.get(person)).name, is_accepted: held.is_accepted, deadline }
}

export query list(user: User, db: State) -> List<Item> {
  viewer = access.viewer(db, user)
  access.items(db, viewer).map((number, saved) => shown(db, viewer, number, saved))
}

export query one(user: User, db: State, number: Int) -> Item {
  viewer = access.viewer(db, user)
  shown(db, viewer, number, access.item(db, viewer, number))
}

// Returns the item's number, which no other item has had.
export mutation add(
  _historian: Staff,
  edit db: State,
  edit tx: Tx,
  description: Description,
) -> Int {
  schedule.check_not_closed(db, tx.now)
  db.last_item += 1
  changes.record(edit db, edit tx, :item(db.last_item, none, description))
  db.items.insert(db.last_item, state.Item { description })
  db.last_item
}

export mutation update(
  _historian: Staff,
  edit db: State,
  edit tx: Tx,
  number: Int,
  change: Edit<Description>,
) -> Description {
  schedule.check_not_closed(db, tx.now)
  saved = db.item(number)
  description = change.over(saved.description)
  if description == saved.description { return description }
  changes.record(edit db, edit tx, :item(number, saved.description, description))
  db.items.put(number, state.Item { ..saved, description })
  description
}

// This doesn't look at the rankings, so it can't tell the historian whether the item was wanted.
// They skip a removed item when they're read.
export mutation remove(
  _historian: Staff,
  edit db: State,
  edit tx: Tx,
  number: Int,
  seen: Seen<Description>,
) {
  schedule.check_not_closed(db, tx.now)
  description = db.item(number).description
  seen.check_unchanged(description)
  changes.record(edit db, edit tx, :item(number, description, none))
  db.items.remove(number)
}
