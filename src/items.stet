// The catalog of letters, portraits and heirlooms.
import server/backend { Staff, Tx, User }
import ../share/catalog { Description }
import ./access
import ./schedule
import ./state { State }

pub data Item { key number: Int, description: Description }

export query list(user: User, db: State) -> List<Item> {
  access.items(db, access.viewer(db, user))
    .map((number, saved) => Item { number, description: saved.description })
}

// Returns the item's number, which no other item has had.
export mutation add(
  _historian: Staff,
  edit db: State,
  edit tx: Tx,
  description: Description,
) -> Int {
  schedule.check_not_closed(db, tx.now)
  db.last_item += 1
  db.items.insert(db.last_item, state.Item { description })
  db.last_item
}
