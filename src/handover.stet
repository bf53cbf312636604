// Getting each original from whoever has it to its keeper, or back to the historian.
import server/backend { Tx, User }
import ./access
import ./state { Arrival, State }

// This is final, and needs no mark from the sender.
export mutation confirm_arrival(user: User, edit db: State, edit tx: Tx, item: Int) {
  holder = access.as_recipient(db, access.viewer(db, user), item)
  db.arrivals.put(item, Arrival { holder, at: tx.now })
}
