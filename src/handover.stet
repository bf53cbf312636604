// Getting each original from whoever has it to its keeper, or back to the historian.
import calls { Seen }
import server/backend { Tx, User }
import ./access
import ./notices
import ./state { Arrival, Delivery, State }

pub type Party = state.Party

// An original that has a recipient.
pub data Parcel {
  key item: Int,
  title: Text,
  to: Party,
  sender: Text,
  recipient: Text,
  is_sent: Bool,
}

// A historian who has been drawn for an item has its parcel in both lists.
pub data Parcels { to_send: List<Parcel>, awaited: List<Parcel> }

pub fn name_of(db: State, party: Party) -> Text {
  :relative(person) = party else return "the historian"
  db.people.get(person)?.name else panic("the tree is frozen")
}

fn shown(db: State, item: Int, to: Party) -> Parcel {
  Parcel {
    item,
    title: db.item(item).description.title,
    to,
    sender: name_of(db, db.holder(item)),
    recipient: name_of(db, to),
    is_sent: db.delivery(item).mark is :sent,
  }
}

export query mine(user: User, db: State) -> Parcels {
  viewer = access.viewer(db, user)
  var parcels = Parcels { to_send: [], awaited: [] }
  for item in db.custody.all().keys() {
    to = db.recipient(item) else continue
    if viewer.stands_for(db.holder(item)) { parcels.to_send.push(shown(db, item, to)) }
    if viewer.stands_for(to) { parcels.awaited.push(shown(db, item, to)) }
  }

  parcels
}

export mutation mark_sent(user: User, edit db: State, edit tx: Tx, seen: Seen<Parcel>) {
  item = seen.value.item
  to = access.as_sender(db, access.viewer(db, user), item)
  parcel = shown(db, item, to)
  seen.check_unchanged(parcel)
  delivery = db.delivery(item)
  db.deliveries.put(item, Delivery { ..delivery, mark: :sent })
  if delivery.mark is :unmarked { notices.tell_party(db, edit tx, to, :sent(parcel.title)) }
}

export mutation take_back_mark(user: User, edit db: State, seen: Seen<Parcel>) {
  item = seen.value.item
  to = access.as_sender(db, access.viewer(db, user), item)
  seen.check_unchanged(shown(db, item, to))
  delivery = db.delivery(item)
  if delivery.mark is :sent {
    db.deliveries.put(item, Delivery { ..delivery, mark: :taken_back })
  }
}

// This is final, and needs no mark from the sender.
export mutation confirm_arrival(user: User, edit db: State, edit tx: Tx, item: Int) {
  holder = access.as_recipient(db, access.viewer(db, user), item)
  db.arrivals.put(item, Arrival { holder, at: tx.now })
  db.deliveries.remove(item)
}
