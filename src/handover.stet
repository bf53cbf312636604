// Getting each original from whoever has it to its keeper, or back to the historian.
import calls { Edit, Seen }
import server/backend { Tx, User }
import server/private_rows { Private }
import ./access { Viewer }
import ./notices
import ./state { Arrival, Delivery, State }

pub type Party = state.Party
pub type Note = state.DeliveryNote

// An original that has a recipient.
pub data Parcel {
  key item: Int,
  title: Text,
  to: Party,
  sender: Text,
  recipient: Text,
  is_sent: Bool,
  recipients_note: Note,
  senders_note: Note,
}

// A historian who has been drawn for an item has its parcel in both lists.
pub data Parcels { to_send: List<Parcel>, awaited: List<Parcel> }

pub fn name_of(db: State, party: Party) -> Text {
  :relative(person) = party else return "the historian"
  db.people.get(person)?.name else panic("the tree is frozen")
}

// Where an original is, while it isn't in place.
pub data Whereabouts { holder: Text, is_sent: Bool }

// This is only for the family, so it takes a Viewer.
pub fn whereabouts(db: State, _viewer: Viewer, item: Int) -> Whereabouts? {
  if db.is_in_place(item) { return none }
  Whereabouts { holder: name_of(db, db.holder(item)), is_sent: db.delivery(item).mark is :sent }
}

fn shown(db: State, viewer: Viewer, item: Int, to: Party) -> Parcel {
  notes = access.notes(db, viewer, item)
  Parcel {
    item,
    title: db.item(item).description.title,
    to,
    sender: name_of(db, db.holder(item)),
    recipient: name_of(db, to),
    is_sent: db.delivery(item).mark is :sent,
    recipients_note: notes.recipients,
    senders_note: notes.senders,
  }
}

export query mine(user: User, db: State) -> Parcels {
  viewer = access.viewer(db, user)
  var parcels = Parcels { to_send: [], awaited: [] }
  for item in db.custody.all().keys() {
    to = db.recipient(item) else continue
    if viewer.stands_for(db.holder(item)) { parcels.to_send.push(shown(db, viewer, item, to)) }
    if viewer.stands_for(to) { parcels.awaited.push(shown(db, viewer, item, to)) }
  }

  parcels
}

// For the recipient to give an address, or anything else that the sender should know.
export mutation write_note(
  user: User,
  edit db: State,
  edit tx: Tx,
  item: Int,
  change: Edit<Note>,
) -> Note {
  viewer = access.viewer(db, user)
  to = access.as_recipient(db, viewer, item)
  note = change.over(shown(db, viewer, item, to).recipients_note)
  db.deliveries.put(item, Delivery {
    ..db.delivery(item),
    recipients_note: Private(tx.user_id, note),
  })

  note
}

export mutation mark_sent(user: User, edit db: State, edit tx: Tx, seen: Seen<Parcel>, note: Note) {
  (viewer, item) = (access.viewer(db, user), seen.value.item)
  to = access.as_sender(db, viewer, item)
  seen.check_unchanged(shown(db, viewer, item, to))
  delivery = db.delivery(item)
  db.deliveries.put(item, Delivery {
    ..delivery,
    mark: :sent,
    senders_note: Private(tx.user_id, note),
  })

  if delivery.mark is :unmarked { notices.tell_party(db, edit tx, to, :sent(item)) }
}

// The sender's note goes with the mark.
export mutation take_back_mark(user: User, edit db: State, seen: Seen<Parcel>) {
  (viewer, item) = (access.viewer(db, user), seen.value.item)
  to = access.as_sender(db, viewer, item)
  seen.check_unchanged(shown(db, viewer, item, to))
  delivery = db.delivery(item)
  if delivery.mark is :sent {
    db.deliveries.put(item, Delivery { ..delivery, mark: :taken_back, senders_note: none })
  }
}

// This is final, and needs no mark from the sender.
export mutation confirm_arrival(user: User, edit db: State, edit tx: Tx, item: Int) {
  holder = access.as_recipient(db, access.viewer(db, user), item)
  db.arrivals.put(item, Arrival { holder, at: tx.now })
  db.deliveries.remove(item)
}
