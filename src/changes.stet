// The list of what the historian has changed while entries were open, so that the family can
// object.
import calls
import fields
import server/backend { Tx, User }
import ./access
import ./account
import ./change_wording
import ./digests
import ./state { Change, Listed, State }

const time_to_object = 72h

// Whether the family needs time to object to it.
pub fn is_weighty(change: Change) -> Bool { change is not :person(_, none, _) | :place_given(_) }

// The soonest that entries may close, or none if nothing weighty has changed.
pub fn earliest_closing(db: State) -> Moment? {
  weighty = db.changes.all().values().filter(listed => is_weighty(listed.change))
  weighty.map(listed => listed.at + time_to_object).max()
}

// Lists a change, if entries are open, or refuses it if there's no time to object. Call this before
// making it, while the people that it mentions still have the names that the family knows.
pub fn record(edit db: State, edit tx: Tx, change: Change) {
  draw = db.draw() else return
  if db.is_closed(tx.now) { return }
  if is_weighty(change) and draw.closes_at < tx.now + time_to_object {
    fail calls.invalid(
      "The family needs three days to object to this, and entries close sooner than that. Put the closing time back first."
    )
  }

  // Someone who joins can give their address as their name.
  name = account.name_of(db, tx.user_id)
  by: Text = if name.has('@') { "A historian" } else { name }
  labels = change_wording.labels_for(change, db.people)
  db.changes.insert(db.changes.size(), Listed {
    at: tx.now,
    account: tx.user_id,
    by,
    change,
    labels,
  })

  if is_weighty(change) { digests.queue_for_family(db, edit tx) }
}

pub data Entry { key number: Int, at: Moment, by: Text, summary: Text, details: List<Text> }

pub Entry is fields.Fields

// The newest comes first.
export query list(user: User, db: State) -> List<Entry> {
  access.changes(db, access.viewer(db, user)).reversed().map(((number, listed)) => Entry {
    number,
    at: listed.at,
    by: listed.by,
    summary: change_wording.summary(listed),
    details: change_wording.details(listed),
  })
}
