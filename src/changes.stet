// The list of what the historian has changed while entries were open, so that the family can
// object.
import fields
import server/backend { Tx, User }
import ./access
import ./account
import ./change_wording
import ./state { Change, Listed, State }

// Lists a change, if entries are open. Call this before making it, while the people that it
// mentions still have the names that the family knows.
pub fn record(edit db: State, tx: Tx, change: Change) {
  if not db.is_open(tx.now) { return }

  // Someone who joins can give their address as their name.
  name = account.name_of(db, tx.user_id)
  by: Text = if name.has('@') { "A historian" } else { name }
  labels = change_wording.labels_for(change, db.tree())
  db.changes.insert(db.changes.size(), Listed {
    at: tx.now,
    account: tx.user_id,
    by,
    change,
    labels,
  })
}

pub data Entry { key number: Int, at: Moment, by: Text, summary: Text, details: List<Text> }

pub Entry is fields.Fields

// The newest comes first.
export query list(user: User, db: State) -> List<Entry> {
  access.changes(db, access.viewer(db, user)).reversed().map(((number, listed)) => Entry {
    number,
    at: listed.at,
    by: listed.by,
    summary: change_wording.summary(listed),
    details: change_wording.details(listed),
  })
}
