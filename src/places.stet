// Which account is which person in the tree. The tree has living people's names and parentage, so a
// newcomer doesn't pick from it. They tell the historian who they are, and she gives them a place.
import calls { Seen }
import server/backend { Staff, Tx, User }
import ../share/tree { Line }
import ./access
import ./ancestry
import ./changes
import ./digests
import ./notices
import ./schedule
import ./state { Place, State }

pub type Message = state.Message

// For a newcomer to say who they are, or a relative to say what's wrong in the tree. It replaces
// their last message.
export mutation tell_historian(edit db: State, edit tx: Tx, message: Message) {
  if not db.messages.has(tx.user_id) { notices.tell_historians(edit tx, :message_waiting) }
  db.messages.put(tx.user_id, message)
}

export mutation dismiss_message(
  _historian: Staff,
  edit db: State,
  account: Text,
  seen: Seen<Text>,
) {
  seen.check_unchanged(db.messages.get(account) else return)
  db.messages.remove(account)
}

// This answers their message, if they've written, so that's erased.
export mutation give(
  _historian: Staff,
  edit db: State,
  edit tx: Tx,
  account: Text,
  seen_message: Seen<Text?>,
  person: Int,
) {
  if tx.members.get(account) is none { fail calls.not_found("That account has been removed.") }
  seen_message.check_unchanged(db.messages.get(account))
  place(edit db, edit tx, account, person)
  db.messages.remove(account)
  notices.tell(edit tx, account, :placed)
}

pub fn place(edit db: State, edit tx: Tx, account: Str, person: Int) {
  found = ancestry.find(db, person)
  if found.parents.is_empty() {
    fail calls.invalid("Choose a descendant of the shared ancestors.")
  }

  if db.places.get(account) is some(current) {
    if current.person == person { return }
    fail calls.invalid("That account already has a place in the tree.")
  }

  if db.account_of(person) is not none {
    fail calls.invalid("{found.name} already has an account.")
  }

  changes.record(edit db, edit tx, :place_given(person))
  db.places.insert(account, Place { person })

  // The rest of the family was sent these when entries opened, and after each weighty change.
  if db.draw() is some(draw) and not db.is_closed(tx.now) {
    notices.tell(edit tx, account, :entries_close(draw.closes_at, draw.seal))
    digests.queue(edit tx, account)
  }
}

// For a place that was given by mistake. The account no longer takes part in the draw.
export mutation take_back(
  _historian: Staff,
  edit db: State,
  edit tx: Tx,
  account: Text,
  seen_person: Seen<Int?>,
) {
  current = db.places.get(account) else return
  seen_person.check_unchanged(current.person)
  vacate(edit db, edit tx, account)
  notices.tell(edit tx, account, :unplaced)
}

pub fn vacate(edit db: State, edit tx: Tx, account: Str) {
  current = db.places.get(account) else return
  if current.confirmed_line is not none { schedule.check_not_closed(db, tx.now) }
  changes.record(edit db, edit tx, :place_taken_back(current.person))
  db.places.remove(account)
}

// Someone who descends through two lines confirms the one that they'll enter through.
export mutation confirm_descent(user: User, edit db: State, edit tx: Tx, line: Line) {
  person = access.viewer(db, user).own_place().person
  schedule.check_not_closed(db, tx.now)
  if not db.tree().lines_to(person).has(line) {
    fail calls.invalid("That isn't your line in the tree as it stands now.")
  }

  db.places.put(tx.user_id, Place { person, confirmed_line: line })
}
