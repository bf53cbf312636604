// When entries open and close.
import calls { Seen }
import codec
import server/backend { After, Now, Staff, Tx, User }
import server/private_rows { Private }
import ../share/phase { Phase }
import ../share/seal { seal_of }
import ./access
import ./changes
import ./notices
import ./state { Draw, State }
import ./times

// The closing time and the seal are none while the historian is preparing.
pub data Status { phase: Phase, closes_at: Moment? = none, seal: Text? = none }

// People plan around the closing time, so it can't be set or brought forward at less notice than
// this.
const notice_of_closing = 72h

export query status(user: User, db: State, now: Now) -> Status {
  draw = access.draw(db, access.viewer(db, user)) else return Status { phase: :preparing }
  phase: Phase = if draw.made is not none {
    :drawn
  } else if db.is_closed(now) {
    :closed
  } else {
    :open
  }

  Status { phase, closes_at: draw.closes_at, seal: draw.seal }
}

// The seed is chosen here, before anyone has entered. A transaction can't draw random numbers, so
// Opening's `save` is the transaction.
export mutation open(_historian: Staff, closes_at: Moment) -> After<Opening, ()> {
  After(Opening { closes_at, seed: codec.hex(Random.bytes(32)) })
}

pub type Opening { closes_at: Moment, seed: Text }

pub Opening is backend.Change {
  fn save(self, _historian: Staff, edit db: State, edit tx: Tx) {
    if db.draw() is not none {
      fail calls.invalid("Entries have already been opened. There's only one draw.")
    }

    if db.people.size() < 2 or db.items.size() == 0 {
      fail calls.invalid("Record the tree and at least one item before you open entries.")
    }

    check_ahead(@closes_at, tx.now)
    if @closes_at < tx.now + notice_of_closing {
      fail calls.invalid("Give the family at least three days to enter.", field: "closes_at")
    }

    seal = seal_of(@seed)
    db.put_draw(Draw { closes_at: @closes_at, seal, seed: Private(state.seed_owner, @seed) })
    notices.tell_family(db, edit tx, :entries_close(@closes_at, seal))
  }
}

export mutation move_closing(
  _historian: Staff,
  edit db: State,
  edit tx: Tx,
  seen: Seen<Moment>,
  closes_at: Moment,
) {
  draw = open_draw(db, tx.now)
  seen.check_unchanged(draw.closes_at)
  check_ahead(closes_at, tx.now)
  if closes_at < draw.closes_at and closes_at < tx.now + notice_of_closing {
    fail calls.invalid(
      "To close sooner, give the family at least three days' notice.",
      field: "closes_at",
    )
  }

  check_time_to_object(db, closes_at)
  db.put_draw(Draw { ..draw, closes_at })
  notices.tell_family(db, edit tx, :entries_close(closes_at, draw.seal))
}

// Closing early would otherwise shut out someone who was relying on the date.
export mutation close_now(_historian: Staff, edit db: State, edit tx: Tx) {
  draw = open_draw(db, tx.now)
  check_time_to_object(db, tx.now)
  entered = db.entrants().size
  if entered == 0 { fail calls.invalid("Nobody has entered yet.") }
  missing: Int = Int(db.places.size()) - entered
  if missing > 0 {
    fail calls.invalid(
      "Entries can't close early while {missing.with_noun("relative has", "relatives have")} yet to enter."
    )
  }

  db.put_draw(Draw { ..draw, closes_at: tx.now })
}

fn check_time_to_object(db: State, closes_at: Moment) {
  earliest = changes.earliest_closing(db) else return
  if closes_at >= earliest { return }

  fail calls.invalid(
    "The family has three days to object to the last change, so entries can't close before {times.rounded_up(earliest)}."
  )
}

fn check_ahead(closes_at: Moment, now: Moment) {
  if closes_at <= now {
    fail calls.invalid("That time has already passed.", field: "closes_at")
  }
}

pub fn check_not_closed(db: State, now: Moment) {
  if db.is_closed(now) {
    fail calls.invalid(
      "Entries have closed, so the tree, the items and the rankings can no longer be changed."
    )
  }
}

// Returns the draw if entries are open, and otherwise says why they aren't.
pub fn open_draw(db: State, now: Moment) -> Draw {
  check_not_closed(db, now)
  db.draw() else fail calls.invalid("Entries haven't opened yet.")
}
