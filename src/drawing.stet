// The draw is made by the server, when entries close. There's no call that makes it.
import json { Json }
import server/backend { User }
import server/jobs
import server/saved_state
import ../share/lottery
import ../share/tree { Line, end_of }
import ../share/turns { Turn }
import ./access
import ./notices
import ./state { Custody, Draw, Made, State, database }
import ./time_limit

// If the server is down at the closing time, this makes the draw when it next starts.
pub fn make_when_due() {
  jobs.when_due(database, db => db.draws.times(it => it.due), make)
}

pub fn make(edit db: State, edit tx: saved_state.Tx, _key: Int) {
  draw = db.draw() else return
  if draw.made is not none { return }
  sealed = access.unseal(db, tx.now) else return

  drawn = lottery.draw(sealed.seed, sealed.entries)
  for index, turn in drawn {
    invariant every key: Int {
      db.turns.row(key) == if 0 <= key < index { some(drawn[key]) } else { (old db).turns.row(key) }
    }

    invariant every done in 0..index {
      if drawn[done].outcome is :won(item) {
        db.custody.row(item) == Custody { keeper: drawn[done].line.last(), since: tx.now }
      }
    }

    invariant every item: Int {
      db.custody.row(item) == (old db).custody.row(item)
        or any done in 0..index { drawn[done].outcome == :won(item) }
    }

    db.turns.put(index, turn)
    if turn.outcome is :won(item) {
      db.custody.put(item, Custody { keeper: end_of(turn.line), since: tx.now })
    }
  }

  db.put_draw(Draw { ..draw, made: Made { at: tx.now, seed: sealed.seed } })
  announce(edit db, edit tx, drawn)
}

fn announce(edit db: State, edit tx: saved_state.Tx, drawn: [Turn]) {
  var all_won = List<Int>()
  for line in db.entrants() {
    won = lottery.winnings(drawn, line)
    if won.is_empty() { notices.tell_person(db, edit tx, end_of(line), :not_drawn) }
    all_won.extend(won)
  }

  time_limit.start_21_days(edit db, edit tx, all_won, :drawn)
}

// All that it takes to check the draw. site/public/check_draw.py reads it as JSON.
pub data Record { made_at: Moment, seed: Text, entrants: List<Line>, turns: List<Turn> }

pub Record is Json

// Returns none until the draw has been made.
export query record(user: User, db: State) -> Record? {
  viewer = access.viewer(db, user)
  made = try access.draw(db, viewer)?.made
  Record {
    made_at: made.at,
    seed: made.seed,
    entrants: access.entrants(db, viewer),
    turns: access.turns(db, viewer),
  }
}
