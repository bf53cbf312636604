// The draw itself. Its only luck is the seed, so the server makes it with this code, and a
// relative's browser checks it with the same.
import ./ranking { Ranking }
import ./tree { Line }
import ./turns { Turn, next_drawn }

// Each entrant's ranking, by the line that they enter through.
pub type Entries = Map<Line, Ranking>

pub fn draw(seed: Str, entries: Entries) -> List<Turn> {
  var record = give_out_items(seed, entries)
  add_reserves(seed, entries.keys(), edit record)
  record
}

// This goes on for as long as anyone wants an item that's left.
fn give_out_items(seed: Str, entries: Entries) -> List<Turn> {
  var record = List<Turn>(), hat = copy entries, given = Set<Int>()
  while hat.any((_, wanted) => wanted.any(item => not given.has(item))) {
    line = next_drawn(seed, hat.keys(), record)
    wanted = hat.get(line) else panic("whoever is drawn was in the hat")
    if wanted.first_where(item => not given.has(item)) is some(item) {
      given.add(item)
      record.push(Turn { line, outcome: :won(item) })
    } else {
      _ = hat.swap_remove(line)
      record.push(Turn { line, outcome: :passed })
    }
  }

  record
}

// Draws everyone who hasn't been drawn yet, so that a declined item never needs a second draw.
fn add_reserves(seed: Str, entrants: [Line], edit record: List<Turn>) {
  var waiting = entrants.filter(line => not record.any(turn => turn.line == line))
  while not waiting.is_empty() {
    line = next_drawn(seed, waiting, record)
    waiting.retain(other => other != line)
    record.push(Turn { line, outcome: :reserve })
  }
}

// Whether `record` is the draw that this seed gives. That can be told without anyone's ranking,
// since the draw comes out the same if each entrant ranks just what they won, in that order. Any
// ranking in `known` is used in full, which also checks that its owner got what they were due.
pub fn is_faithful(seed: Str, entrants: [Line], record: [Turn], known: Entries) -> Bool {
  entries = Map.of(entrants, line => (line, known.get(line) else winnings(record, line)))
  draw(seed, entries) == record
}

pub fn winnings(record: [Turn], line: Line) -> Ranking {
  record.filter_map(turn => if turn.line == line and turn.outcome is :won(item) {
    item
  } else {
    none
  })
}
