// The draw itself. Its only luck is the seed, so the server makes it with this code, and a
// relative's browser checks it with the same.
import ./ranking { Ranking }
import ./tree { Line }
import ./turns { Turn, next_drawn }

// Each entrant's ranking, by the line that they enter through.
pub type Entries = Map<Line, Ranking>

pub fn draw(seed: Str, entries: Entries) -> List<Turn> {
  claim gives_each_item_once(result)
  claim follows_rankings(entries, result)
  claim leaves_nothing_wanted(entries, result)

  var record = List<Turn>(), hat = entries.keys(), given = Set<Int>()
  while entries.any((_, wanted) => best_left(wanted, given) is not none) {
    invariant every item: Int { given.has(item) == is_won_before(record, record.size, item) }
    invariant gives_each_item_once(record)
    invariant follows_rankings(entries, record)

    line = next_drawn(seed, hat, record)
    wanted = entries.get(line) else panic("only an entrant is drawn")
    if best_left(wanted, given) is some(item) {
      given.add(item)
      record.push(Turn { line, outcome: :won(item) })
    } else {
      hat.retain(other => other != line)
      record.push(Turn { line, outcome: :passed })
    }
  }

  add_reserves(seed, hat, edit record)
  record
}

fn best_left(wanted: Ranking, given: Set<Int>) -> Int? {
  wanted.first_where(item => not given.has(item))
}

// Draws everyone who hasn't been drawn yet, so that a declined item never needs a second draw.
fn add_reserves(seed: Str, entrants: [Line], edit record: List<Turn>) {
  claim adds_only_reserves(old record, record)

  var waiting = entrants.filter(line => not record.any(turn => turn.line == line))
  while not waiting.is_empty() {
    invariant adds_only_reserves(old record, record)

    line = next_drawn(seed, waiting, record)
    waiting.retain(other => other != line)
    record.push(Turn { line, outcome: :reserve })
  }
}

// Whether `record` is the draw that this seed gives. That can be told without anyone's ranking,
// since the draw comes out the same if each entrant ranks just what they won, in that order. Any
// ranking in `known` is used in full, which also checks that its owner got what they were due.
pub fn is_faithful(seed: Str, entrants: [Line], record: [Turn], known: Entries) -> Bool {
  entries = Map.of(entrants, line => (line, known.get(line) else winnings(record, line)))
  draw(seed, entries) == record
}

pub fn winnings(record: [Turn], line: Line) -> Ranking {
  record.filter_map(turn => if turn.line == line and turn.outcome is :won(item) {
    item
  } else {
    none
  })
}

// ## What's proved

spec fn is_won_before(record: [Turn], end: Int, item: Int) -> Bool {
  any index in 0..record.size { index < end and record[index].outcome == :won(item) }
}

spec fn gives_each_item_once(record: [Turn]) -> Bool {
  every index in 0..record.size {
    if record[index].outcome is :won(item) { not is_won_before(record, index, item) }
  }
}

// Each winner ranked their item, and all that they ranked above it had already gone. Nobody passes
// while anything on their list is left.
spec fn follows_rankings(entries: Entries, record: [Turn]) -> Bool {
  every index in 0..record.size {
    match record[index].outcome {
      :won(item) => entries.get(record[index].line) is some(wanted)
        and wanted.find(item) is some(rank)
        and every higher in 0..rank { is_won_before(record, index, wanted[higher]) }
      :passed => entries.get(record[index].line) is some(wanted)
        and every item in wanted { is_won_before(record, index, item) }
      :reserve => true
    }
  }
}

spec fn leaves_nothing_wanted(entries: Entries, record: [Turn]) -> Bool {
  every _, wanted in entries {
    every item in wanted { is_won_before(record, record.size, item) }
  }
}

spec fn adds_only_reserves(shorter: [Turn], longer: [Turn]) -> Bool {
  shorter.size <= longer.size and every index in 0..longer.size {
    if index < shorter.size {
      identical(longer[index], shorter[index])
    } else {
      longer[index].outcome is :reserve
    }
  }
}
