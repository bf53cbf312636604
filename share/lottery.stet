// The draw itself. Its only luck is the seed, so the server makes it with this code, and a
// relative's browser checks it with the same.
import ./chances { passes_through }
import ./ranking { Ranking }
import ./tree { Line }
import ./turns { Turn, goes_before, line_at, next_drawn, turns_used }

// Each entrant's ranking, by the line that they enter through.
pub type Entries = Map<Line, Ranking>

pub fn draw(seed: Str, entries: Entries) -> List<Turn> {
  claim gives_each_item_once(result)
  claim follows_rankings(entries, result)
  claim leaves_nothing_wanted(entries, result)
  claim follows_seed(seed, entries, result)
  claim winning_lines_sit_out(entries, result)
  claim draws_everyone(entries, result)
  claim reserves_come_last(result)

  var record = List<Turn>(), hat = entries.keys(), given = Set<Int>()
  while entries.any((_, wanted) => best_left(wanted, given) is not none) {
    invariant every item: Int { given.has(item) == is_won_before(record, record.size, item) }
    invariant gives_each_item_once(record)
    invariant follows_rankings(entries, record)
    invariant every turn in record { turn.outcome is not :reserve }
    invariant every entrant: Line { hat.has(entrant) == is_in_hat(entries, record, entrant) }
    invariant follows_seed(seed, entries, record)

    line = next_drawn(seed, hat, record)
    wanted = entries.get(line) else panic("only an entrant is drawn")
    if best_left(wanted, given) is some(item) {
      given.add(item)
      record.push(Turn { line, outcome: :won(item) })
    } else {
      hat.retain(other => other != line)
      record.push(Turn { line, outcome: :passed })
    }
  }

  add_reserves(seed, hat, edit record)
  proof seed_makes_winners_sit_out(seed, entries, record)
  record
}

fn best_left(wanted: Ranking, given: Set<Int>) -> Int? {
  wanted.first_where(item => not given.has(item))
}

// Draws everyone who hasn't been drawn yet, so that a declined item never needs a second draw.
fn add_reserves(seed: Str, entrants: [Line], edit record: List<Turn>) {
  claim adds_only_reserves(old record, record)
  claim every entrant in entrants { is_drawn(record, entrant) }
  claim every index in (old record).size..record.size {
    is_next_reserve(seed, entrants, record[..index], record[index].line)
  }

  var waiting = entrants.filter(line => not record.any(turn => turn.line == line))
  while not waiting.is_empty() {
    invariant adds_only_reserves(old record, record)
    invariant every entrant: Line {
      waiting.has(entrant) == (entrants.has(entrant) and not is_drawn(record, entrant))
    }

    invariant every index in (old record).size..record.size {
      is_next_reserve(seed, entrants, record[..index], record[index].line)
    }

    line = next_drawn(seed, waiting, record)
    waiting.retain(other => other != line)
    record.push(Turn { line, outcome: :reserve })
  }
}

// Whether `record` is the draw that this seed gives. That can be told without anyone's ranking,
// since the draw comes out the same if each entrant ranks just what they won, in that order. Any
// ranking in `known` is used in full, which also checks that its owner got what they were due.
pub fn is_faithful(seed: Str, entrants: [Line], record: [Turn], known: Entries) -> Bool {
  entries = Map.of(entrants, line => (line, known.get(line) else winnings(record, line)))
  draw(seed, entries) == record
}

pub fn winnings(record: [Turn], line: Line) -> Ranking {
  record.filter_map(turn => if turn.line == line and turn.outcome is :won(item) {
    item
  } else {
    none
  })
}

// ## What's proved

spec fn is_won_before(record: [Turn], end: Int, item: Int) -> Bool {
  any index in 0..record.size { index < end and record[index].outcome == :won(item) }
}

spec fn gives_each_item_once(record: [Turn]) -> Bool {
  every index in 0..record.size {
    if record[index].outcome is :won(item) { not is_won_before(record, index, item) }
  }
}

// Each winner ranked their item, and all that they ranked above it had already gone. Nobody passes
// while anything on their list is left.
spec fn follows_rankings(entries: Entries, record: [Turn]) -> Bool {
  every index in 0..record.size {
    match record[index].outcome {
      :won(item) => entries.get(record[index].line) is some(wanted)
        and wanted.find(item) is some(rank)
        and every higher in 0..rank { is_won_before(record, index, wanted[higher]) }
      :passed => entries.get(record[index].line) is some(wanted)
        and every item in wanted { is_won_before(record, index, item) }
      :reserve => true
    }
  }
}

spec fn leaves_nothing_wanted(entries: Entries, record: [Turn]) -> Bool {
  every _, wanted in entries {
    every item in wanted { is_won_before(record, record.size, item) }
  }
}

spec fn is_drawn(record: [Turn], entrant: Line) -> Bool {
  any turn in record { turn.line == entrant }
}

spec fn draws_everyone(entries: Entries, record: [Turn]) -> Bool {
  every entrant, _ in entries { is_drawn(record, entrant) }
}

// So nobody's turn is spent on being a reserve while there's still something to win.
spec fn reserves_come_last(record: [Turn]) -> Bool {
  every index in 1..record.size {
    if record[index - 1].outcome is :reserve { record[index].outcome is :reserve }
  }
}

spec fn is_in_hat(entries: Entries, earlier: [Turn], entrant: Line) -> Bool {
  entries.has(entrant)
    and every turn in earlier { turn.line != entrant or turn.outcome is not :passed }
}

// Someone who has passed isn't drawn again, and a reserve is someone who hasn't been drawn at all.
spec fn may_be_drawn(entries: Entries, earlier: [Turn], entrant: Line, as_reserve: Bool) -> Bool {
  is_in_hat(entries, earlier, entrant) and not (as_reserve and is_drawn(earlier, entrant))
}

spec fn is_due(seed: Str, entries: Entries, earlier: [Turn], turn: Turn) -> Bool {
  as_reserve = turn.outcome is :reserve
  may_be_drawn(entries, earlier, turn.line, as_reserve) and every rival, _ in entries {
    if may_be_drawn(entries, earlier, rival, as_reserve) {
      goes_before(seed, earlier, turn.line, rival)
    }
  }
}

// Each turn goes to whoever the tickets and the earlier turns pick.
spec fn follows_seed(seed: Str, entries: Entries, record: [Turn]) -> Bool {
  every index in 0..record.size { is_due(seed, entries, record[..index], record[index]) }
}

// Whatever the tickets are, nobody wins while a line that has had fewer turns, at any fork above
// them, has someone who still wants something.
spec fn winning_lines_sit_out(entries: Entries, record: [Turn]) -> Bool {
  every index, turn in record {
    every rival, wanted in entries {
      if turn.outcome is :won(_) and any item in wanted { not is_won_before(record, index, item) } {
        is_never_ahead(record[..index], turn.line, rival)
      }
    }
  }
}

spec fn is_never_ahead(earlier: [Turn], winner: Line, rival: Line) -> Bool {
  every depth in 0..=winner.size {
    if passes_through(rival, winner[..depth]) {
      turns_used(earlier, line_at(winner, depth)) <= turns_used(earlier, line_at(rival, depth))
    }
  }
}

spec fn is_next_reserve(seed: Str, entrants: [Line], earlier: [Turn], line: Line) -> Bool {
  entrants.has(line) and not is_drawn(earlier, line) and every rival in entrants {
    is_drawn(earlier, rival) or goes_before(seed, earlier, line, rival)
  }
}

spec fn adds_only_reserves(shorter: [Turn], longer: [Turn]) -> Bool {
  shorter.size <= longer.size and every index in 0..longer.size {
    if index < shorter.size {
      identical(longer[index], shorter[index])
    } else {
      longer[index].outcome is :reserve
    }
  }
}

proof fn seed_makes_winners_sit_out(seed: Str, entries: Entries, record: [Turn]) {
  require follows_rankings(entries, record), follows_seed(seed, entries, record)
  claim winning_lines_sit_out(entries, record)

  prove every index, turn in record {
    every rival, wanted in entries {
      if turn.outcome is :won(_) and any item in wanted { not is_won_before(record, index, item) } {
        is_never_ahead(record[..index], turn.line, rival)
      }
    }
  } by {
    // Someone who still wants something can't have passed.
    prove is_in_hat(entries, record[..index], rival)
    prove goes_before(seed, record[..index], turn.line, rival)
  }
}
