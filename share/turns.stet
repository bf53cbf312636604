// The record of the draw is a list of turns. This says whose turn comes next.
import codec
import json { Json }
import sha256
import ./chances { lines_below, passes_through, path_of }
import ./tree { Line, above, line_key }

pub type Outcome =
  | won(Int)  // They became the keeper of this item.
  | passed    // Nothing on their list was left, so their line kept its turn.
  | reserve   // They were drawn after the last item had gone, in case one is declined.

// `line` is the entrant who was drawn.
pub data Turn { line: Line, outcome: Outcome }

// The whole record is for the family to read.
pub Turn is Json
pub Outcome is Json

// How many turns have been used by those in a line.
pub fn turns_had(earlier: [Turn], line: [Int]) -> Int {
  earlier.count(turn => turn.outcome is not :passed and passes_through(path_of(turn.line), line))
}

// Goes down from the shared ancestors, taking one line at each fork, until it reaches an entrant.
pub fn next_drawn(seed: Str, entrants: [Line], earlier: [Turn]) -> Line {
  require not entrants.is_empty()

  var path: Line = []
  loop {
    path = choose_line(seed, lines_below(entrants, path), earlier) else return above(path)
  }
}

// Lines that have had more turns sit out. Of the rest, the one with the lowest ticket is taken.
fn choose_line(seed: Str, lines: [Line], earlier: [Turn]) -> Line? {
  claim (result is none) == lines.is_empty()
  claim if result is some(taken) {
    lines.has(taken)
      and every other in lines { turns_had(earlier, taken) <= turns_had(earlier, other) }
  }

  number = turns_had(earlier, []) + 1
  lines.min_by(line => (turns_had(earlier, line), ticket(seed, number, line)))
}

// Each line has a new ticket for each turn. A pass doesn't use up a turn, so the tickets stay as
// they were, and the turn goes to the nearest relative who is due one.
fn ticket(seed: Str, turn_number: Int, line: Line) -> Text {
  codec.hex(sha256.sha256("{seed}/{turn_number}/{line_key(line)}"))
}

// The round that a turn of the record is in. A round gives one turn to each branch at the tree's
// first fork.
pub fn round_of(entrants: [Line], record: [Turn], index: Int) -> Int {
  turns_had(record[..index], branch_of(entrants, record[index].line)) + 1
}

// An entrant's line, as far as the first fork at which it has a rival.
pub fn branch_of(entrants: [Line], entrant: Line) -> Line {
  chances.trace_down(entrants, path_of(entrant)).first_where(share => share.ways > 1)?.line
    else entrant
}
