// The record of the draw is a list of turns. This says whose turn comes next.
import codec
import json { Json }
import sha256
import ./chances { in_person, lines_below, passes_through, path_of }
import ./tree { Line, above, line_key }

pub type Outcome =
  | won(Int)  // They became the keeper of this item.
  | passed    // Nothing on their list was left, so their line kept its turn.
  | reserve   // They were drawn after the last item had gone, in case one is declined.

// `line` is the entrant who was drawn.
pub data Turn { line: Line, outcome: Outcome }

// The whole record is for the family to read.
pub Turn is Json
pub Outcome is Json

// How many turns have been used by those in a line.
pub fn turns_had(earlier: [Turn], line: [Int]) -> Int {
  claim result == turns_used(earlier, line)

  earlier.count(turn => turn.outcome is not :passed and passes_through(path_of(turn.line), line))
}

// Goes down from the shared ancestors, taking one line at each fork, until it reaches an entrant.
pub fn next_drawn(seed: Str, entrants: [Line], earlier: [Turn]) -> Line {
  require not entrants.is_empty()
  claim entrants.has(result)
  claim every rival in entrants { goes_before(seed, earlier, result, rival) }

  var path: Line = []
  loop {
    invariant any entrant in entrants { is_in_line(entrant, path) }
    invariant every rival in entrants {
      every depth in 0..path.size {
        if passes_through(rival, path[..depth]) {
          beats(seed, earlier, path[..depth + 1], line_at(rival, depth))
        }
      }
    }

    lines = lines_below(entrants, path)
    path = choose_line(seed, lines, earlier) else {
      prove every entrant in entrants { not passes_through(entrant, path) }
      prove any entrant in entrants { path == entrant + [in_person] }
      return above(path)
    }
  }
}

// Lines that have had more turns sit out. Of the rest, the one with the lowest ticket is taken.
fn choose_line(seed: Str, lines: [Line], earlier: [Turn]) -> Line? {
  claim (result is none) == lines.is_empty()
  claim if result is some(taken) {
    lines.has(taken) and every other in lines { beats(seed, earlier, taken, other) }
  }

  number = turns_had(earlier, []) + 1
  lines.min_by(line => (turns_had(earlier, line), ticket(seed, number, line)))
}

// Each line has a new ticket for each turn. A pass doesn't use up a turn, so the tickets stay as
// they were, and the turn goes to the nearest relative who is due one.
fn ticket(seed: Str, turn_number: Int, line: Line) -> Text {
  codec.hex(sha256.sha256("{seed}/{turn_number}/{line_key(line)}"))
}

// The round that a turn of the record is in. A round gives one turn to each branch at the tree's
// first fork.
pub fn round_of(entrants: [Line], record: [Turn], index: Int) -> Int {
  turns_had(record[..index], side_of_first_fork(entrants, record[index].line)) + 1
}

// An entrant's line, as far as the first fork at which it has a rival.
pub fn branch_of(entrants: [Line], entrant: Line) -> Line {
  // A branch is named after whoever it ends with, who has to be the entrant or an ancestor.
  claim passes_through(entrant, result) and result.is_empty() == entrant.is_empty()

  entrant[..min(side_of_first_fork(entrants, entrant).size, entrant.size)]
}

// This ends with `in_person` if the entrant's first rivals are their own descendants.
fn side_of_first_fork(entrants: [Line], entrant: Line) -> Line {
  chances.trace_down(entrants, path_of(entrant)).first_where(share => share.ways > 1)?.line
    else entrant
}

// ## What's proved

// The line that an entrant is in, at the fork that comes after `depth` people.
pub spec fn line_at(entrant: [Int], depth: Int) -> [Int] {
  require 0 <= depth <= entrant.size

  (entrant + [in_person])[..depth + 1]
}

spec fn is_in_line(entrant: [Int], line: [Int]) -> Bool {
  line.size <= entrant.size + 1 and (entrant + [in_person])[..line.size] == line
}

pub spec fn turns_used(earlier: [Turn], line: [Int]) -> Int {
  earlier.count(turn => turn.outcome is :won(_) | :reserve and is_in_line(turn.line, line))
}

// How many entrants a line has plays no part in this.
spec fn beats(seed: Str, earlier: [Turn], ours: [Int], theirs: [Int]) -> Bool {
  turns_used(earlier, ours) <= turns_used(earlier, theirs)
    and if turns_used(earlier, ours) == turns_used(earlier, theirs) {
      has_lower_ticket(seed, turns_used(earlier, []) + 1, ours, theirs)
    }
}

// The conditions only leave out a line that's too long to fit in memory.
spec fn has_lower_ticket(seed: Str, number: Int, ours: [Int], theirs: [Int]) -> Bool {
  opaque

  if max(ours.size, theirs.size) <= Size.max_items() {
    if ticket(seed, number, ours) returns our_ticket
        and ticket(seed, number, theirs) returns their_ticket {
      our_ticket <= their_ticket
    }
  }
}

// Whether the line of `drawn` beats that of `rival`, at every fork that they share.
pub spec fn goes_before(seed: Str, earlier: [Turn], drawn: [Int], rival: [Int]) -> Bool {
  opaque

  every depth in 0..=drawn.size {
    if passes_through(rival, drawn[..depth]) {
      beats(seed, earlier, line_at(drawn, depth), line_at(rival, depth))
    }
  }
}
