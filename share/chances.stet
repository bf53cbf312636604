// How chances divide along the tree. An entrant is given as the line that they enter through.
import ./tree { Line }

// Someone who takes part beside their own descendants counts as one more line at their fork. This
// number stands for that line, and no person has it.
pub const in_person = 0

// The way from the shared ancestors to an entrant. No entrant's path is the start of another's.
pub fn path_of(entrant: Line) -> Line {
  claim result.size == entrant.size + 1 and result[..entrant.size] == entrant
  claim result.last() == in_person

  entrant + [in_person]
}

pub fn passes_through(path: [Int], line: [Int]) -> Bool {
  claim result == (line.size <= path.size and every step, person in line { path[step] == person })

  line.size <= path.size and path[..line.size] == line
}

// The lines into which `line` forks, leaving out those with nobody taking part.
pub fn lines_below(entrants: [Line], line: [Int]) -> List<Line> {
  claim every fork: Line { result.has(fork) == is_line_below(entrants, line, fork) }
  claim result.is_empty() == every entrant in entrants { not passes_through(entrant, line) }

  // A line is listed once, however many entrants it has.
  claim result.all_distinct(fork => fork)

  var below = Set<Line>()
  for done, entrant in entrants {
    invariant below.is_empty()
      == every other in entrants[..done] { not passes_through(other, line) }
    invariant every fork: Line {
      below.has(fork) == is_line_below(entrants[..done], line, fork)
    }

    if passes_through(entrant, line) { below.add(path_of(entrant)[..line.size + 1]) }
  }

  below.into_list().sorted()
}

// At a fork, the chance is divided so many `ways`, which leaves `line` with a chance of 1 in
// `one_in`.
pub data Share { line: Line, ways: Int, one_in: Int }

// Follows a chance down from the shared ancestors, for as long as the path has someone taking part.
pub fn trace_down(entrants: [Line], path: Line) -> List<Share> {
  claim divides_equally(entrants, path, result)

  // An entrant's trace goes all the way down to them.
  claim every entrant in entrants {
    if path == entrant + [in_person] { result.size == entrant.size }
  }

  var shares = List<Share>(), one_in = 1
  for depth in 1..path.size {
    invariant shares.size == depth - 1

    below = lines_below(entrants, path[..depth])
    line: Line = path[..depth + 1]
    if not below.has(line) { break }
    one_in *= below.size
    shares.push(Share { line, ways: below.size, one_in })
  }

  shares
}

// A line's part of the whole, which runs from 0 to 1.
pub data Slice { line: Line, start: F64, one_in: Int }

// Every line that has someone taking part, down to each entrant's own path.
pub fn slices(entrants: [Line]) -> List<Slice> {
  slices_below(entrants, Slice { line: [], start: 0.0, one_in: 1 })
}

// allow(may-not-terminate): each call goes one step further along an entrant's path.
fn slices_below(entrants: [Line], parent: Slice) -> List<Slice> {
  below = lines_below(entrants, parent.line)
  one_in = parent.one_in * below.size
  var found = List<Slice>()
  for index, line in below {
    slice = Slice { line, start: parent.start + F64(index) / F64(one_in), one_in }
    found.push(slice)
    found.append(slices_below(entrants, slice))
  }

  found
}

// ## What's proved

// Whether `fork` is one step further than `line`, along the path of some entrant.
pub spec fn is_line_below(entrants: [Line], line: [Int], fork: [Int]) -> Bool {
  any entrant in entrants {
    passes_through(entrant, line) and fork == (entrant + [in_person])[..line.size + 1]
  }
}

// Each share is the one above it, divided by the number of lines there with someone taking part.
spec fn divides_equally(entrants: [Line], path: [Int], shares: [Share]) -> Bool {
  every index, share in shares {
    above = if index == 0 { 1 } else { shares[index - 1].one_in }
    index + 2 <= path.size
      and share.line == path[..index + 2]
      and is_line_below(entrants, path[..index + 1], share.line)
      and share.ways == lines_below(entrants, path[..index + 1]).size
      and share.one_in == above * share.ways
  }
}
