fn chance_of(entrants: [Line], entrant: Line) -> Int? {
  trace_down(entrants, path_of(entrant)).last()?.one_in
}

test "a branch of twelve has the same standing as a branch of one" {
  var entrants: List<Line> = [[1, 3, 30]]
  for cousin in 10..22 { entrants.push([1, 2, cousin]) }
  expect chance_of(entrants, [1, 3, 30]) == 2
  expect chance_of(entrants, [1, 2, 15]) == 24
}

test "a parent who takes part is one line beside each child's" {
  entrants: List<Line> = [[1, 2], [1, 2, 5], [1, 2, 6], [1, 3]]
  expect chance_of(entrants, [1, 2]) == 6 and chance_of(entrants, [1, 2, 6]) == 6
  expect chance_of(entrants, [1, 3]) == 2
}

test "with nobody taking part, there's nothing to divide" {
  expect slices([]).is_empty() and chance_of([], [1, 2]) is none
}

pub type Child = Int where 1 <= it <= 3

// Makes entrants from the child that each one's line takes in each generation. With so few children
// to take, lines often share their beginnings.
pub fn entrants_from(descents: [List<Child>]) -> List<Line> {
  var entrants = Set<Line>()
  for descent in descents {
    var line: Line = [1]
    for child in descent[..min(descent.size, 4)] { line.push(tree.end_of(line) * 10 + child) }
    if line.size > 1 { entrants.add(line) }
  }

  entrants.into_list()
}

test "the entrants' chances fill the whole, and each is what its trace says" (
  descents: List<List<Child>>,
) {
  entrants = entrants_from(descents)
  own_slices = slices(entrants).filter(slice => slice.line.last() == in_person)
  expect own_slices.size == entrants.size

  var filled = 0.0
  for slice in own_slices {
    expect trace_down(entrants, slice.line).last()?.one_in == slice.one_in
    expect (slice.start - filled).abs() < 1e-9
    filled += 1.0 / F64(slice.one_in)
  }

  expect entrants.is_empty() or (filled - 1.0).abs() < 1e-9
}
