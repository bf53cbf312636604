// Builds a tree from each person's parents. People are numbered from 1.
fn tree_of(parents: [List<Int>]) -> Tree {
  var tree = Tree {}
  for index, theirs in parents {
    tree.people[index + 1] = Person { name: "Someone", parents: theirs }
  }

  tree
}

test "a child of two cousins has two lines, and so has each of their children" {
  tree = tree_of([[], [1], [1], [2], [3], [5, 4], [6]])
  expect tree.is_sound()
  expect tree.lines_to(4) == [[1, 2, 4]]
  expect tree.lines_to(7) == [[1, 3, 5, 6, 7], [1, 2, 4, 6, 7]]
  expect tree.children_of(each(4, 5)) == [6]
  expect tree.lines_to(8).is_empty()
}

test "a tree has one top, no missing parent and no loop" {
  expect tree_of([]).is_sound()
  expect tree_of([[], [3], [1]]).is_sound()
  expect not tree_of([[], []]).is_sound()
  expect not tree_of([[], [1, 9]]).is_sound()
  expect not tree_of([[], [2]]).is_sound()
  expect not tree_of([[], [1, 3], [2]]).is_sound()
}

test "a tree has up to twelve generations" {
  generations = each(12, 13)
  var parents: List<List<Int>> = [[]]
  for parent in 1..generations { parents.push([parent]) }
  expect tree_of(parents).is_sound() == (generations == 12)
}

// The most generations above someone, counting their own. A loop or a missing parent gives over
// four.
fn depth_of(parents: [List<Int>], person: Int, so_far: Int) -> Int {
  theirs = parents.get(person - 1) else return 5
  if so_far > 4 { return so_far }
  theirs.map(parent => depth_of(parents, parent, so_far + 1)).max() else so_far
}

test "every family of four is sound just when it has one top, and everyone leads back to that" {
  set_time_limit(2m)

  // There's no person 5.
  choices: List<List<Int>> = [
    [],
    [1],
    [2],
    [3],
    [4],
    [1, 2],
    [1, 3],
    [1, 4],
    [2, 3],
    [2, 4],
    [3, 4],
    [1, 5],
  ]
  for code in 0..Int(choices.size).pow(4) {
    parents =
      List.filled_by(4, index => copy choices[code / Int(choices.size).pow(index) % choices.size])
    leads_back = every person in 1..=4 { depth_of(parents, person, 1) <= 4 }
    expect tree_of(parents).is_sound()
      == (leads_back and parents.count(theirs => theirs.is_empty()) == 1)
  }
}
