// Builds a tree from each person's parents. People are numbered from 1.
fn tree_of(parents: [List<Int>]) -> Tree {
  var tree = Tree {}
  for index, theirs in parents {
    tree.people[index + 1] = Person { name: "Someone", parents: theirs }
  }

  tree
}

test "a child of two cousins has two lines, and so has each of their children" {
  tree = tree_of([[], [1], [1], [2], [3], [5, 4], [6]])
  expect tree.is_sound()
  expect tree.lines_to(4) == [[1, 2, 4]]
  expect tree.lines_to(7) == [[1, 3, 5, 6, 7], [1, 2, 4, 6, 7]]
  expect tree.children_of(each(4, 5)) == [6]
  expect tree.lines_to(8).is_empty()
}

test "a tree has one top, no missing parent and no loop" {
  expect tree_of([]).is_sound()
  expect tree_of([[], [3], [1]]).is_sound()
  expect not tree_of([[], []]).is_sound()
  expect not tree_of([[], [1, 9]]).is_sound()
  expect not tree_of([[], [2]]).is_sound()
  expect not tree_of([[], [1, 3], [2]]).is_sound()
}

test "a tree has up to twelve generations" {
  generations = each(12, 13)
  var parents: List<List<Int>> = [[]]
  for parent in 1..generations { parents.push([parent]) }
  expect tree_of(parents).is_sound() == (generations == 12)
}
