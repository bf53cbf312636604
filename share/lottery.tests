import ./chances { Child, entrants_from, path_of }

type Wish = Int where 1 <= it <= 9

// Each entrant wants their own list, if there is one, and the others want everything.
pub fn entries_from(descents: [List<Child>], wishes: [List<Wish>]) -> Entries {
  var entries: Entries = Map()
  for index, line in entrants_from(descents) {
    wanted: Ranking = wishes.get(index)?.map(it => Int(it)) else [1, 2, 3, 4, 5, 6, 7, 8, 9]
    entries[line] = Set.of(wanted).into_list()
  }

  entries
}

fn all_wanting(entrants: [Line], wanted: Ranking) -> Entries {
  Map.of(entrants, line => (line, wanted))
}

fn wins_under(record: [Turn], line: [Int]) -> Int {
  start = "{tree.line_key(line)}."
  record.count(
    turn => turn.outcome is :won(_) and "{tree.line_key(turn.line)}.0.".starts_with(start)
  )
}

test "a branch of one wins as many items as a branch of twelve" (seed: Text) {
  var entrants: List<Line> = [[1, 3, 30]]
  for cousin in 10..22 { entrants.push([1, 2, cousin]) }
  record = draw(seed, all_wanting(entrants, [1, 2, 3, 4, 5, 6]))
  expect wins_under(record, [1, 3]) == 3 and wins_under(record, [1, 2]) == 3
  expect List.filled_by(6, index => turns.round_of(entrants, record, index)) == [1, 1, 2, 2, 3, 3]
  expect record.count(turn => turn.outcome is :reserve) == 9
}

test "over many seeds, each entrant is drawn first as often as their trace says" {
  entrants: List<Line> = [[1, 2, 5], [1, 2, 5, 10], [1, 2, 6], [1, 3, 8, 11], [1, 4, 9]]
  firsts = List.filled_by(6_000, seed => next_drawn("{seed}", entrants, []))

  // Each count is allowed three of its standard deviations, or a little more.
  for index, expected in [500, 500, 1_000, 2_000, 2_000] {
    count: Int = firsts.count(line => line == entrants[index])
    expect F64((count - expected).abs()) < 3.0 * F64(expected).sqrt()
  }
}

test "over many seeds, three branches come in each order equally often, in each round afresh" {
  set_time_limit(2m)
  entries = all_wanting([[1, 2, 5], [1, 2, 6], [1, 2, 7], [1, 3], [1, 4]], [1, 2, 3, 4])
  var counts = Map<List<Int>, Int>()
  for seed in 0..3_600 {
    counts.get_or_insert(draw("{seed}", entries)[..4].map(turn => turn.line[1]), 0) += 1
  }

  // The first round has six orders, and any of the three may begin the second. So each count should
  // be near 200, with a standard deviation of 14.
  expect counts.size == 18 and counts.all((_, count) => (count - 200).abs() < 42)
}

test "more cousins in a branch never change which branch is drawn" (
  seed: Text,
  descents: List<List<Child>>,
) {
  entrants = entrants_from(descents)
  one_each = Set.of(entrants.map(line => line[..2].list())).into_list()
  expect branches_drawn(seed, entrants) == branches_drawn(seed, one_each)
}

fn branches_drawn(seed: Str, entrants: [Line]) -> List<Int> {
  record = draw(seed, all_wanting(entrants, [1, 2, 3, 4, 5, 6, 7]))
  record.filter(turn => turn.outcome is :won(_)).map(turn => turn.line[1])
}

test "at no fork does a line win again while one with fewer wins still wants something" (
  seed: Text,
  descents: List<List<Child>>,
  wishes: List<List<Wish>>,
) {
  entries = entries_from(descents, wishes)
  record = draw(seed, entries)
  for index, turn in record {
    if turn.outcome is not :won(_) { continue }
    earlier = record[..index]
    for rival, wanted in entries {
      if rival == turn.line or wanted.all(item => earlier.any(it => it.outcome == :won(item))) {
        continue
      }

      (ours, theirs) = (path_of(turn.line), path_of(rival))
      var fork = 0
      while ours[fork] == theirs[fork] { fork += 1 }
      expect wins_under(earlier, ours[..fork + 1]) <= wins_under(earlier, theirs[..fork + 1])
    }
  }
}

test "cousins with nothing left to want don't cost their branch its place" (seed: Text) {
  var entries = all_wanting([[1, 2, 5], [1, 3, 8], [1, 4, 9]], [1, 2, 3])
  without_them = draw(seed, entries)
  for cousin in 10..16 { entries[[1, 2, cousin]] = [] }
  expect draw(seed, entries).filter(turn => turn.outcome is :won(_)) == without_them
}

test "everyone is drawn, and the record checks out with or without a ranking" (
  seed: Text,
  descents: List<List<Child>>,
  wishes: List<List<Wish>>,
) {
  entries = entries_from(descents, wishes)
  record = draw(seed, entries)
  expect is_faithful(seed, entries.keys().reversed(), record, Map())
  for line, wanted in entries {
    expect record.any(turn => turn.line == line)
    expect is_faithful(seed, entries.keys(), record, all_wanting([line], wanted))
  }
}

test "a record that's been tampered with doesn't check out" (seed: Text) {
  entrants: List<Line> = [[1, 2], [1, 3], [1, 4]]
  record = draw(seed, all_wanting(entrants, [1, 2]))
  var reordered = copy record, swapped = copy record
  reordered.swap(0, 1)
  expect not is_faithful(seed, entrants, reordered, Map())
  expect not is_faithful(seed, entrants, record[..2], Map())

  // Only the first winner can tell that they were given their second choice.
  swapped[0].outcome = :won(2)
  swapped[1].outcome = :won(1)
  expect is_faithful(seed, entrants, swapped, Map())
  expect not is_faithful(seed, entrants, swapped, all_wanting([record[0].line], [1, 2]))
}

expect draw("seed", Map()).is_empty()
