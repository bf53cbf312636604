test "an item goes on down the record, past those who didn't rank it, and then round again" {
  record = [
    Turn { line: [1, 2], outcome: :won(8) },
    Turn { line: [1, 3], outcome: :won(7) },
    Turn { line: [1, 4], outcome: :won(9) },
    Turn { line: [1, 5], outcome: :passed },
    Turn { line: [1, 3], outcome: :won(6) },
    Turn { line: [1, 6], outcome: :reserve },
  ]
  var entries: Entries = Map()
  entries[[1, 2]] = [8, 7]
  entries[[1, 3]] = [7, 6]
  entries[[1, 4]] = [9]
  entries[[1, 5]] = [7]
  entries[[1, 6]] = [6, 7]

  expect next_keeper(record, entries, 7, [3]) == 5
  expect next_keeper(record, entries, 7, [3, 5]) == 6
  expect next_keeper(record, entries, 7, [3, 5, 6]) == 2
  expect next_keeper(record, entries, 7, [3, 5, 6, 2]) is none
}
