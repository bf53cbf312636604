// Who gets an item that has been declined.
import ./lottery { Entries }
import ./tree { end_of }
import ./turns { Turn }

// Returns the next person drawn who ranked the item and hasn't declined it. The search begins at
// the turn in which it was won, and from the end of the record goes round to the beginning.
pub fn next_keeper(record: [Turn], entries: Entries, item: Int, declined_by: [Int]) -> Int? {
  claim if result is some(next) {
    not declined_by.has(next)
      and record.any(
        turn => end_of(turn.line) == next and entries.get(turn.line)?.has(item) == true
      )
  }

  // An item isn't left without a keeper while anyone who ranked it is still willing.
  claim if result is none {
    every turn in record {
      entries.get(turn.line)?.has(item) != true or declined_by.has(end_of(turn.line))
    }
  }

  won_at = record.find_where(turn => turn.outcome == :won(item))
    else panic("only an item that was won can be declined")
  for turn in record[won_at..] + record[..won_at] {
    person = end_of(turn.line)
    if entries.get(turn.line)?.has(item) == true and not declined_by.has(person) { return person }
  }

  none
}
