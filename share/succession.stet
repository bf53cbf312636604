// Who gets an item that has been declined, or has lapsed.
import ./lottery { Entries }
import ./tree { end_of }
import ./turns { Turn }

// Returns the next person drawn who ranked the item and hasn't had it. The search begins at
// the turn in which it was won, and from the end of the record goes round to the beginning.
pub fn next_keeper(record: [Turn], entries: Entries, item: Int, former_keepers: [Int]) -> Int? {
  claim if result is some(next) {
    not former_keepers.has(next)
      and record.any(turn => turn.line.last() == next and entries.get(turn.line)?.has(item) == true)
  }

  // Nobody who is willing is passed over for someone who was drawn after them.
  claim if result is some(next) {
    any index, turn in record {
      turn.line.last() == next and is_next_willing(record, entries, item, former_keepers, index)
    }
  }

  // An item isn't left without a keeper while anyone who ranked it is still willing.
  claim if result is none {
    every turn in record { not is_willing(entries, item, former_keepers, turn) }
  }

  won_at = record.find_where(turn => turn.outcome == :won(item))
    else panic("only an item that was won can pass on")
  prove is_first_win(record, item, won_at)
  for passed_over, turn in record[won_at..] + record[..won_at] {
    invariant every index, skipped in record {
      if turns_after(record, won_at, index) < passed_over {
        not is_willing(entries, item, former_keepers, skipped)
      }
    }

    spec index = if won_at + passed_over < record.size {
      won_at + passed_over
    } else {
      won_at + passed_over - record.size
    }

    prove identical(record[index], turn)
    person = end_of(turn.line)
    if entries.get(turn.line)?.has(item) == true and not former_keepers.has(person) {
      prove is_next_willing(record, entries, item, former_keepers, index)
      return person
    }
  }

  none
}

// ## What's proved

spec fn is_willing(entries: Entries, item: Int, former_keepers: [Int], turn: Turn) -> Bool {
  entries.get(turn.line)?.has(item) == true
    and turn.line.last() is some(person)
    and not former_keepers.has(person)
}

// Whether the turn at `index` is the first with someone willing, from that in which `item` was won.
spec fn is_next_willing(
  record: [Turn],
  entries: Entries,
  item: Int,
  former_keepers: [Int],
  index: Int,
) -> Bool {
  require 0 <= index < record.size

  is_willing(entries, item, former_keepers, record[index]) and any won in 0..record.size {
    is_first_win(record, item, won) and every other, skipped in record {
      if turns_after(record, won, other) < turns_after(record, won, index) {
        not is_willing(entries, item, former_keepers, skipped)
      }
    }
  }
}

spec fn is_first_win(record: [Turn], item: Int, index: Int) -> Bool {
  record.get(index)?.outcome == :won(item)
    and every earlier in 0..index { record[earlier].outcome != :won(item) }
}

// How far `index` is after `start`, going round from the end of the record to its beginning.
spec fn turns_after(record: [Turn], start: Int, index: Int) -> Int {
  if index >= start { index - start } else { index + record.size - start }
}
