// The record of the draw, round by round.
import ../../share/tree { end_of }
import ../../share/turns { Turn, branch_of, round_of, turns_had }
import ../../src/family { Family }
import ../../src/items { Item }

// A turn that was passed has no number, since the next person drawn takes it.
data Row { key index: Int, number: Int?, turn: Turn }

pub view Rounds(everyone: Family, record: [Turn]) {
  live loaded_catalog = Server.items.list()
  live rounds = by_round(everyone, record)

  catalog = @loaded_catalog else return

  if record.is_empty() {
    <p class="empty">"Nobody entered, so every item remains with the historian."</p>
  }
  for heading, rows in @rounds {
    <div class="round">
      <h2>{heading}</h2>
      <ol>
        for row in rows {
          <TurnRow everyone={everyone} catalog={catalog} row={row}/>
        }
      </ol>
    </div>
  }
}

view TurnRow(everyone: Family, catalog: [Item], row: Row) {
  branch = branch_of(everyone.entrants, row.turn.line)

  <li class.muted={row.number is none}>
    <span class="rank">
      if row.number is some(number) { "{number}" }
    </span>
    <div>
      <span class="drawn">{everyone.tree.name_of(end_of(row.turn.line))}</span>
      <small>"{everyone.tree.name_of(end_of(branch))}'s branch"</small>
    </div>
    <div class="outcome">
      match row.turn.outcome {
        :won(number) => <a href="/items/{number}">
          {
            catalog.first_where(item => item.number == number)?.description.title
              else "No. {number}"
          }
        </a>
        :passed => "Nothing left on their list"
        :reserve => <span class="muted">"In reserve"</span>
      }
    </div>
  </li>
}

fn by_round(everyone: Family, record: [Turn]) -> Map<Text, List<Row>> {
  var rounds = Map<Text, List<Row>>()
  for index, turn in record {
    heading: Text = if turn.outcome is :reserve {
      "Reserves"
    } else {
      "Round {round_of(everyone.entrants, record, index)}"
    }

    number: Int? = if turn.outcome is :passed { none } else { turns_had(record[..index], []) + 1 }
    rounds.get_or_insert(heading, []).push(Row { index, number, turn })
  }

  rounds
}
