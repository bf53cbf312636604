// How far each item has got, so that the historian can tell when she's finished.
import fields
import server/backend { Staff }
import server/members { Members }
import ./handover
import ./state { State, database }

pub table Stage   | label: Str {
  awaiting_answer | "Awaiting an answer"
  to_be_sent      | "To be sent"
  on_the_way      | "On the way"
  received        | "Received"
  remaining       | "Remaining with you"
}

// While an item awaits an answer, `deadline` is none only if its keeper's account is disabled.
pub data Row {
  key number: Int,
  title: Text,
  stage: Stage,
  keeper: Text?,
  keepers_number: Int?,  // in the tree
  holder: Text,
  deadline: Moment?,
}

pub Row is fields.Fields

export query list(staff: Staff) -> List<Row> { rows(staff, database.state(), database.members()) }

// privacy.stet covers this and not `list`, so put any new logic here.
pub fn rows(_historian: Staff, db: State, accounts: Members) -> List<Row> {
  db.items.all().to_map().map((number, item) => {
    custody = db.custody.get(number)
    Row {
      number,
      title: item.description.title,
      stage: stage_of(db, number),
      keeper: custody?.keeper.map(person => handover.name_of(db, :relative(person))),
      keepers_number: custody?.keeper,
      holder: handover.name_of(db, db.holder(number)),
      deadline: if custody is some(held) and not db.is_keeper_disabled(held, accounts) {
        db.deadline(held)
      } else {
        none
      },
    }
  })
}

fn stage_of(db: State, item: Int) -> Stage {
  if db.is_in_place(item) {
    return if db.holder(item) is :historian { :remaining } else { :received }
  }

  if db.recipient(item) is none { return :awaiting_answer }
  if db.delivery(item).mark is :sent { :on_the_way } else { :to_be_sent }
}
