// The historian records the family tree.
import calls { Edit, Seen }
import server/backend { Staff, Tx }
import ../share/tree { Name, Person, Years, max_generations }
import ./changes
import ./schedule
import ./state { State }

// A person as the historian's form has them. Each parent is a number, in the text that a
// searchable select gives.
pub data Details {
  name: Name,
  years: Years = "",
  parent: Text? = none,
  second_parent: Text? = none,
}

fn Details.new(person: Person) -> Details {
  Details {
    name: person.name,
    years: person.years,
    parent: person.parents.get(0).map(number => "{number}"),
    second_parent: person.parents.get(1).map(number => "{number}"),
  }
}

export query details(_historian: Staff, db: State, number: Int) -> Details {
  Details(find(db, number))
}

// Returns the new person's number. The shared ancestors are the one entry with no parent.
export mutation add(_historian: Staff, edit db: State, edit tx: Tx, details: Details) -> Int {
  schedule.check_not_closed(db, tx.now)
  db.last_person += 1
  save(edit db, edit tx, db.last_person, details)
  db.last_person
}

export mutation update(
  _historian: Staff,
  edit db: State,
  edit tx: Tx,
  number: Int,
  change: Edit<Details>,
) -> Details {
  schedule.check_not_closed(db, tx.now)
  save(edit db, edit tx, number, change.over(Details(find(db, number))))
  Details(find(db, number))
}

export mutation remove(
  _historian: Staff,
  edit db: State,
  edit tx: Tx,
  number: Int,
  seen_label: Seen<Text>,
) {
  schedule.check_not_closed(db, tx.now)
  person = find(db, number)
  seen_label.check_unchanged(person.label())
  if not db.tree().children_of(number).is_empty() {
    fail calls.invalid("{person.name} has children in the tree. Move or remove them first.")
  }

  if db.account_of(number) is not none {
    fail calls.invalid("{person.name} has an account. Take back their place first.")
  }

  changes.record(edit db, edit tx, :person(number, person, none))
  db.people.remove(number)
}

pub fn find(db: State, number: Int) -> Person {
  db.people.get(number) else fail calls.not_found("That person is no longer in the tree.")
}

fn save(edit db: State, edit tx: Tx, number: Int, details: Details) {
  person = Person { name: details.name, years: details.years, parents: chosen_parents(db, details) }
  earlier = db.people.get(number)
  if earlier == person { return }
  changes.record(edit db, edit tx, :person(number, earlier, person))
  db.people.put(number, person)
  if db.tree().is_sound() { return }

  if person.parents.is_empty() {
    fail calls.invalid(
      "The tree already has its shared ancestors, so everyone else needs a parent."
    )
  }

  fail calls.invalid(
    "That would make someone their own ancestor, or the tree more than {max_generations} generations deep."
  )
}

fn chosen_parents(db: State, details: Details) -> List<Int> {
  var parents = List<Int>()
  for choice in [details.parent, details.second_parent] {
    text = choice else continue
    parent = text.to_int() else fail calls.invalid("Choose a parent from the list.")
    if not db.people.has(parent) { fail calls.invalid("That parent is no longer in the tree.") }
    if parents.has(parent) { fail calls.invalid("Choose two different parents.") }
    parents.push(parent)
  }

  parents
}
