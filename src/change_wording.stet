// How a listed change is put to the family.
import server/store { Table }
import ../share/catalog { Description }
import ../share/tree { Person }
import ./state { Change, Listed }

// What to call each person whom a change gives only by their number.
pub fn labels_for(change: Change, people: Table<Int, Person>) -> List<(Int, Text)> {
  mentioned: List<Int> = match change {
    :person(_, earlier, later) => (earlier?.parents else []) + (later?.parents else [])
    :place_given(person) | :place_taken_back(person) | :disabled(person) => [person]
    :item(_, _, _) | :photograph(_, _, _) => []
  }

  mentioned.filter_map(number => (number, (try people.get(number)).label()))
}

pub fn summary(listed: Listed) -> Text {
  match listed.change {
    :person(_, none, some(added)) => "Added {added.label()} to the tree"
    :person(_, some(edited), some(_)) => "Edited {edited.label()} in the tree"
    :person(_, some(removed), none) => "Removed {removed.label()} from the tree"
    :item(number, none, some(added)) => "Added item {number}, “{added.title}”"
    :item(number, some(edited), some(_)) => "Edited item {number}, “{edited.title}”"
    :item(number, some(removed), none) => "Removed item {number}, “{removed.title}”"
    :person(_, none, none) | :item(_, none, none) => panic("a change has an old value or a new one")
    :photograph(number, title, 1) => "Added a photograph of item {number}, “{title}”"
    :photograph(number, title, _) => "Replaced the photograph of item {number}, “{title}”"
    :place_given(person) => "Gave {label_of(listed, person)} a place"
    :place_taken_back(person) => "Took back {label_of(listed, person)}'s place"
    :disabled(person) => "Disabled {label_of(listed, person)}'s account"
  }
}

// The old and new values, with a line for each.
pub fn details(listed: Listed) -> List<Text> {
  match listed.change {
    :person(_, earlier, later) => compare(
      earlier.map(it => person_fields(listed, it)),
      later.map(it => person_fields(listed, it)),
    )
    :item(_, earlier, later) => compare(earlier.map(item_fields), later.map(item_fields))
    :photograph(_, _, _) | :place_given(_) | :place_taken_back(_) | :disabled(_) => []
  }
}

// What a mail says of an edit. It leaves out an item's story, which may be long.
pub fn edits(listed: Listed) -> List<Text> {
  match listed.change {
    :person(_, some(_), some(_)) => details(listed)
    :item(_, some(earlier), some(later)) =>
      compare(item_fields(earlier), item_fields(Description { ..later, story: earlier.story }))
    else => []
  }
}

// Each field's name and value.
type Fields = List<(Text, Text)>

fn person_fields(listed: Listed, person: Person) -> Fields {
  parents = person.parents.map(parent => label_of(listed, parent))
  [
    ("Name", person.name),
    ("Years", person.years),
    ("Parent", parents.get(0) else ""),
    ("Second parent", parents.get(1) else ""),
  ]
}

fn item_fields(item: Description) -> Fields {
  [("Title", item.title), ("Kind", item.kind.label), ("Dates", item.dates), ("Story", item.story)]
}

// Without the number, moving someone from one Rose to another would look like no change.
fn label_of(listed: Listed, person: Int) -> Text {
  (_, label) = listed.labels.first_where(((number, _)) => number == person)
    else panic("everyone who is mentioned has a label")
  has_namesake = listed.labels.any(((other, text)) => other != person and text == label)
  if has_namesake { "{label}, no. {person}" } else { label }
}

fn compare(earlier: Fields?, later: Fields?) -> List<Text> {
  (some(olds), some(news)) = (earlier, later) else {
    filled = (earlier else later else []).filter(((_, value)) => not value.is_empty())
    return filled.map(((field, value)) => "{field}: {quoted(value)}")
  }

  var lines = List<Text>()
  for index, (field, value) in olds {
    new_value = news[index].1
    if new_value != value {
      lines.push("{field}: changed from {quoted(value)} to {quoted(new_value)}")
    }
  }

  lines
}

fn quoted(value: Str) -> Text {
  if value.is_empty() { "nothing" } else { "“{value}”" }
}
