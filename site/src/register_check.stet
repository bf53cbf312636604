// Whether the register follows from the record. It goes by the names that the register shows, so
// where cousins share a name, a line passes if there's a right way to read it.
import ../../share/ranking { Ranking }
import ../../share/tree { Tree }
import ../../share/turns { Turn }
import ../../src/items { Item }
import ../../src/register { Entry }

pub table Fault  | reason: Str {
  misdescribed   | "The register doesn't have it just once, as the catalog describes it."
  never_won      | "Nobody won it, so it should have no keeper."
  not_its_winner | "Its first keeper isn't whoever won it."
  out_of_order   | "It didn't pass on in the record's order."
  passed_over    | "You ranked it, and were passed over."
}

// What a relative has to go on. `wanted` is empty unless they entered.
pub data Evidence { family_tree: Tree, record: List<Turn>, reader: Int?, wanted: Ranking }

pub data Finding { key number: Int, title: Text, fault: Fault }

pub fn findings(evidence: Evidence, catalog: [Item], entries: [Entry]) -> List<Finding> {
  described = Map.of(catalog, item => (item.number, item.description))
  var lines = Map<Int, List<Entry>>(), won_at = Map<Int, Int>()
  for entry in entries { lines.get_or_insert(entry.number, []).push(entry) }
  for index, turn in evidence.record {
    if turn.outcome is :won(number) { won_at[number] = index }
  }

  var found = List<Finding>()
  for number in Set.of(described.keys() + lines.keys() + won_at.keys()) {
    (description, shown) = (described.get(number), lines.get(number) else [])
    fault: Fault? = if shown is [entry]
        and description?.title == entry.title
        and description?.summary() == entry.summary {
      evidence.fault_in(entry, won_at.get(number))
    } else {
      :misdescribed
    }

    title: Text = description?.title else shown.first()?.title else "which isn't listed"
    found.push(Finding { number, title, fault: fault else continue })
  }

  found
}

// `won_at` is the turn in which the item was won.
fn Evidence.fault_in(self, entry: Entry, won_at: Int?) -> Fault? {
  // It makes no difference whether they declined or didn't answer.
  var keepers = entry.former_keepers.map(former => Text(former.name))
  if entry.keeper is some(keeper) { keepers.push(keeper) }
  start = won_at else return if keepers.is_empty() { none } else { :never_won }
  if keepers.is_empty() or keepers[0] != @name_of(@record[start].line.last()) {
    return :not_its_winner
  }

  if entry.former_keepers.is_empty() { return none }

  order = passing_order(@record, start)
  names = order.map(person => @name_of(person))
  if not come_in_order(keepers, names) { return :out_of_order }
  if not @wanted.has(entry.number) { return none }
  own = order.find(@reader) else return none
  (ahead, behind) = (names[..own], names[own + 1..])
  is_yet_to_come = entry.keeper is not none and come_in_order(keepers, ahead)

  // The first keeper has to be read as the winner, even if the reader has the same name.
  has_had_it = any index, keeper in keepers {
    keeper == names[own]
      and (index == 0) == (own == 0)
      and come_in_order(keepers[..index], ahead)
      and come_in_order(keepers[index + 1..], behind)
  }

  if is_yet_to_come or has_had_it { none } else { :passed_over }
}

// A rigged record may have someone who isn't in the tree, which another check reports.
fn Evidence.name_of(self, person: Int?) -> Text? { @family_tree.people.get(try person)?.name }

// Everyone in the record, once each, from the turn at `start` and round to the one before it.
fn passing_order(record: [Turn], start: Int) -> List<Int?> {
  var order = List<Int?>(), seen = Set<Int?>()
  for turn in record[start..] + record[..start] {
    person = turn.line.last()
    if not seen.has(person) { order.push(person) }
    seen.add(person)
  }

  order
}

// Whether `keepers` is `names` with some left out.
fn come_in_order(keepers: [Text], names: [Text?]) -> Bool {
  var matched = 0
  for name in names {
    if matched < keepers.size and keepers[matched] == name { matched += 1 }
  }

  matched == keepers.size
}
