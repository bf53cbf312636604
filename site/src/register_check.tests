// The record may be honest, and the register still give an item to someone else.
import json
import test_server { TestRequest, TestResponse, text_response }
import test_tabs { css, open_tab }
import ../../share/catalog { Description }
import ../../share/lottery { Entries }
import ../../share/seal { seal_of }
import ../../share/succession { next_keeper }
import ../../share/tree { Line, Person }
import ../../src/drawing { Record }
import ../../src/register { FormerKeeper }

// This draws Di, and then Ann, Bo and Cy.
const seed = "seed 4"

table Cousin | label: Str | parent: Int | number: Int {
  di         | "Di"       | 3           | 8
  ann        | "Ann"      | 2           | 5
  bo         | "Bo"       | 2           | 6
  cy         | "Cy"       | 2           | 7
}

fn Cousin.line(self) -> Line { [1, @parent, @number] }

// A line of the register. `lapsed` has those in `former_keepers` who are said not to have answered.
data Row {
  number: Int,
  title: Text,
  keeper: Cousin? = none,
  former_keepers: List<Cousin> = [],
  lapsed: List<Cousin> = [],
}

const letters = Row { number: 1, title: "Letters" }
const diary = Row { number: 2, title: "Diary" }
const portrait = Row { number: 3, title: "Portrait" }

// Everyone has ranked just the letters, apart from any who are in `wishes`.
type RiggedRegister {
  reader: Cousin = :ann,
  wishes: Map<Cousin, List<Int>> = Map(),
  rows: List<Row> = [],
}

RiggedRegister is Server {
  fn handle(edit self, request: TestRequest) -> TestResponse? {
    entries: Entries = Map.of(Cousin.all, cousin => (cousin.line(), @wishes.get(cousin) else [1]))
    record = Record {
      made_at: Moment.epoch(),
      seed,
      entrants: entries.keys(),
      turns: lottery.draw(seed, entries),
    }

    reply: Text = match request.path.cut('?').0 {
      "/_calls/account/me" => json.fill(
        `{"name": ?, "is_family": true, "is_historian": false, "person": ?, "confirmed_line": ?}`,
        @reader.label,
        @reader.number,
        @reader.line(),
      )
      "/_calls/rankings/mine" => json.encode(entries.get(@reader.line()))
      "/_calls/schedule/status" => json.fill(`{"phase": "drawn", "seal": ?}`, seal_of(seed))
      "/_calls/family/get" =>
        json.fill(`{"tree": {"people": ?}, "entrants": ?}`, people(), record.entrants)
      "/_calls/drawing/record" => json.encode(record)
      "/_calls/items/list" => "[{[letters, diary, portrait].map(as_item).join(",")}]"
      "/_calls/register/get" => "\{\"made_at\": {json.encode(Moment.epoch())}, \"entries\": [{@rows.map(as_entry).join(",")}]}"
      else => return none
    }

    TestResponse { ..text_response(200, reply), headers: [("content-type", "application/json")] }
  }
}

fn people() -> List<(Int, Person)> {
  elders: List<(Int, Person)> = [
    (1, Person { name: "Edith" }),
    (2, Person { name: "Arthur", parents: [1] }),
    (3, Person { name: "Rose", parents: [1] }),
  ]

  elders + Cousin.all.map(it => (it.number, Person { name: it.label, parents: [it.parent] }))
}

fn as_item(row: Row) -> Text {
  json.fill(`{"number": ?, "description": {"title": ?, "kind": "heirloom"}}`, row.number, row.title)
}

fn as_entry(row: Row) -> Text {
  json.fill(
    `{"number": ?, "title": ?, "summary": "Heirloom", "keeper": ?, "is_accepted": false, "is_in_place": false, "since": ?, "former_keepers": ?}`,
    row.number,
    row.title,
    row.keeper.map(it => Text(it.label)),
    Moment.epoch(),
    row.former_keepers.map(it => {
      json.fill_raw(`{"name": ?, "has_lapsed": ?}`, it.label, row.lapsed.has(it))
    }),
  )
}

// Returns the items that the reader's browser finds fault with.
fn faulted() -> List<Text> {
  tab = open_tab("/draw?part=checking")
  (titles, verdicts) = (tab.texts(css(".checks .fault b")), tab.texts(css(".checks .badge")))
  expect not verdicts.is_empty() and verdicts.all(verdict => verdict == "True") == titles.is_empty()
  titles
}

test "a register that swaps two keepers, or gives away what nobody won, fails and names the items"
    with test_tabs, Server = RiggedRegister {} {
  Server.wishes = Map.of([Cousin.di], di => (di, [2].list()))
  Server.reader = each(Cousin.all)
  honest: List<Row> = [Row { ..letters, keeper: :ann }, Row { ..diary, keeper: :di }, portrait]
  Server.rows = honest
  expect faulted().is_empty()
  Server.rows = [Row { ..letters, keeper: :di }, Row { ..diary, keeper: :ann }, portrait]
  expect faulted() == ["No. 1, Letters", "No. 2, Diary"]
  Server.rows = honest[..2] + [Row { ..portrait, keeper: :bo }]
  expect faulted() == ["No. 3, Portrait"]
}

test "only Ann can tell that she was passed over, but anyone can tell that the order is wrong"
    with test_tabs, Server = RiggedRegister {} {
  Server.reader = each(Cousin.all)
  Server.rows = [Row { ..letters, former_keepers: [:di], keeper: :ann }, diary, portrait]
  expect faulted().is_empty()
  Server.rows = [Row { ..letters, former_keepers: [:di], keeper: :bo }, diary, portrait]
  expect faulted().has("No. 1, Letters") == (Server.reader is :ann)
  Server.rows = [Row { ..letters, former_keepers: [:di, :bo], keeper: :ann }, diary, portrait]
  expect faulted() == ["No. 1, Letters"]
}

test "Ann's check names the letters if only Di didn't answer, and Bo is the keeper"
    with test_tabs, Server = RiggedRegister {} {
  Server.rows = [
    Row { ..letters, former_keepers: [:di], lapsed: [:di], keeper: :ann },
    diary,
    portrait,
  ]
  expect faulted().is_empty()
  Server.rows = [
    Row { ..letters, former_keepers: [:di], lapsed: [:di], keeper: :bo },
    diary,
    portrait,
  ]
  expect faulted() == ["No. 1, Letters"]
}

// ## Every edit of one line

// Those who have declined an item, and its keeper.
type History = (List<Int>, Int?)

// Each history that an honest server could give item 1, whoever has ranked it besides `known`.
fn honest_histories(record: [Turn], known: [Int]) -> List<History> {
  winner = record.first_where(turn => turn.outcome == :won(1))?.line.last() else return [([], none)]
  var histories = List<History>()
  for choice in 0..16 {
    entries: Entries = Map.of(Cousin.all, cousin => {
      has_ranked = known.has(cousin.number) or (choice >> Int(cousin)) % 2 == 1
      (cousin.line(), if has_ranked { [1].list() } else { [] })
    })

    var former_keepers = List<Int>(), keeper: Int? = winner
    histories.push((former_keepers, keeper))
    while keeper is some(person) {
      former_keepers.push(person)
      keeper = next_keeper(record, entries, 1, former_keepers)
      histories.push((former_keepers, keeper))
    }
  }

  histories
}

test "Bo's browser passes just the lines that an honest server could have sent"
    with test_tabs, Server = RiggedRegister { reader: :bo } {
  set_time_limit(5m)
  choices: List<Cousin?> = [none, :di, :ann, :bo, :cy]
  former_keepers = [each(choices), each(choices)].filter_map(cousin => cousin)
  keeper = each(choices)
  Server.rows = [Row { ..letters, former_keepers, keeper }, diary, portrait]
  record = lottery.draw(seed, Map.of(Cousin.all, cousin => (cousin.line(), [1].list())))
  history: History = (former_keepers.map(cousin => cousin.number), keeper?.number)
  expect faulted().is_empty() == honest_histories(record, [Cousin.bo.number]).has(history)
}

test "a register can't hide an item, repeat one, add one or swap two titles"
    with test_tabs, Server = RiggedRegister {} {
  dis = Row { ..letters, keeper: :di }
  (rows, expected) = each<(List<Row>, List<Text>)>(
    ([diary, portrait], ["No. 1, Letters"]),
    ([dis, diary], ["No. 3, Portrait"]),
    (
      [dis, Row { ..dis, former_keepers: [:di], keeper: :ann }, diary, portrait],
      ["No. 1, Letters"],
    ),
    ([dis, diary, portrait, Row { number: 4, title: "Watch" }], ["No. 4, Watch"]),
    (
      [Row { ..dis, title: "Diary" }, Row { ..diary, title: "Letters" }, portrait],
      ["No. 1, Letters", "No. 2, Diary"],
    ),
  )
  Server.rows = rows
  expect faulted() == expected
}

// ## Without the page

type Name = ann | bo

// Turns are given by who was drawn, and some are drawn twice.
type Draws = List<Cousin> where 1 <= it.size <= 6

test "with namesakes too, a line passes just when an honest server could have sent those names" (
  draws: Draws,
  won_at: u8,
  names: [Name; 4],
  reader: Cousin,
  has_ranked: Bool,
  has_lapsed: Bool,
) {
  record = List.filled_by(draws.size, index => Turn {
    line: draws[index].line(),
    outcome: if index == won_at % draws.size { :won(1) } else { :passed },
  })

  family_tree = Tree {
    people: Map.of(Cousin.all, it => (it.number, Person { name: names[Int(it)].name })),
  }

  wanted: Ranking = if has_ranked { [1] } else { [2] }
  evidence = Evidence { family_tree, record, reader: reader.number, wanted }
  honest = honest_histories(record, if has_ranked { [reader.number] } else { [] })
    .map(((former_keepers, keeper)) => {
      (
        former_keepers.map(person => family_tree.name_of(person)),
        keeper.map(person => family_tree.name_of(person)),
      )
    })

  catalog = [
    Item {
      number: 1,
      description: Description { title: "Diary" },
      photo_version: none,
      keeper: none,
      original: none,
    },
  ]
  keepers: List<Text?> = [none, "ann", "bo"]
  for size in 0..=5 {
    for choice in 0..(1 << size) {
      former_keepers = List.filled_by(size, index => Text(Name.all[(choice >> index) % 2].name))
      for keeper in keepers {
        entry = Entry {
          number: 1,
          title: "Diary",
          summary: "Letters",
          keeper,
          is_accepted: false,
          is_in_place: false,
          original: none,
          since: Moment.epoch(),
          former_keepers: former_keepers.map(name => FormerKeeper { name, has_lapsed }),
        }

        expect findings(evidence, catalog, [entry]).is_empty()
          == honest.has((former_keepers, keeper))
      }
    }
  }
}
