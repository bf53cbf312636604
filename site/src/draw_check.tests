// Whoever runs the server can read the seed, and so could rig the draw by choosing who is in it.
import test_server { TestRequest, TestResponse, text_response }
import test_tabs { css, open_tab }
import ../../share/lottery { Entries }
import ../../share/tree { Line, Person }

// Answers as if to Ann, who is person 5, and has entered through person 2.
type RiggedServer { entrants: List<Line> = [] }

RiggedServer is Server {
  fn handle(edit self, request: TestRequest) -> TestResponse? {
    reply: Text = match request.path.cut('?').0 {
      "/_calls/account/me" => ann
      "/_calls/rankings/mine" => "[1]"
      "/_calls/schedule/status" => json.fill(`{"phase": "drawn", "seal": ?}`, seal_of("seed"))
      "/_calls/family/get" => family_with(@entrants)
      "/_calls/drawing/record" => json.encode(record_among(@entrants))
      else => return none
    }

    TestResponse { ..text_response(200, reply), headers: [("content-type", "application/json")] }
  }
}

const ann =
  `{"name":"Ann","is_family":true,"is_historian":false,"person":5,"confirmed_line":[1,2,5]}`

fn family_with(entrants: List<Line>) -> Text {
  people: List<(Int, Person)> = [
    (1, Person { name: "Edith" }),
    (2, Person { name: "Arthur", parents: [1] }),
    (3, Person { name: "Rose", parents: [1] }),
    (5, Person { name: "Ann", parents: [2, 3] }),
    (6, Person { name: "Bo", parents: [2, 3] }),
  ]

  json.fill(`{"tree": {"people": ?}, "entrants": ?}`, people, entrants)
}

fn record_among(entrants: List<Line>) -> Record {
  entries: Entries = Map.of(entrants, line => (line, [1].list()))
  Record { made_at: Moment.epoch(), seed: "seed", entrants, turns: lottery.draw("seed", entries) }
}

test "Ann's browser notices that she was left out of the draw"
    with test_tabs, Server = RiggedServer {} {
  Server.entrants = [[1, 3, 6]]
  tab = open_tab("/draw?part=checking")
  expect tab.is_visible("Not true")
}

test "a server that won't send the register doesn't pass its check"
    with test_tabs, Server = RiggedServer {} {
  Server.entrants = [[1, 2, 5]]
  verdicts = open_tab("/draw?part=checking").texts(css(".checks .badge"))
  expect verdicts.filter(verdict => verdict != "True") == ["Not checked"]
}

test "a draw checks out just when Ann is in it as she chose, and Bo at most once and as a descendant"
    with test_tabs, Server = RiggedServer {} {
  anns = each<List<Line>>([[1, 2, 5]], [[1, 3, 5]], [[1, 2, 5], [1, 3, 5]], [])
  bos = each<List<Line>>([], [[1, 2, 6]], [[1, 3, 6]], [[1, 2, 6], [1, 3, 6]], [[1, 6]])
  Server.entrants = anns + bos
  verdicts = open_tab("/draw?part=checking").texts(css(".checks .badge"))
  is_honest = anns is [[1, 2, 5]] and bos is [] | [[1, _, 6]]
  expect verdicts.has("True") and verdicts.has("Not true") != is_honest
}
