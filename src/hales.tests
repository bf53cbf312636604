// The family that the scenes share. Its branches differ in size, and two of its cousins married.
// The helpers for what they do and see come last. Those for their accounts are in account.tests and
// people.tests, for their mail in inbox.tests, and for photographs in pictures.tests.
//
//     1 Josiah and Edith ┬ 2 Arthur ┬ 5 Ann ── 10 Flo
//                        │          ├ 6 Bo
//                        │          └ 7 Cy ─┐
//                        ├ 3 Rose ─── 8 Di ─┴─ 11 Gus
//                        └ 4 Walter ─ 9 Ed
import calls { CallError, Edit, Seen }
import json
import time
import server/scenarios { TestClient, anonymous, becomes_true, stored_rows, wait }
import ../share/catalog { Description }
import ../share/lottery
import ../share/tree { Line, end_of }
import ./account { signed_in }
import ./ancestry { Details }
import ./changes
import ./drawing { Record }
import ./handover { Parcel }
import ./items
import ./people { invited }
import ./places
import ./rankings
import ./register { Entry }
import ./schedule

// Records the tree and four items, and returns the historian.
pub fn record_hales() -> TestClient {
  historian = signed_in("historian")
  for details in [
    Details { name: "Josiah and Edith" },
    Details { name: "Arthur", parent: "1" },
    Details { name: "Rose", parent: "1" },
    Details { name: "Walter", parent: "1" },
    Details { name: "Ann", parent: "2" },
    Details { name: "Bo", parent: "2" },
    Details { name: "Cy", parent: "2" },
    Details { name: "Di", parent: "3" },
    Details { name: "Ed", parent: "4" },
    Details { name: "Flo", parent: "5" },
    Details { name: "Gus", parent: "7", second_parent: "8" },
  ] {
    _ = historian.send(Server.ancestry.add(details))
  }

  record_items(historian)
  historian
}

fn record_items(historian: TestClient) {
  for description in [
    Description { title: "War letters", dates: "1916" },
    Description { title: "Edith's diary", kind: :diary },
    Description { title: "Oil portrait", kind: :portrait },
    Description { title: "Pocket watch", kind: :heirloom },
  ] {
    _ = historian.send(Server.items.add(description))
  }
}

// Invites whoever is at the end of this line, and has them confirm it.
pub fn cousin(name: Str, line: Line) -> TestClient {
  (client, _) = invited(name, person: end_of(line))
  client.send(Server.places.confirm_descent(line))
  client
}

// ## Five entrants, from three branches

pub data Cousins {
  historian: TestClient,
  ann: TestClient,
  bo: TestClient,
  flo: TestClient,
  gus: TestClient,
  ed: TestClient,
}

// Three of Arthur's line enter, and one each of Rose's and Walter's. They all want the letters
// most, and nobody wants the watch.
pub fn enter_hales() -> Cousins {
  historian = record_hales()
  open_entries(historian)
  Cousins {
    historian,
    ann: entrant("ann", [1, 2, 5]),
    bo: entrant("bo", [1, 2, 6]),
    flo: entrant("flo", [1, 2, 5, 10]),
    gus: entrant("gus", [1, 3, 8, 11]),
    ed: entrant("ed", [1, 4, 9]),
  }
}

fn entrant(name: Str, line: Line) -> TestClient {
  relative = cousin(name, line)
  rank(relative, [1, 3, 2])
  relative
}

pub data Drawn { name: Text, client: TestClient }

// Returns the five entrants in the order that they're drawn. The first three keep the letters, the
// portrait and the diary, and the other two are reserves.
pub fn draw_hales() -> List<Drawn> {
  Cousins { historian, ann, bo, flo, gus, ed } = enter_hales()
  historian.send(Server.schedule.close_now())
  var by_person = Map<Int?, Drawn>()
  for client in [ann, bo, flo, gus, ed] {
    me = client.send(Server.account.me())
    by_person[me.person] = Drawn { name: me.name, client }
  }

  record_of(historian).turns.filter_map(turn => by_person.get(end_of(turn.line)))
}

// ## Ann, Bo, Cy and Di

pub data Four {
  historian: TestClient,
  ann: TestClient,
  bo: TestClient,
  cy: TestClient,
  di: TestClient,
}

// Arthur's three children and Rose's one have their places, and entries haven't opened.
pub fn place_four() -> Four {
  Four {
    historian: record_hales(),
    ann: cousin("ann", [1, 2, 5]),
    bo: cousin("bo", [1, 2, 6]),
    cy: cousin("cy", [1, 2, 7]),
    di: cousin("di", [1, 3, 8]),
  }
}

// They all rank the letters, and entries close at noon on 31 March.
pub fn enter_four() -> Four {
  four = place_four()
  four.historian.send(Server.schedule.open(on("03-31T12:00")))
  for relative in [four.ann, four.bo, four.cy, four.di] { rank(relative, [1]) }
  four
}

// ## After the draw

// The draw is made at noon on 31 March, and its order is Di, Ann, Bo, Cy. They've ranked just the
// letters, unless it says otherwise.
pub fn draw_four(di_wants: [Int] = [1], ann_wants: [Int] = [1], bo_wants: [Int] = [1]) -> Four {
  di = enter_in_order(di_wants, ann_wants, bo_wants)
  wait_until(on("03-31T12:00"))
  four = sign_in_four()
  expect record_of(four.historian).turns[0].line == [1, 2, di]
  four
}

// Returns Di's number. This peeks at the seed to see where each has to be in the tree.
pub fn enter_in_order(di_wants: [Int], ann_wants: [Int], bo_wants: [Int]) -> Int {
  historian = signed_in("historian")
  record_items(historian)
  _ = historian.send(Server.ancestry.add(Details { name: "Josiah and Edith" }))
  _ = historian.send(Server.ancestry.add(Details { name: "Arthur", parent: "1" }))
  historian.send(Server.schedule.open(on("03-31T12:00")))
  seed = json.decode<SavedDraw>(stored_rows("draws")[0].value).seed.row
  entries = Map.of([3, 4, 5, 6], person => ([1, 2, person].list(), [1].list()))
  order = lottery.draw(seed, entries).map(turn => end_of(turn.line))
  names = ["Di", "Ann", "Bo", "Cy"]
  for person in 3..=6 {
    name = names[order.find(person) else panic("everyone is drawn")]
    _ = historian.send(Server.ancestry.add(Details { name, parent: "2" }))
  }

  for index, wanted in [di_wants.list(), ann_wants.list(), bo_wants.list(), [1].list()] {
    rank(cousin(names[index].lower_ascii(), [1, 2, order[index]]), wanted)
  }

  order[0]
}

data SavedSeed { row: Text }
data SavedDraw { seed: SavedSeed }

SavedSeed is json.Json
SavedDraw is json.Json

// A session lasts 30 days, so a long scene has to do this again.
pub fn sign_in_four() -> Four {
  Four {
    historian: signed_in("historian"),
    ann: signed_in("ann"),
    bo: signed_in("bo"),
    cy: signed_in("cy"),
    di: signed_in("di"),
  }
}

// ## Time

pub const week = 168h

// Scenes start on 1 March 2027.
pub fn on(day_and_time: Str) -> Moment {
  time.parse("2027-{day_and_time}:00Z") else panic("write it as in 03-31T12:00")
}

pub fn wait_until(at: Moment) { wait(at - Clock.now()) }

// ## What they do

// For giving a place to someone who hasn't written to the historian.
pub const no_message = Seen<Text?>.of(none)

pub fn open_entries(historian: TestClient) {
  historian.send(Server.schedule.open(Clock.now() + week))
}

// Opens entries, if they aren't open yet.
pub fn set_closing(historian: TestClient, closes_at: Moment) {
  match historian.send(Server.schedule.status()).closes_at {
    some(current) => historian.send(Server.schedule.move_closing(Seen.of(current), closes_at))
    none => historian.send(Server.schedule.open(closes_at))
  }
}

pub fn rank(relative: TestClient, wanted: [Int]) {
  for item in wanted { relative.send(Server.rankings.add(item)) }
}

pub fn move_under(historian: TestClient, person: Int, parent: Int) {
  saved = historian.send(Server.ancestry.details(person))
  moved = Details { ..saved, parent: "{parent}" }
  _ = historian.send(Server.ancestry.update(person, Edit.of(saved, moved)))
}

// For trying a call that the screens wouldn't offer.
pub fn letters_for(person: Int) -> Parcel {
  Parcel {
    item: 1,
    title: "War letters",
    to: :relative(person),
    sender: "",
    recipient: "",
    is_sent: false,
    recipients_note: "",
    senders_note: "",
  }
}

// Whether the server did what was asked. If not, it has to have refused with one of these statuses.
pub fn is_taken<T>(attempt: fn() -> T fails CallError, refusals: [Int] = [400, 403]) -> Bool {
  _ = attempt() catch refusal {
    expect refusal.status is some(status) and refusals.has(status)
    return false
  }

  true
}

// ## What they see

// Each entry's summary and details, with the oldest first.
pub fn listed_for(relative: TestClient) -> List<Text> {
  relative.send(Server.changes.list())
    .reversed()
    .map(entry => ([entry.summary] + entry.details).join(" | "))
}

// Waits for the draw to be made.
pub fn record_of(relative: TestClient) -> Record {
  expect becomes_true(10s, () => relative.send(Server.drawing.record()) is not none)
  relative.send(Server.drawing.record()) else panic("it has just been made")
}

// An item's line in the register, as a visitor sees it.
pub fn registered(item: Int) -> Entry {
  anonymous().send(Server.register.get())?.entries[item - 1] else panic("there's no draw yet")
}
