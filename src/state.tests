// The tests in rules/ break each rule on purpose. The mutations never do, so nothing else would
// notice if a rule were weakened or removed. They can't see each other's helpers, so the ones that
// they share are here.
import server/attachments

// Returns the rule that this edit of `before` breaks, if any. The account "historian" has that
// role.
fn broken_by(account: Str, before: State, make_edit: fn(edit State)) -> Text? {
  role = if account == "historian" { Role.historian } else { Role.member }
  var after = copy before, tx = saved_state.fake_tx(account, Moment.epoch(), role.rank())
  make_edit(edit after)
  saved_state.run_rules(before, after, edit tx)
  tx.broken_rule.map(rule => "{rule.text()}")
}

const time_left_rule = "a weighty change leaves three days before entries close"
const keepers_rule = "only its keeper accepts or declines an item, until their time is up"

// ## States to start from, in the order that a draw goes through them

// This draws person 2 before person 3, and 3 before 4, as check_draw.py's tickets do.
const seed = "seed 2"

// Ann has confirmed her descent, and entries close this long after the time of each change.
fn closing_in(time_left: Duration) -> State {
  var db = State {}
  db.people.put(1, Person { name: "Edith" })
  db.people.put(2, Person { name: "Ann", parents: [1] })
  db.people.put(9, Person { name: "Ivy", parents: [1] })
  db.items.put(1, Item { description: Description { title: "Diary" } })
  db.places.put("ann", Place { person: 2, confirmed_line: [1, 2] })
  db.put_draw(Draw {
    closes_at: Moment.epoch() + time_left,
    seal: seal_of(seed),
    seed: Private(seed_owner, seed),
  })

  db
}

// Ann, Bo and Cy are persons 2, 3 and 4. They all want the diary, and nobody wants the watch.
fn entered(time_left: Duration) -> State {
  var db = closing_in(time_left)
  db.items.put(2, Item { description: Description { title: "Watch" } })
  for (account, person) in [("ann", 2), ("bo", 3), ("cy", 4)] {
    db.people.put(person, Person { name: account, parents: [1] })
    db.places.put(account, Place { person, confirmed_line: [1, person] })
    db.rankings.put(account, Private<Ranking>.new(account, [1]))
  }

  db
}

fn draw_for_ann(edit db: State) {
  edit_draw(edit db, draw => draw.made = Made { at: Moment.epoch(), seed })
  db.turns.put(0, Turn { line: [1, 2], outcome: :won(1) })
  db.turns.put(1, Turn { line: [1, 3], outcome: :reserve })
  db.turns.put(2, Turn { line: [1, 4], outcome: :reserve })
  db.custody.put(1, Custody { keeper: 2, since: Moment.epoch() })
}

// The closing time is still ahead, as it would be if the clock had been set back.
fn drawn() -> State {
  var db = entered(1h)
  draw_for_ann(edit db)
  db
}

// Ann has accepted the diary, which is still with the historian.
fn accepted() -> State {
  var db = drawn()
  db.custody.put(1, Custody { keeper: 2, since: Moment.epoch(), is_accepted: true })
  db
}

// ## Edits

fn edit_draw(edit db: State, change: fn(edit Draw)) { _ = db.draws.update(the_draw, change) }

fn add_diary(edit db: State, number: Int, last_item: Int) {
  db.items.put(number, Item { description: Description { title: "Diary" } })
  db.last_item = last_item
}

fn picture(contents: Str) -> SavedFile {
  SavedFile { file: attachments.fake_file(contents), name: "a.gif", media_type: "image/gif" }
}

// Ann passes the diary on to Bo.
fn give_up(edit db: State) {
  db.custody.put(1, Custody { keeper: 3, since: Moment.epoch(), former_keepers: [2] })
}

fn put_on_list(edit db: State, change: Change) {
  listed = Listed { at: Moment.epoch(), account: "historian", by: "Hester", change, labels: [] }
  db.changes.put(db.changes.size(), listed)
}

type Act =
  | add_person
  | rename
  | remove_person
  | add_item
  | retitle
  | remove_item
  | photograph
  | give
  | take_back

// Makes an edit to a State from `closing_in`, and returns what has to be listed for it.
fn do_act(edit db: State, act: Act) -> Change {
  (diary, bible) = (Description { title: "Diary" }, Description { title: "Bible" })
  (edie, hal) = (Person { name: "Edie" }, Person { name: "Hal", parents: [1] })
  match act {
    :add_person => {
      db.people.put(8, hal)
      :person(8, none, hal)
    }
    :rename => {
      db.people.put(1, edie)
      :person(1, Person { name: "Edith" }, edie)
    }
    :remove_person => {
      db.people.remove(9)
      :person(9, Person { name: "Ivy", parents: [1] }, none)
    }
    :add_item => {
      add_diary(edit db, 2, 2)
      :item(2, none, diary)
    }
    :retitle => {
      db.items.put(1, Item { description: bible })
      :item(1, diary, bible)
    }
    :remove_item => {
      db.items.remove(1)
      :item(1, diary, none)
    }
    :photograph => {
      db.items.put(1, Item { description: diary, photo: picture("GIF"), photo_version: 1 })
      :photograph(1, "Diary", 1)
    }
    :give => {
      db.places.put("ivy", Place { person: 9 })
      :place_given(9)
    }
    :take_back => {
      db.places.remove("ann")
      :place_taken_back(2)
    }
  }
}

fn do_and_list(edit db: State, act: Act) {
  change = do_act(edit db, act)
  put_on_list(edit db, change)
}
