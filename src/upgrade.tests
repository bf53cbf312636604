// A draw that was saved before there was a time limit, any handing over, or small copies, and
// mail that earlier versions left waiting.
import json { Json }
import test_tabs { css }
import server/attachments
import server/backend_uploads { SavedFile }
import server/jobs
import server/members
import server/private_rows { Private }
import server/rules
import server/saved_state { Tx }
import server/scenarios { checkpoint, kill, run_command, start }
import server/store
import ../share/catalog { Description }
import ../share/ranking { Ranking }
import ../share/seal { seal_of }
import ../share/tree { Person }
import ../share/turns { Turn }
import ./account { signed_in }
import ./handover
import ./hales { on, registered, wait_until }
import ./inbox { mails_to }
import ./main { usual_settings }
import ./pictures { gif }
import ./state { Draw, Made, Place }

// These are as that version declared them, less the tables that are empty here.
data EarlierCustody {
  keeper: Int?,
  since: Moment,
  is_accepted: Bool = false,
  declined_by: List<Int> = [],
}

data EarlierItem { description: Description, photo: SavedFile? = none, photo_version: Int = 0 }

type EarlierState {
  places: store.Table<Text, Place> = store.Table(),
  people: store.Table<Int, Person> = store.Table(),
  items: store.Table<Int, EarlierItem> = store.Table(),
  rankings: store.Table<Text, Private<Ranking>> = store.Table(),
  draws: store.Table<Int, Draw> = store.Table(),
  turns: store.Table<Int, Turn> = store.Table(),
  custody: store.Table<Int, EarlierCustody> = store.Table(),
}

EarlierState is store.Tables

EarlierState is saved_state.Stored {
  keeps_members = true
  keeps_jobs = true
  keeps_files = true

  fn rules(_before: EarlierState, _after: EarlierState, edit _tx: Tx) {}
}

const earlier_database = saved_state.Database<EarlierState>.new()

// These are the kinds of notice that are no longer made.
type EarlierNews =
  | drawn(titles: List<Text>)
  | passed_to_you(title: Text)
  | came_back(title: Text)
  | unclaimed(items: List<Int>)

data EarlierNotice { account: Text, news: EarlierNews }

EarlierNews is Json
EarlierNotice is Json { is_saved = true }

data EarlierOutbox {}

EarlierOutbox is jobs.Queue {
  name = "notices"
  Value = EarlierNotice
}

// Di won the letters and hasn't answered. Ann won the diary and accepted it, and Bo declined the
// portrait.
fn save_draw(edit db: EarlierState, edit tx: Tx, password: members.PasswordHash) {
  at = on("03-31T12:00")
  db.people.put(1, Person { name: "Josiah and Edith" })
  db.draws.put(1, Draw {
    closes_at: at,
    seal: seal_of("seed"),
    seed: Private(state.seed_owner, "seed"),
    made: Made { at, seed: "seed" },
  })

  for turn, (name, title) in [("Di", "Letters"), ("Ann", "Diary"), ("Bo", "Portrait")] {
    (person, item, email) = (turn + 2, turn + 1, "{name.lower_ascii()}@example.com")
    id = members.add_account(edit tx, email, password, earlier_database).to_member().id
    members.confirm_address(edit tx, id, email, members.allowed_by_app(), earlier_database)
    db.people.put(person, Person { name, parents: [1] })
    db.places.put(id, Place { person, confirmed_line: [1, person] })
    db.items.put(item, EarlierItem { description: Description { title } })
    db.rankings.put(id, Private<Ranking>.new(id, if item == 1 { [1] } else { [1, item] }))
    db.turns.put(turn, Turn { line: [1, person], outcome: :won(item) })
  }

  db.custody.put(1, EarlierCustody { keeper: 2, since: at })
  db.custody.put(2, EarlierCustody { keeper: 3, since: at, is_accepted: true })
  db.custody.put(3, EarlierCustody { keeper: none, since: at, declined_by: [4] })
}

fn save_photograph() {
  var unread: List<u8>? = concat([gif])
  folder = earlier_database.upload_folder()
  attachments.create(
    rules.no_caller(),
    "historian",
    folder,
    100,
    () => unread.take(),
    earlier_database,
    (db, _, file) => {
      photo = SavedFile { file, name: "a.gif", media_type: "image/gif" }
      db.items.put(1, EarlierItem {
        description: Description { title: "Letters" },
        photo,
        photo_version: 1,
      })
    },
  )
}

// Bo has one of each kind, whatever sense that makes.
fn save_mail(edit db: EarlierState, edit tx: Tx) {
  (account, _) =
    db.places.all().to_list().first_where(((_, place)) => place.person == 4) else panic("he's 4")
  for news in [
    EarlierNews.drawn([]), :drawn(["Letters", "Diary"]), :passed_to_you("Diary"),
    :came_back("Portrait"), :unclaimed([1, 3]),
  ] {
    EarlierOutbox {}.add(edit tx, account, EarlierNotice { account, news })
  }
}

fn earlier_main() {
  with saved_state.Store = earlier_database.open(state.store_options) {
    password = members.hash_password("a-password", earlier_database)
    earlier_database.change(rules.no_caller(), (db, tx) => save_draw(edit db, edit tx, password))
    save_photograph()
    earlier_database.change(rules.no_caller(), save_mail)
  }
}

fn either_version() -> u8 {
  if Env.get("VERSION") == "new" { return main.main() }
  earlier_main() catch e { panic("{e}") }
  0
}

// The new version first starts at noon on 1 June.
fn play_upgraded(scene: fn(scenarios.Checkpoint)) {
  settings = usual_settings() + ["DATA=data"]
  scenarios.run(either_version, autostart: false, settings: settings.map(it => it[..]), () => {
    expect run_command("").exit_code == 0
    wait_until(on("06-01T12:00"))
    since = checkpoint()
    start(["VERSION=new"])
    scene(since)
  })
}

test "an earlier draw keeps its keepers, who have 21 days from the first start" with scenarios {
  play_upgraded(since => {
    expect registered(1).keeper == "Di"
      and registered(2).keeper == "Ann"
      and registered(2).is_accepted
    expect registered(3).former_keepers.map(it => (it.name, it.has_lapsed)) == [(Text("Bo"), false)]

    to_send = signed_in("historian").send(Server.handover.mine()).to_send
    expect to_send is [parcel] and parcel.title == "Diary" and parcel.recipient == "Ann"

    wait_until(on("06-05T12:00"))
    kill()
    start(["VERSION=new"])
    expect mails_to("di", since) is [mail] and mail.contains("before Tue, 22 Jun 2027 12:00")
    expect mails_to("ann", since).is_empty()

    wait_until(on("06-22T11:59"))
    expect registered(1).keeper == "Di" and mails_to("di", since, "reminder").size == 1
    wait_until(on("06-22T12:01"))
    expect registered(1).keeper == "Ann"
  })
}

test "an earlier photograph stays on its item's screen, and lists draw the item's kind"
    with scenarios, test_tabs {
  play_upgraded(_ => {
    di = signed_in("di")
    tab = di.open_tab("/items/1")
    expect tab.attribute(css("img"), "src") is some(address) and di.get(address).contains(gif)
    for (screen, drawings) in [("/", 1), ("/items", 3), ("/ranking", 1)] {
      tab.visit(screen)
      expect tab.count(css("img")) == 0 and tab.count(css(".picture svg")) == drawings
    }
  })
}

test "each kind of mail that an earlier version left waiting is sent, in its own words"
    with scenarios {
  play_upgraded(since => {
    for (subject, words) in [
      (
        "The draw has been made",
        "You weren't drawn for an item, but you can ask any keeper for a copy.",
      ),
      (
        "The draw has been made",
        "Please accept or decline what you've been drawn for:\n\nLetters\nDiary",
      ),
      (
        "An item has passed to you",
        "“Diary” was declined, and you were the next person drawn. Please accept or decline it.",
      ),
      (
        "An item has come back to you",
        "“Portrait” was declined, and there's nobody left to keep it. Any requests for copies of it are now yours to answer.",
      ),
      (
        "An item has come back to you",
        "This wasn't answered in time, and there's nobody left to keep it:\n\nLetters\nPortrait\n\nAny requests for copies are now yours to answer.",
      ),
    ] {
      expect mails_to("bo", since, subject).has("{words}\n\nhttps://app.example\n")
    }

    expect mails_to("bo", since).size == 5
  })
}
