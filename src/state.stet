// What the server saves, and the rules that it follows. Rows are held in memory, and each change is
// synced to a log on disk before the reply is sent.
import server/members
import server/saved_state
import server/store
import ../share/catalog { Description }
import ../share/tree { Line, Person, Tree }
import ./roles { Role }

// A form shows the message that follows each `where`.
pub type UserName = Text
  where not it.is_blank() and it.char_count() <= 100, "Enter a name of up to 100 characters."

pub data Item { description: Description }

pub type Message = Text
  where not it.is_blank() and it.char_count() <= 1_000, "Write a message of up to 1,000 characters."

// The historian says which person an account is, and the account's owner confirms the line.
pub data Place { person: Int, confirmed_line: Line? = none }

pub data PlaceIndexes { person: store.Index<Int> }

pub PlaceIndexes is store.Indexes<Text, Place> {
  fn add_keys(edit self, _account: Text, place: Place) { @person.add_unique(place.person) }
}

pub type State {
  pub names: store.Table<Text, UserName> = store.Table(),  // by account, as given on joining
  pub messages: store.Table<Text, Message> = store.Table(),  // to the historian, by account
  pub places: store.Table<Text, Place, store.InMemory, PlaceIndexes> = store.Table(),  // by account
  pub people: store.Table<Int, Person> = store.Table(),  // by number in the tree
  pub last_person: Int = 0,
  pub items: store.Table<Int, Item> = store.Table(),  // by catalog number
  pub last_item: Int = 0,
}

pub State is store.Tables

pub fn State.tree(self) -> Tree { Tree { people: @people.all().to_map() } }

pub fn State.account_of(self, person: Int) -> Text? { @places.find(it => it.person, person)?.0 }

pub const database = saved_state.Database<State>.new()

// Users sign in with an email address that they've shown is theirs. Their session is in a cookie.
pub const store_options: saved_state.Options = saved_state.Options {
  members: members.Options {
    token_transport: :cookie,
    names: :confirmed_emails,
    // So that a historian who retires can be removed by her successor.
    top_role: Role.historian.rank(),
  },
}

pub State is saved_state.Stored {
  keeps_members = true
  keeps_jobs = true
  staff_role = Role.historian.rank()  // The lowest rank for an export that takes `Staff`.

  // This runs after every change, whichever mutation, job or sign-up made it. If a rule is broken,
  // nothing is saved.
  fn rules(before: State, after: State, edit tx: saved_state.Tx) {
    State { names, messages, places, people, last_person: _, items, last_item: _ } = after
    is_historian = roles.is_historian(tx.role)

    only_own_name = names.all_changes(before.names, (account, _, _) => account == tx.user_id)
    tx.guard_rule("only the historian names someone else", only_own_name or is_historian)

    only_own_message = messages.all_changes(before.messages, (account, _, message) => {
      account == tx.user_id or (is_historian and message is none)
    })

    tx.guard_rule("nobody writes to the historian in another's name", only_own_message)

    same_persons = places.all_changes(before.places, (_, was, now) => was?.person == now?.person)
    tx.guard_rule("only the historian gives out places", is_historian or same_persons)

    only_own_descent = places.all_changes(before.places, (account, _, place) => {
      account == tx.user_id or place?.confirmed_line is none
    })

    tx.guard_rule("nobody confirms another's descent", only_own_descent)

    same_tree = people.all_changes(before.people, (_, _, _) => false)
    same_items = items.all_changes(before.items, (_, _, _) => false)
    tx.guard_rule(
      "only the historian records the tree and the items",
      is_historian or (same_tree and same_items),
    )
    tx.guard_rule(
      "everyone descends from the shared ancestors",
      same_tree or after.tree().is_sound(),
    )
  }
}
