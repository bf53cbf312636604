// What the server saves, and the rules that it follows. Rows are held in memory, and each change is
// synced to a log on disk before the reply is sent.
import server/members
import server/saved_state
import server/store
import ../share/catalog { Description }
import ../share/tree { Person, Tree }
import ./roles { Role }

// A form shows the message that follows each `where`.
pub type UserName = Text
  where not it.is_blank() and it.char_count() <= 100, "Enter a name of up to 100 characters."

pub data Item { description: Description }

pub type State {
  // By user id. Show these to others, and not email addresses.
  pub names: store.Table<Text, UserName> = store.Table(),
  pub people: store.Table<Int, Person> = store.Table(),  // by number in the tree
  pub last_person: Int = 0,
  pub items: store.Table<Int, Item> = store.Table(),  // by catalog number
  pub last_item: Int = 0,
}

pub State is store.Tables

pub fn State.tree(self) -> Tree { Tree { people: @people.all().to_map() } }

pub const database = saved_state.Database<State>.new()

// Users sign in with an email address that they've shown is theirs. Their session is in a cookie.
pub const store_options: saved_state.Options = saved_state.Options {
  members: members.Options {
    token_transport: :cookie,
    names: :confirmed_emails,
    // So that a historian who retires can be removed by her successor.
    top_role: Role.historian.rank(),
  },
}

pub State is saved_state.Stored {
  keeps_members = true
  keeps_jobs = true
  staff_role = Role.historian.rank()  // The lowest rank for an export that takes `Staff`.

  // This runs after every change, whichever mutation, job or sign-up made it. If a rule is broken,
  // nothing is saved.
  fn rules(before: State, after: State, edit tx: saved_state.Tx) {
    State { names, people, last_person: _, items, last_item: _ } = after
    is_historian = roles.is_historian(tx.role)

    only_own_name = names.all_changes(before.names, (account, _, _) => account == tx.user_id)
    tx.guard_rule("only the historian names someone else", only_own_name or is_historian)

    same_tree = people.all_changes(before.people, (_, _, _) => false)
    same_items = items.all_changes(before.items, (_, _, _) => false)
    tx.guard_rule(
      "only the historian records the tree and the items",
      is_historian or (same_tree and same_items),
    )
    tx.guard_rule(
      "everyone descends from the shared ancestors",
      same_tree or after.tree().is_sound(),
    )
  }
}
