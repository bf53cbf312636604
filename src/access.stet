// Who may see and do what. Queries and mutations get their rows from these functions, and don't
// test the user themselves.
import calls
import server/backend { User }
import ../share/tree { Tree }
import ./roles
import ./state { Item, State }

// Someone who may see the family's papers. Only `viewer` makes one, so a query can't skip the
// check.
pub check Viewer { pub readonly account: Text, pub readonly is_historian: Bool }

pub fn viewer(_db: State, user: User) -> Viewer {
  is_historian = roles.is_historian(user.role)
  if not is_historian {
    fail calls.forbidden("This is for the family. The historian hasn't placed you in the tree yet.")
  }

  Viewer { account: user.id, is_historian }
}

pub fn items(db: State, _viewer: Viewer) -> Map<Int, Item> { db.items.all().to_map() }

pub fn tree(db: State, _viewer: Viewer) -> Tree { db.tree() }
