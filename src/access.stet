// Who may see and do what. Queries and mutations get their rows from these functions, and don't
// test the user themselves.
import calls
import server/backend { User }
import server/private_rows
import ../share/ranking { Ranking }
import ../share/tree { Line, Tree }
import ./roles
import ./state { Draw, Item, Place, State }

// Someone who may see the family's papers. Only `viewer` makes one, so a query can't skip the
// check.
pub check Viewer {
  pub readonly account: Text,
  pub readonly place: Place?,
  pub readonly is_historian: Bool,
}

pub fn is_family(db: State, user: User) -> Bool {
  db.places.has(user.id) or roles.is_historian(user.role)
}

pub fn viewer(db: State, user: User) -> Viewer {
  if not is_family(db, user) {
    fail calls.forbidden("This is for the family. The historian hasn't placed you in the tree yet.")
  }

  Viewer {
    account: user.id,
    place: db.places.get(user.id),
    is_historian: roles.is_historian(user.role),
  }
}

pub fn Viewer.own_place(self) -> Place {
  @place else fail calls.forbidden("You need a place in the tree to take part.")
}

pub fn items(db: State, _viewer: Viewer) -> Map<Int, Item> { db.items.all().to_map() }

pub fn item(db: State, _viewer: Viewer, number: Int) -> Item { db.item(number) }
pub fn tree(db: State, _viewer: Viewer) -> Tree { db.tree() }
pub fn entrants(db: State, _viewer: Viewer) -> List<Line> { db.entrants() }
pub fn draw(db: State, _viewer: Viewer) -> Draw? { db.draw() }

// ## Secrets
// main.stet claims that nothing else looks inside a private row.

pub fn own_ranking(db: State, viewer: Viewer) -> Ranking? {
  stored = try db.rankings.get(viewer.account)
  own = try stored.read(private_rows.read_as(viewer.account))
  own.filter(number => db.items.has(number))
}
