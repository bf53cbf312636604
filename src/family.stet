// The tree and who is taking part, from which the page works out everyone's chance.
import server/backend { User }
import ../share/tree { Line, Tree }
import ./access
import ./state { State }

pub data Family { tree: Tree, entrants: List<Line> }

export query get(user: User, db: State) -> Family {
  viewer = access.viewer(db, user)
  Family { tree: access.tree(db, viewer), entrants: access.entrants(db, viewer) }
}
