// The tree, as the family sees it.
import server/backend { User }
import ../share/tree { Tree }
import ./access
import ./state { State }

pub data Family { tree: Tree }

export query get(user: User, db: State) -> Family {
  Family { tree: access.tree(db, access.viewer(db, user)) }
}
