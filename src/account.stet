// Joining, signing in, and a user's own account.
import server/backend { Password, Session, User }
import ../share/tree { Line }
import ./access
import ./account_mail
import ./roles
import ./state { database, State }

pub type UserName = state.UserName

// Once someone has a place, they go by their name in the tree.
pub fn name_of(db: State, account: Str) -> Text {
  if db.places.get(account) is some(place) and db.people.get(place.person) is some(person) {
    return person.name
  }

  db.names.get(account) else ""
}

// `person` is their number in the tree, and `message` is one that the historian hasn't dealt with.
pub data Me {
  name: Text,
  is_family: Bool,
  is_historian: Bool,
  person: Int?,
  confirmed_line: Line?,
  message: Text?,
}

export query me(user: User, db: State) -> Me {
  place = db.places.get(user.id)
  Me {
    name: name_of(db, user.id),
    is_family: access.is_family(db, user),
    is_historian: roles.is_historian(user.role),
    person: place?.person,
    confirmed_line: place?.confirmed_line,
    message: db.messages.get(user.id),
  }
}

// The page calls this twice: the first call mails a code, and the second brings it. Without that, a
// stranger could take someone's address, and be given their place in the tree. The
// function that's passed last runs in the transaction that adds the user. It can refuse them or
// save rows.
export mutation join(
  edit session: Session,
  name: UserName,
  email: Text,
  password: Password,
  code: Text?,
) by anyone {
  safe to repeat

  account_mail.check_can_send()
  backend.sign_up_with_code(edit session, email, password, code, database, (draft, user) => {
    draft.state.names.insert(user.id, name)
  })
}

export mutation sign_in(edit session: Session, email: Text, password: Password) by anyone {
  safe to repeat

  backend.sign_in(edit session, email, password, database)
}

export mutation change_password(
  edit session: Session,
  user: User,
  old_password: Password,
  new_password: Password,
) {
  backend.change_password(edit session, user, old_password, new_password, database, (_, _) => {})
}
