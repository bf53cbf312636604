// Any relative can ask for a copy of an item that they don't keep. It isn't only for those who
// ranked it, or asking would give a ranking away.
import calls { Seen }
import server/backend { Tx, User }
import ./access
import ./account
import ./notices
import ./state { CopyMail, CopyRequest, State }

pub type Note = state.Message
pub type Reply = state.Reply
pub type Stage = state.CopyStage

// `asker` is an account's id. `is_original_away` is true until it reaches whoever keeps it.
pub data Request {
  item: Int,
  title: Text,
  asker: Text,
  asker_name: Text,
  note: Text,
  stage: Stage,
  reply: Text,
  is_original_away: Bool = false,
}

pub data Requests { made: List<Request> = [], received: List<Request> = [] }

fn shown(db: State, item: Int, asker: Str, saved: CopyRequest) -> Request {
  CopyRequest { note, stage, reply } = saved
  Request {
    item,
    title: db.item(item).description.title,
    asker,
    asker_name: account.name_of(db, asker),
    note,
    stage,
    reply,
    is_original_away: not db.is_in_place(item),
  }
}

export query mine(user: User, db: State) -> Requests {
  var requests = Requests {}
  viewer = access.viewer(db, user)
  for key, saved in access.copy_requests(db, viewer) {
    request = shown(db, key.0, key.1, saved)
    if request.asker == user.id {
      // A historian isn't waiting for a copy of an item that has since come back to her.
      if saved.stage is :waiting and viewer.keeps(db, key.0) { continue }
      requests.made.push(request)
    } else {
      requests.received.push(request)
    }
  }

  requests
}

// Asking again replaces a request that has been answered.
export mutation ask(user: User, edit db: State, edit tx: Tx, item: Int, note: Note) {
  viewer = access.viewer(db, user)
  title = access.item(db, viewer, item).description.title
  if db.draw()?.made is none {
    fail calls.invalid("You can ask for a copy once the draw has been made.")
  }

  if viewer.keeps(db, item) { fail calls.invalid("That item is in your own keeping.") }
  if db.copy_requests.get((item, tx.user_id))?.stage == :waiting {
    fail calls.invalid("You've already asked for a copy of this.")
  }

  db.copy_requests.put((item, tx.user_id), CopyRequest { note })
  tell_keeper(edit db, edit tx, item, title)
}

// Withdrawing a request and making it again mails the same keeper at most once a day. The
// historian stands in for an item that has none.
fn tell_keeper(edit db: State, edit tx: Tx, item: Int, title: Str) {
  keeper = db.custody.get(item)?.keeper
  if db.copy_mails.get((item, tx.user_id)) is some(last)
      and last.keeper == keeper
      and tx.now < last.at + 24h {
    return
  }

  db.copy_mails.put((item, tx.user_id), CopyMail { at: tx.now, keeper })
  match keeper {
    some(person) => notices.tell_person(db, edit tx, person, :copy_asked(title))
    none => notices.tell_historians(edit tx, :copy_asked(title))
  }
}

export mutation withdraw(user: User, edit db: State, edit tx: Tx, item: Int) {
  _ = access.viewer(db, user)
  db.copy_requests.remove((item, tx.user_id))
}

export mutation answer(
  user: User,
  edit db: State,
  edit tx: Tx,
  seen: Seen<Request>,
  is_sent: Bool,
  reply: Reply,
) {
  (item, asker) = (seen.value.item, seen.value.asker)
  saved = access.request_to_answer(db, access.viewer(db, user), item, asker)
  if saved.stage is not :waiting {
    fail calls.invalid("That request has already been answered.")
  }

  seen.check_unchanged(shown(db, item, asker, saved))
  stage: Stage = if is_sent { :sent } else { :refused }
  db.copy_requests.put((item, asker), CopyRequest { note: saved.note, stage, reply })
  db.copy_mails.remove((item, asker))
  notices.tell(edit tx, asker, :copy_answered(db.item(item).description.title))
}
