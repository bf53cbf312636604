// What a historian does to other people's accounts. Historians can demote or disable each other,
// but nobody can change their own account, so one is always left.
//
// Nothing here sets a password or an address, since whoever can do that can sign in as anyone, and
// read what's private to them. People choose their own passwords, by a link that's mailed to them.
import fields
import server/backend { After, Staff, Tx }
import server/members
import server/password_reset
import ./account
import ./account_mail
import ./changes
import ./notices
import ./places
import ./roles { Role }
import ./state { database, State }
import ./time_limit

// If the role went to whoever joined first, a stranger could take over a new server. If no
// historian can sign in, a new ADMIN_EMAIL adds another, who can then disable the old ones.
pub fn add_first_historian() {
  members.add_admin_from_env_with(
    "ADMIN_EMAIL",
    "ADMIN_PASSWORD",
    database,
    Role.historian.rank(),
    (draft, admin) => { draft.state.names.insert(admin.id, "The historian") },
  )
}

// Those who need the historian's attention come first.
pub table Progress | label: Str {
  unplaced         | "No place in the tree"
  invited          | "Invited"
  placed           | "Descent not confirmed"
  confirmed        | "Descent confirmed"
  entered          | "In the draw"
  disabled         | "Disabled"
}

pub data Account {
  key id: Text,
  name: Text,
  email: Text,
  role: Role,
  person: Int?,
  message: Text?,
  progress: Progress,
  may_change: Bool,
}

pub Account is fields.Fields

fn progress_of(db: State, member: members.Member) -> Progress {
  if member.disabled { return :disabled }
  if member.invited { return :invited }
  place = db.places.get(member.id) else return :unplaced
  if place.confirmed_line is none { return :placed }
  if db.rankings.has(member.id) { :entered } else { :confirmed }
}

export query list(staff: Staff) -> List<Account> {
  accounts(staff, database.state(), database.members().list().items)
}

// privacy.stet covers this and not `list`, so put any new logic here.
pub fn accounts(staff: Staff, db: State, everyone: [members.Member]) -> List<Account> {
  everyone.map(member => Account {
    id: member.id,
    name: account.name_of(db, member.id),
    email: member.name,
    role: roles.with_rank(member.role),
    person: db.places.get(member.id)?.person,
    message: db.messages.get(member.id),
    progress: progress_of(db, member),
    may_change: member.id != staff.id,
  })
}

// Adds a member, and mails them a link. Until they've used it, inviting them again sends a new one.
// Checking the mail settings needs a port, which a transaction can't use. So this returns `After`,
// and Invitation's `save` is the transaction.
export mutation invite(_: Staff, email: Text, person: Int?) -> After<Invitation, ()> {
  account_mail.check_can_send()
  After(Invitation { email, person })
}

data Invitation { email: Text, person: Int? }

Invitation is backend.Change {
  fn save(self, staff: Staff, edit db: State, edit tx: Tx) {
    member = password_reset.invite(edit tx, @email, members.as_staff(staff), database)
    db.names.put(member.id, "Guest")
    if @person is some(person) { places.place(edit db, edit tx, member.id, person) }
  }
}

// Removes someone who hasn't accepted, which ends their link and frees their address.
export mutation withdraw(staff: Staff, edit db: State, edit tx: Tx, id: Text) {
  members.withdraw_invitation(edit tx, id, members.as_staff(staff), database)
  db.names.remove(id)
  places.vacate(edit db, edit tx, id)
}

export mutation set_role(staff: Staff, edit _db: State, edit tx: Tx, id: Text, role: Role) {
  members.set_role(edit tx, id, role.rank(), members.as_staff(staff), database)
}

// For someone who has left. They're signed out and can't sign in, and their rows stay.
export mutation set_disabled(
  staff: Staff,
  edit db: State,
  edit tx: Tx,
  id: Text,
  is_disabled: Bool,
) {
  if is_disabled {
    disable(staff, edit db, edit tx, id)
  } else {
    enable(staff, edit db, edit tx, id)
  }
}

// main.stet claims that nothing else enables an account, so a keeper's 21 days always start afresh.
pub fn enable(staff: Staff, edit db: State, edit tx: Tx, id: Str) {
  claim if succeeds and (old tx).members.get(id)?.disabled == true {
    if (old db).places.row(id) is some(place) { db.enabled_at.row(place.person) == tx.now }
  }

  was_disabled = tx.members.get(id)?.disabled == true
  members.enable(edit tx, id, members.as_staff(staff), database)
  if was_disabled and db.places.get(id) is some(place) {
    time_limit.start_afresh(edit db, edit tx, place.person)
    if db.is_open(tx.now) { notices.tell(edit tx, id, :enabled(tx.now)) }
  }
}

// The rules can't see what an account was before a change, so main.stet claims that nothing else
// disables one.
pub fn disable(staff: Staff, edit db: State, edit tx: Tx, id: Str) {
  claim if succeeds and (old db).is_open(tx.now) and (old tx).members.get(id)?.disabled == false {
    if (old db).places.row(id) is some(place) {
      (old db).changes.row((old db).changes.size()) is none
        and db.changes.row((old db).changes.size())?.change == :disabled(place.person)
    }
  }

  was_enabled = tx.members.get(id)?.disabled == false
  members.disable(edit tx, id, members.as_staff(staff), database)
  if not was_enabled or not db.is_open(tx.now) { return }
  notices.tell(edit tx, id, :disabled)
  place = db.places.get(id) else return
  changes.record(edit db, edit tx, :disabled(place.person))
}
