// Proves that nobody's reply depends on what someone else has ranked. Each proof calls the exports
// themselves in two worlds, which differ only in one ranking. Nothing runs this code.
//
// Of the mail, it covers only what goes in a digest of changes. It doesn't cover timing, or an
// export that isn't listed here. secrets.tests finds every export by itself.
import calls { Edit, Seen }
import server/backend { Now, Staff, Tx, User }
import server/backend_uploads { SavedFile }
import server/members { Member, Members }
import server/private_rows { Private }
import ../share/catalog { Description }
import ../share/ranking { Ranking }
import ../share/tree { Line }
import ./account
import ./ancestry { Details }
import ./changes
import ./copies
import ./custody
import ./desk
import ./digests
import ./drawing
import ./family
import ./handover { Note, Parcel }
import ./items
import ./people
import ./photos
import ./places
import ./rankings
import ./register
import ./roles { Role }
import ./schedule
import ./state { Custody, Draw, Message, Reply, State }
import ./time_limit

// What an entrant might have ranked instead: any items, in any order.
pub data Secret { owner: Text, ranking: Ranking }

// The family may know who has entered, so this doesn't enter anyone.
fn other_world(db: State, secret: Secret) -> State {
  var other = copy db
  if db.rankings.get(secret.owner) is some(saved) {
    other.rankings.put(secret.owner, Private(saved.owner, secret.ranking))
  }

  other
}

// A refusal can give a secret away too.
type Outcome<T, E> = replied(T) | refused(E)

fn outcome<T, E>(call: fn() -> T fails E) -> Outcome<T, E> {
  :replied(call() catch refusal { return :refused(refusal) })
}

// ## Queries

pub type Query =
  | me
  | person(Staff, number: Int)
  | changes
  | digest(account: Text)
  | copies
  | desk(Staff, Members)
  | parcels
  | record
  | family
  | items
  | item(number: Int)
  | people(Staff, everyone: List<Member>)
  | ranking
  | register(User?)
  | status(Now)

pub fn no_query_depends_on_a_ranking(
  db: State,
  secret: Secret,
  user: User,
  query: Query,
) -> ProofOnly<Bool> fails nothing {
  claim result

  if user.id == secret.owner { return proof_only(true) }
  is_answered_alike(db, other_world(db, secret), user, query)
}

pub fn no_query_depends_on_the_sealed_seed(
  db: State,
  seed: Text,
  user: User,
  query: Query,
) -> ProofOnly<Bool> fails nothing {
  claim result

  is_answered_alike(db, with_sealed_seed(db, seed), user, query)
}

fn with_sealed_seed(db: State, seed: Text) -> State {
  var other = copy db
  if db.draw() is some(draw) {
    other.put_draw(Draw { ..draw, seed: Private(state.seed_owner, seed) })
  }

  other
}

fn is_answered_alike(one: State, other: State, user: User, query: Query) -> ProofOnly<Bool> {
  match query {
    :me => reads_alike(one, other, db => account.me(user, db))
    :person(staff, number) => reads_alike(one, other, db => ancestry.details(staff, db, number))
    :changes => reads_alike(one, other, db => changes.list(user, db))
    :digest(account) => reads_alike(one, other, db => digests.untold(db, account))
    :copies => reads_alike(one, other, db => copies.mine(user, db))
    :desk(staff, accounts) => reads_alike(one, other, db => desk.rows(staff, db, accounts))
    :parcels => reads_alike(one, other, db => handover.mine(user, db))
    :record => reads_alike(one, other, db => drawing.record(user, db))
    :family => reads_alike(one, other, db => family.get(user, db))
    :items => reads_alike(one, other, db => items.list(user, db))
    :item(number) => reads_alike(one, other, db => items.one(user, db, number))
    :people(staff, everyone) => reads_alike(one, other, db => people.accounts(staff, db, everyone))
    :ranking => reads_alike(one, other, db => rankings.mine(user, db))
    :register(reader) => reads_alike(one, other, db => register.get(reader, db))
    :status(now) => reads_alike(one, other, db => schedule.status(user, db, now))
  }
}

fn reads_alike<T, E>(one: State, other: State, read: fn(State) -> T fails E) -> ProofOnly<Bool> {
  (first, second) = (outcome(() => read(one)), outcome(() => read(other)))
  proof_only(identical(first, second))
}

// ## Mutations

// Where a mutation starts from.
pub data Trial { db: State, tx: Tx, secret: Secret }

pub type RelativesMutation =
  | tell_historian(Message)
  | confirm_descent(Line)
  | rank(item: Int)
  | unrank(item: Int)
  | move(item: Int, before: Int?)
  | leave_draw
  | accept(item: Int)
  | ask(item: Int, note: Message)
  | withdraw_request(item: Int)
  | answer(Seen<copies.Request>, is_sent: Bool, reply: Reply)

pub fn taking_part_reveals_no_ranking(
  trial: Trial,
  user: User,
  mutation: RelativesMutation,
) -> ProofOnly<Bool> fails nothing {
  claim result

  // The server always gives a mutation its caller's own transaction.
  if user.id == trial.secret.owner or user.id != trial.tx.user_id { return proof_only(true) }
  match mutation {
    :tell_historian(message) =>
      trial.writes_alike((db, tx) => places.tell_historian(edit db, edit tx, message))
    :confirm_descent(line) =>
      trial.writes_alike((db, tx) => places.confirm_descent(user, edit db, edit tx, line))
    :rank(item) => trial.writes_alike((db, tx) => rankings.add(user, edit db, edit tx, item))
    :unrank(item) => trial.writes_alike((db, tx) => rankings.remove(user, edit db, edit tx, item))
    :move(item, before) =>
      trial.writes_alike((db, tx) => rankings.move(user, edit db, edit tx, item, before))
    :leave_draw => trial.writes_alike((db, tx) => rankings.withdraw(user, edit db, edit tx))
    :accept(item) => trial.writes_alike((db, tx) => custody.accept(user, edit db, edit tx, item))
    :ask(item, note) =>
      trial.writes_alike((db, tx) => copies.ask(user, edit db, edit tx, item, note))
    :withdraw_request(item) =>
      trial.writes_alike((db, tx) => copies.withdraw(user, edit db, edit tx, item))
    :answer(seen, is_sent, reply) =>
      trial.writes_alike((db, tx) => copies.answer(user, edit db, edit tx, seen, is_sent, reply))
  }
}

pub type HandoverMutation =
  | write_note(item: Int, change: Edit<Note>)
  | mark_sent(Seen<Parcel>, note: Note)
  | take_back_mark(Seen<Parcel>)
  | confirm_arrival(item: Int)

pub fn handing_over_reveals_no_ranking(
  trial: Trial,
  user: User,
  mutation: HandoverMutation,
) -> ProofOnly<Bool> fails nothing {
  claim result

  match mutation {
    :write_note(item, change) =>
      trial.writes_alike((db, tx) => handover.write_note(user, edit db, edit tx, item, change))
    :mark_sent(seen, note) =>
      trial.writes_alike((db, tx) => handover.mark_sent(user, edit db, edit tx, seen, note))
    :take_back_mark(seen) =>
      trial.writes_alike((db, _) => handover.take_back_mark(user, edit db, seen))
    :confirm_arrival(item) =>
      trial.writes_alike((db, tx) => handover.confirm_arrival(user, edit db, edit tx, item))
  }
}

// The historian's mutations are in groups, since one proof of them all is too large.
pub type RecordsMutation =
  | remove_person(number: Int, seen: Seen<Text>)
  | add_item(Description)
  | update_item(number: Int, change: Edit<Description>)
  | remove_item(number: Int, seen: Seen<Description>)
  | set_photo(photos.NewPhoto, List<SavedFile>)

pub fn recording_reveals_no_ranking(
  trial: Trial,
  staff: Staff,
  mutation: RecordsMutation,
) -> ProofOnly<Bool> fails nothing {
  claim result

  match mutation {
    :remove_person(number, seen) =>
      trial.writes_alike((db, tx) => ancestry.remove(staff, edit db, edit tx, number, seen))
    :add_item(description) =>
      trial.writes_alike((db, tx) => items.add(staff, edit db, edit tx, description))
    :update_item(number, change) =>
      trial.writes_alike((db, tx) => items.update(staff, edit db, edit tx, number, change))
    :remove_item(number, seen) =>
      trial.writes_alike((db, tx) => items.remove(staff, edit db, edit tx, number, seen))
    :set_photo(photo, files) =>
      trial.writes_alike((db, tx) => photo.save(staff, edit db, edit tx, files))
  }
}

// These two are too large to prove in a group, or through `writes_alike`.
pub fn adding_a_person_reveals_no_ranking(
  trial: Trial,
  staff: Staff,
  details: Details,
) -> ProofOnly<Bool> fails nothing {
  claim result

  (first, second) = trial.run((db, tx) => ancestry.add(staff, edit db, edit tx, details))
  prove first.db.last_person == second.db.last_person
  prove (first.outcome is :replied(_)) == (second.outcome is :replied(_))
  prove identical(first.outcome, second.outcome)
  prove identical(first.db.people, second.db.people)
  prove identical(first.db.changes, second.db.changes)
  proof_only(end_alike(first, second, trial.secret.owner))
}

pub fn editing_a_person_reveals_no_ranking(
  trial: Trial,
  staff: Staff,
  number: Int,
  change: Edit<Details>,
) -> ProofOnly<Bool> fails nothing {
  claim result

  (first, second) = trial.run((db, tx) => ancestry.update(staff, edit db, edit tx, number, change))
  prove (first.outcome is :replied(_)) == (second.outcome is :replied(_))
  prove identical(first.outcome, second.outcome)
  prove identical(first.db.people, second.db.people)
  prove identical(first.db.changes, second.db.changes)
  proof_only(end_alike(first, second, trial.secret.owner))
}

pub fn setting_a_role_reveals_no_ranking(
  trial: Trial,
  staff: Staff,
  id: Text,
  role: Role,
) -> ProofOnly<Bool> fails nothing {
  claim result

  trial.writes_alike((db, tx) => people.set_role(staff, edit db, edit tx, id, role))
}

pub fn disabling_an_account_reveals_no_ranking(
  trial: Trial,
  staff: Staff,
  id: Text,
) -> ProofOnly<Bool> fails nothing {
  claim result

  (first, second) = trial.run((db, tx) => people.set_disabled(staff, edit db, edit tx, id, true))
  prove (first.outcome is :replied(_)) == (second.outcome is :replied(_))
  prove identical(first.outcome, second.outcome)
  prove identical(first.db.changes, second.db.changes)
  proof_only(end_alike(first, second, trial.secret.owner))
}

pub fn enabling_an_account_reveals_no_ranking(
  trial: Trial,
  staff: Staff,
  id: Text,
) -> ProofOnly<Bool> fails nothing {
  claim result

  (first, second) = trial.run((db, tx) => people.set_disabled(staff, edit db, edit tx, id, false))
  prove identical(first.outcome, second.outcome)
  prove identical(first.db.enabled_at, second.db.enabled_at)
  prove identical(first.db.alarms, second.db.alarms)
  proof_only(end_alike(first, second, trial.secret.owner))
}

// Inviting someone is left out, since the prover can't tell that the library makes the same account
// in both worlds.
pub fn withdrawing_an_invitation_reveals_no_ranking(
  trial: Trial,
  staff: Staff,
  id: Text,
) -> ProofOnly<Bool> fails nothing {
  claim result

  trial.writes_alike((db, tx) => people.withdraw(staff, edit db, edit tx, id))
}

pub type PlacesMutation =
  | dismiss_message(id: Text, seen: Seen<Text>)
  | give_place(id: Text, seen: Seen<Text?>, person: Int)
  | take_back_place(id: Text, seen: Seen<Int?>)

pub fn giving_places_reveals_no_ranking(
  trial: Trial,
  staff: Staff,
  mutation: PlacesMutation,
) -> ProofOnly<Bool> fails nothing {
  claim result

  match mutation {
    :dismiss_message(id, seen) =>
      trial.writes_alike((db, _) => places.dismiss_message(staff, edit db, id, seen))
    :give_place(id, seen, person) =>
      trial.writes_alike((db, tx) => places.give(staff, edit db, edit tx, id, seen, person))
    :take_back_place(id, seen) =>
      trial.writes_alike((db, tx) => places.take_back(staff, edit db, edit tx, id, seen))
  }
}

pub type ScheduleMutation =
  | open(schedule.Opening)
  | move_closing(seen: Seen<Moment>, closes_at: Moment)
  | close_now

pub fn scheduling_reveals_no_ranking(
  trial: Trial,
  staff: Staff,
  mutation: ScheduleMutation,
) -> ProofOnly<Bool> fails nothing {
  claim result

  match mutation {
    :open(opening) => trial.writes_alike((db, tx) => opening.save(staff, edit db, edit tx))
    :move_closing(seen, closes_at) => trial.writes_alike(
      (db, tx) => schedule.move_closing(staff, edit db, edit tx, seen, closes_at)
    )
    :close_now => trial.writes_alike((db, tx) => schedule.close_now(staff, edit db, edit tx))
  }
}

pub fn setting_a_deadline_reveals_no_ranking(
  trial: Trial,
  staff: Staff,
  keeper: Int,
  deadline: Moment,
) -> ProofOnly<Bool> fails nothing {
  claim result

  (first, second) =
    trial.run((db, tx) => time_limit.set_deadline(staff, edit db, edit tx, keeper, deadline))
  prove (first.outcome is :replied(_)) == (second.outcome is :replied(_))
  prove identical(first.db.alarms, second.db.alarms)
  proof_only(
    identical(first.outcome, second.outcome)
      and have_same_rows(first.db, second.db, trial.secret.owner)
  )
}

// Who a declined item goes to has to depend on the rankings. Nothing else about declining does.
pub fn declining_reveals_only_the_next_keeper(
  trial: Trial,
  user: User,
  item: Int,
) -> ProofOnly<Bool> fails nothing {
  claim result

  (first, second) = trial.run((db, tx) => custody.decline(user, edit db, edit tx, item))
  prove identical(first.outcome, second.outcome)
  if first.db.custody.get(item)?.keeper != second.db.custody.get(item)?.keeper {
    return proof_only(identical(first.outcome, second.outcome))
  }

  prove identical(first.db.custody, second.db.custody)
  prove every key: (Int, Text) {
    identical(first.db.copy_requests.row(key), second.db.copy_requests.row(key))
  }

  proof_only(end_alike(first, second, trial.secret.owner))
}

// The same goes for lapsing, and the rules give an item to the same person either way.
pub fn lapsing_reveals_only_the_next_keepers(trial: Trial) -> ProofOnly<Bool> fails nothing {
  claim result

  (accounts, now) = (trial.tx.members, trial.tx.now)
  var one = copy trial.db, other = other_world(trial.db, trial.secret)
  (ours, theirs) =
    (custody.lapses_due(one, accounts, now), custody.lapses_due(other, accounts, now))
  prove every item: Int { ours.has(item) == theirs.has(item) }
  prove ours.is_empty() == theirs.is_empty()

  var our_tx = copy trial.tx, their_tx = copy trial.tx

  // allow(lost-edit): this is a dry run, and the mail that it queues isn't compared.
  custody.lapse_overdue(edit one, edit our_tx)

  // allow(lost-edit): so is this.
  custody.lapse_overdue(edit other, edit their_tx)
  prove if ours.is_empty() {
    identical(one.alarms, trial.db.alarms) and identical(other.alarms, trial.db.alarms)
  }

  prove identical(one.alarms, other.alarms)
  prove lapse_alike(one, other)
  prove every item: Int {
    identical(one.deliveries.row(item), other.deliveries.row(item))
  }

  prove if have_same_keepers(one, other) {
    every key: (Int, Text) {
      identical(one.copy_requests.row(key), other.copy_requests.row(key))
    }
  }

  proof_only(
    lapse_alike(one, other)
      and (not have_same_keepers(one, other) or have_same_rows(one, other, trial.secret.owner))
  )
}

// Each item's custody is the same, apart from who keeps it now.
spec fn lapse_alike(one: State, other: State) -> Bool {
  every item: Int {
    if one.custody.row(item) is some(ours) {
      other.custody.row(item) is some(theirs) and ours == Custody { ..theirs, keeper: ours.keeper }
    } else {
      other.custody.row(item) is none
    }
  }
}

spec fn have_same_keepers(one: State, other: State) -> Bool {
  every item: Int {
    one.custody.row(item)?.keeper == other.custody.row(item)?.keeper
  }
}

fn Trial.writes_alike<T: Owned, E>(
  self,
  write: fn(edit State, edit Tx) -> T fails E,
) -> ProofOnly<Bool> {
  (first, second) = @run(write)
  proof_only(end_alike(first, second, @secret.owner))
}

data Ending<T, E> { outcome: Outcome<T, E>, db: State }

fn Trial.run<T: Owned, E>(
  self,
  write: fn(edit State, edit Tx) -> T fails E,
) -> (Ending<T, E>, Ending<T, E>) {
  (@run_in(@db, write), @run_in(other_world(@db, @secret), write))
}

fn Trial.run_in<T, E>(
  self,
  world: State,
  write: fn(edit State, edit Tx) -> T fails E,
) -> Ending<T, E> {
  var db = copy world, tx = copy @tx

  // allow(lost-edit): this is a dry run, and the mail that it queues isn't compared.
  ended = outcome(() => write(edit db, edit tx))
  Ending { outcome: ended, db }
}

// The worlds still differ only in that ranking, so it hasn't been copied to where a later call
// could find it.
spec fn end_alike<T, E>(first: Ending<T, E>, second: Ending<T, E>, owner: Text) -> Bool {
  (one, other) = (first.db, second.db)
  identical(first.outcome, second.outcome)
    and identical(one, State { ..other, rankings: one.rankings, copy_requests: one.copy_requests })
    and (every key: (Int, Text) {
      identical(one.copy_requests.row(key), other.copy_requests.row(key))
    })
    and one.rankings.differs_only_at(other.rankings, owner)
    and one.rankings.row(owner)?.owner == other.rankings.row(owner)?.owner
}

// For a change that goes through several items, whose tables the prover knows only by their rows.
spec fn have_same_rows(one: State, other: State, owner: Text) -> Bool {
  identical(one, State {
    ..other,
    rankings: one.rankings,
    copy_requests: one.copy_requests,
    custody: one.custody,
    deliveries: one.deliveries,
  })
    and (every item: Int { one.custody.row(item) == other.custody.row(item) })
    and (every item: Int {
      identical(one.deliveries.row(item), other.deliveries.row(item))
    })
    and (every key: (Int, Text) {
      identical(one.copy_requests.row(key), other.copy_requests.row(key))
    })
    and one.rankings.differs_only_at(other.rankings, owner)
    and one.rankings.row(owner)?.owner == other.rankings.row(owner)?.owner
}
