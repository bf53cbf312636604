// Proves that nobody's reply depends on what someone else has ranked. Each proof calls the exports
// themselves in two worlds, which differ only in one ranking. Nothing runs this code.
//
// It doesn't cover mail, timing, or an export that isn't listed here. secrets.tests finds every
// export by itself.
import server/backend { Now, Staff, User }
import server/members { Member }
import server/private_rows { Private }
import ../share/ranking { Ranking }
import ./account
import ./ancestry
import ./copies
import ./drawing
import ./family
import ./items
import ./people
import ./rankings
import ./register
import ./schedule
import ./state { Draw, State }

// What an entrant might have ranked instead: any items, in any order.
pub data Secret { owner: Text, ranking: Ranking }

// The family may know who has entered, so this doesn't enter anyone.
fn other_world(db: State, secret: Secret) -> State {
  var other = copy db
  if db.rankings.has(secret.owner) {
    other.rankings.put(secret.owner, Private(secret.owner, secret.ranking))
  }

  other
}

// A refusal can give a secret away too.
type Outcome<T, E> = replied(T) | refused(E)

fn outcome<T, E>(call: fn() -> T fails E) -> Outcome<T, E> {
  :replied(call() catch refusal { return :refused(refusal) })
}

// ## Queries

pub type Query =
  | me
  | person(Staff, number: Int)
  | copies
  | record
  | family
  | items
  | item(number: Int)
  | people(Staff, everyone: List<Member>)
  | ranking
  | register(User?)
  | status(Now)

pub fn no_query_depends_on_a_ranking(
  db: State,
  secret: Secret,
  user: User,
  query: Query,
) -> ProofOnly<Bool> fails nothing {
  claim result

  if user.id == secret.owner { return proof_only(true) }
  is_answered_alike(db, other_world(db, secret), user, query)
}

pub fn no_query_depends_on_the_sealed_seed(
  db: State,
  seed: Text,
  user: User,
  query: Query,
) -> ProofOnly<Bool> fails nothing {
  claim result

  is_answered_alike(db, with_sealed_seed(db, seed), user, query)
}

fn with_sealed_seed(db: State, seed: Text) -> State {
  var other = copy db
  if db.draw() is some(draw) {
    other.put_draw(Draw { ..draw, seed: Private(state.seed_owner, seed) })
  }

  other
}

fn is_answered_alike(one: State, other: State, user: User, query: Query) -> ProofOnly<Bool> {
  match query {
    :me => reads_alike(one, other, db => account.me(user, db))
    :person(staff, number) => reads_alike(one, other, db => ancestry.details(staff, db, number))
    :copies => reads_alike(one, other, db => copies.mine(user, db))
    :record => reads_alike(one, other, db => drawing.record(user, db))
    :family => reads_alike(one, other, db => family.get(user, db))
    :items => reads_alike(one, other, db => items.list(user, db))
    :item(number) => reads_alike(one, other, db => items.one(user, db, number))
    :people(staff, everyone) => reads_alike(one, other, db => people.accounts(staff, db, everyone))
    :ranking => reads_alike(one, other, db => rankings.mine(user, db))
    :register(reader) => reads_alike(one, other, db => register.get(reader, db))
    :status(now) => reads_alike(one, other, db => schedule.status(user, db, now))
  }
}

fn reads_alike<T, E>(one: State, other: State, read: fn(State) -> T fails E) -> ProofOnly<Bool> {
  (first, second) = (outcome(() => read(one)), outcome(() => read(other)))
  proof_only(identical(first, second))
}
