// Mail about the draw, since most relatives will visit only once or twice. Each notice is saved in
// the change that it's about, and sent afterward. None quotes a ranking or a private message.
import json { Json }
import time
import server/jobs
import server/saved_state { Tx }
import ./mail_settings { Mailer }
import ./mailing
import ./roles
import ./state { Party, Place, State, database }

// Why a keeper is being told their deadline.
pub table Occasion | subject: Str                | opening: Str {
  drawn            | "The draw has been made"    | "This is what you've been drawn for:"
  declined         | "An item has passed to you" | "This was declined, and you were the next person drawn:"
  lapsed           | "An item has passed to you" | "This wasn't answered in time, and you were the next person drawn:"
  enabled          | "A new deadline to answer"  | "Your account has been enabled, so you have at least 21 days from then to answer for this:"
  reminder         | "A reminder to answer"      | "You have yet to answer for this:"
  new_limit        | "A deadline to answer"      | "Keepers now have 21 days to answer, and you have yet to answer for this:"
  set_by_historian | "A new deadline to answer"  | "The historian has set a new deadline for you to answer for this:"
}

// `answer_by` has replaced `passed_to_you`, and `drawn` with any titles. An earlier version may
// have left those waiting to be sent.
pub type News =
  | message_waiting
  | placed
  | unplaced
  | disabled
  | enabled(at: Moment)
  | entries_close(at: Moment, seal: Text)
  | drawn(titles: List<Text>)
  | passed_to_you(title: Text)
  | answer_by(deadline: Moment, items: List<Int>, occasion: Occasion)
  | lapsed(items: List<Int>)
  | came_back(title: Text)
  | unclaimed(items: List<Int>)
  | to_send(items: List<Int>)
  | sent(item: Int)
  | copy_asked(title: Text)
  | copy_answered(title: Text)

data Notice { account: Text, news: News }

Occasion is Json
News is Json
Notice is Json { is_saved = true }

data Outbox {}

Outbox is jobs.Queue {
  name = "notices"
  Value = Notice
}

pub fn tell(edit tx: Tx, account: Str, news: News) {
  Outbox {}.add(edit tx, account, Notice { account, news })
}

pub fn tell_person(db: State, edit tx: Tx, person: Int, news: News) {
  if db.account_of(person) is some(account) { tell(edit tx, account, news) }
}

pub fn tell_family(db: State, edit tx: Tx, news: News) {
  for account in db.places.all().keys() { tell(edit tx, account, news) }
}

pub fn tell_historians(edit tx: Tx, news: News) {
  historians = tx.members.list().items.filter(member => roles.is_historian(member.role))
  for historian in historians { tell(edit tx, historian.id, news) }
}

pub fn tell_party(db: State, edit tx: Tx, party: Party, news: News) {
  match party {
    :historian => tell_historians(edit tx, news)
    :relative(person) => tell_person(db, edit tx, person, news)
  }
}

// Each holder gets one mail for those of these originals that have a recipient.
pub fn tell_senders(db: State, edit tx: Tx, items: [Int]) {
  var by_holder = Map<Party, List<Int>>()
  for item in items {
    if db.recipient(item) is not none { by_holder.get_or_insert(db.holder(item), []).push(item) }
  }

  for holder, held in by_holder { tell_party(db, edit tx, holder, :to_send(held)) }
}

// Each keeper gets one mail for those of these items that have the same deadline.
pub fn tell_deadlines(db: State, edit tx: Tx, items: [Int], occasion: Occasion) {
  var together = Map<(Int, Moment), List<Int>>()
  for item in items {
    if db.custody.get(item) is some(held)
        and held.keeper is some(keeper)
        and db.deadline(held) is some(deadline) {
      together.get_or_insert((keeper, deadline), []).push(item)
    }
  }

  for key, due in together {
    (keeper, deadline) = key
    tell_person(db, edit tx, keeper, :answer_by(deadline, due, occasion))
  }
}

// Returns a subject and a text.
fn Notice.wording(self, db: State, now: Moment, is_disabled: Bool) -> (Text, Text) {
  match @news {
    :message_waiting =>
      ("A message for the historian", "Someone has written to you. It's on the People screen.")
    :placed if is_disabled => (
      "Your place in the family tree",
      "The historian has given you your place. You can see the tree and the items once your account is enabled.",
    )
    :placed => (
      "Your place in the family tree",
      "The historian has given you your place, so you can now see the tree and the items.",
    )
    :unplaced => (
      "Your place has been taken back",
      "The historian has taken back your place in the tree, so you aren't in the draw. If that's a mistake, please write to her.",
    )
    :disabled => (
      "Your account has been disabled",
      "The historian has disabled your account, so you can't sign in. {standing(db.places.get(@account))} If that's a mistake, please tell her before entries close.",
    )
    :enabled(_) => (
      "You can sign in again",
      "The historian has enabled your account, so you can sign in again.\n\n{closing_time(closes_at(db), now)}",
    )
    :entries_close(at, seal) => (
      "The closing time for entries",
      "{closing_time(at, now)}\n\nKeep this seal, to check the draw with afterward:\n{seal}",
    )
    :drawn(won) if won.is_empty() => (
      "The draw has been made",
      "You weren't drawn for an item, but you can ask any keeper for a copy.",
    )
    :drawn(won) => (
      "The draw has been made",
      "Please accept or decline what you've been drawn for:\n\n{won.join("\n")}",
    )
    :passed_to_you(title) => (
      "An item has passed to you",
      "“{title}” was declined, and you were the next person drawn. Please accept or decline it.",
    )
    :answer_by(deadline, items, occasion) => (
      occasion.subject,
      "{occasion.opening}\n\n{titles(db, @unanswered(db, items, deadline))}\n\nPlease accept or decline before {time.format_http(deadline)}. The site shows that in your own time. Whatever you haven't answered by then passes on.",
    )
    :came_back(title) => (
      "An item has come back to you",
      "“{title}” was declined, and there's nobody left to keep it. Any requests for copies of it are now yours to answer.",
    )
    :lapsed(items) => (
      "Your time to answer has run out",
      "You didn't accept or decline by your deadline, so this has lapsed, and passed on:\n\n{titles(db, items)}\n\nYou can still ask for a copy.",
    )
    :unclaimed(items) => (
      "An item has come back to you",
      "This wasn't answered in time, and there's nobody left to keep it:\n\n{titles(db, items)}\n\nAny requests for copies are now yours to answer.",
    )
    :to_send(items) => (
      "An original to send",
      "There's now someone to send this to:\n\n{titles(db, items)}\n\nYour home screen says who, and has any note from them.",
    )
    :sent(item) => (
      "An original is on its way",
      "This has been marked as sent to you:\n\n{titles(db, [item])}\n\nYour home screen has any note from the sender. Please confirm there when it arrives.",
    )
    :copy_asked(title) =>
      ("A request for a copy", "A relative has asked you for a copy of “{title}”.")
    :copy_answered(title) =>
      ("An answer to your request", "Your request for a copy of “{title}” has been answered.")
  }
}

fn standing(place: Place?) -> Text {
  held = place else return "You have no place in the tree, so you aren't in the draw."
  if held.confirmed_line is none { return "You have yet to confirm your descent." }
  "If you've entered the draw, you're still in it."
}

fn closes_at(db: State) -> Moment { db.draw()?.closes_at else panic("entries have opened") }

// An outage can hold a mail until entries have closed.
fn closing_time(at: Moment, now: Moment) -> Text {
  if at <= now { return "Entries closed at {time.format_http(at)}." }
  "Confirm your descent and rank what you'd care for before {time.format_http(at)}. The site shows that in your own time."
}

fn titles(db: State, items: [Int]) -> Text {
  items
    .map(item => {
      Text(db.items.get(item)?.description.title else panic("the catalog is frozen"))
    })
    .join("\n")
}

// Those of the items that its reader still has to answer by this deadline.
fn Notice.unanswered(self, db: State, items: [Int], deadline: Moment) -> List<Int> {
  person = db.places.get(@account)?.person
  items.filter(item => {
    db.custody.get(item) is some(held) and held.keeper == person and db.deadline(held) == deadline
  })
}

// A notice that has been held up could otherwise arrive after the one that replaces it.
fn Notice.is_out_of_date(self, db: State, now: Moment) -> Bool {
  match @news {
    :placed => not db.places.has(@account)
    :unplaced => db.places.has(@account)
    :enabled(at) =>
      db.places.get(@account) is not some(place) or db.enabled_at.get(place.person) != at
    :entries_close(at, _) => not db.places.has(@account) or db.draw()?.closes_at != at
    :answer_by(deadline, items, _) => deadline <= now or @unanswered(db, items, deadline).is_empty()
    :to_send(items) => items.all(item => db.recipient(item) is none)
    :drawn(_) | :passed_to_you(_) | :came_back(_) | :lapsed(_) | :unclaimed(_) => false
    :disabled | :message_waiting | :sent(_) | :copy_asked(_) | :copy_answered(_) => false
  }
}

// Someone who is disabled can't sign in to see where they stand, so they have to be mailed it.
table is_for(news: News, is_disabled: Bool) -> Bool {
  :placed or :unplaced | _ => true
  :entries_close(_, _) | _ => true
  :disabled            | _ => is_disabled
  _                    | _ => not is_disabled
}

// Sends notices until the server stops. account_mail.stet logs what's wrong with the settings.
pub fn send_all() {
  (mailer, site_url) = (mail_settings.mailer(), mail_settings.site_url()) catch _ { return }
  Outbox {}.run_calls(
    database,
    :one_peer,
    job => send(mailer, site_url, job),
    options: mailing.until_sent,
  )
}

fn send(mailer: Mailer, site_url: Href, job: jobs.Job<Notice>) {
  member = database.members().get(job.value.account) else return
  (db, now) = (database.state(), Clock.now())
  if job.value.is_out_of_date(db, now) { return }
  if not is_for(job.value.news, member.disabled) { return }
  (subject, text) = job.value.wording(db, now, member.disabled)
  mailing.send(mailer, member, job.idempotency_key, subject, "{text}\n\n{site_url}\n")
}
