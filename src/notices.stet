// Mail about the draw, since most relatives will visit only once or twice. Each notice is saved in
// the change that it's about, and sent afterward. news.stet has what each one says.
import json { Json }
import server/jobs
import server/saved_state { Tx }
import ./mail_settings { Mailer }
import ./mailing
import ./news { News, Occasion }
import ./roles
import ./state { Party, State, database }

data Notice { account: Text, news: News }

Notice is Json { is_saved = true }

data Outbox {}

Outbox is jobs.Queue {
  name = "notices"
  Value = Notice
}

pub fn tell(edit tx: Tx, account: Str, news: News) {
  Outbox {}.add(edit tx, account, Notice { account, news })
}

pub fn tell_person(db: State, edit tx: Tx, person: Int, news: News) {
  if db.account_of(person) is some(account) { tell(edit tx, account, news) }
}

pub fn tell_family(db: State, edit tx: Tx, news: News) {
  for account in db.places.all().keys() { tell(edit tx, account, news) }
}

pub fn tell_historians(edit tx: Tx, news: News) {
  historians = tx.members.list().items.filter(member => roles.is_historian(member.role))
  for historian in historians { tell(edit tx, historian.id, news) }
}

pub fn tell_party(db: State, edit tx: Tx, party: Party, news: News) {
  match party {
    :historian => tell_historians(edit tx, news)
    :relative(person) => tell_person(db, edit tx, person, news)
  }
}

// Each holder gets one mail for those of these originals that have a recipient.
pub fn tell_senders(db: State, edit tx: Tx, items: [Int]) {
  var by_holder = Map<Party, List<Int>>()
  for item in items {
    if db.recipient(item) is not none { by_holder.get_or_insert(db.holder(item), []).push(item) }
  }

  for holder, held in by_holder { tell_party(db, edit tx, holder, :to_send(held)) }
}

// Each keeper gets one mail for those of these items that have the same deadline.
pub fn tell_deadlines(db: State, edit tx: Tx, items: [Int], occasion: Occasion) {
  var together = Map<(Int, Moment), List<Int>>()
  for item in items {
    if db.custody.get(item) is some(held)
        and held.keeper is some(keeper)
        and db.deadline(held) is some(deadline) {
      together.get_or_insert((keeper, deadline), []).push(item)
    }
  }

  for key, due in together {
    (keeper, deadline) = key
    tell_person(db, edit tx, keeper, :answer_by(deadline, due, occasion))
  }
}

// Each former keeper gets one mail for those of these items that have just lapsed from them.
pub fn tell_lapsed(db: State, edit tx: Tx, items: [Int]) {
  var lost = Map<Int, List<Int>>()
  for item in items {
    if db.custody.get(item)?.lapsed.last() is some(silent) {
      lost.get_or_insert(silent, []).push(item)
    }
  }

  for silent, lapsed in lost { tell_person(db, edit tx, silent, :lapsed(lapsed)) }
}

// Sends notices until the server stops. account_mail.stet logs what's wrong with the settings.
pub fn send_all() {
  (mailer, site_url) = (mail_settings.mailer(), mail_settings.site_url()) catch _ { return }
  Outbox {}.run_calls(
    database,
    :one_peer,
    job => send(mailer, site_url, job),
    options: mailing.until_sent,
  )
}

fn send(mailer: Mailer, site_url: Href, job: jobs.Job<Notice>) {
  member = database.members().get(job.value.account) else return
  mail = job.value.news.mail_to(member, database.state(), Clock.now())
  if mail.is_out_of_date or (member.disabled and not mail.reaches_disabled) { return }
  mailing.send(mailer, member, job.idempotency_key, mail.subject, "{mail.text}\n\n{site_url}\n")
}
