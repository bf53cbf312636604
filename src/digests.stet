// Mail about weighty changes, gathered so that nobody gets more than one an hour. Each account has
// at most one job, which reads the list when it's sent. So an outage can't make them pile up.
import error
import time
import server/jobs
import server/saved_state { Tx }
import ./change_wording
import ./changes
import ./mail_settings { Mailer }
import ./mailing
import ./state { Listed, Mailed, State, database }

// Changes tend to come several at a time, so the first waits this long for the others.
const gathering_time = 10m
const least_gap = 1h

// A job holds an account's id.
data Digests {}

Digests is jobs.Queue { name = "digests" }

// Has an account mailed whatever it hasn't yet been told.
pub fn queue(edit tx: Tx, account: Str) {
  if Digests {}.count_for(tx, account) == 0 { Digests {}.add(edit tx, account, account) }
}

pub fn queue_for_family(db: State, edit tx: Tx) {
  for account in db.places.all().keys() { queue(edit tx, account) }
}

// The weighty changes that an account is due to be told of, with the oldest first.
pub fn untold(db: State, account: Str) -> List<Listed> {
  if not db.places.has(account) { return [] }
  told = db.mailed.get(account)?.count else 0
  db.changes.all().from(told).values().filter(listed => changes.is_weighty(listed.change))
}

// Sends them until the server stops. account_mail.stet logs what's wrong with the settings.
pub fn send_all() {
  (mailer, site_url) = (mail_settings.mailer(), mail_settings.site_url()) catch _ { return }
  Digests {}.run(
    database,
    :one_peer,
    job => send(mailer, site_url, job),
    save,
    options: mailing.until_sent,
  )
}

// Returns how long the list was, or none if there was nothing to send. A disabled account is sent
// this too, or disabling a rival would hide what's done to them.
fn send(mailer: Mailer, site_url: Href, job: jobs.Job<Text>) -> Int? {
  (db, account) = (database.state(), job.value)
  news = untold(db, account)
  if news.is_empty() { return none }

  var due = job.added_at + gathering_time
  if db.mailed.get(account) is some(last) { due = max(due, last.at + least_gap) }
  time_left = due - Clock.now()
  if time_left > 0s { fail jobs.again_in(time_left) }

  member = database.members().get(account) else fail jobs.give_up(error.other("no such account"))
  count: Int = db.changes.size()
  link: Href = "{site_url}/changes"

  // A later try may have more changes in it, and mustn't be hidden as a repeat.
  key = "{job.idempotency_key}-{count}"
  mailing.send(mailer, member, key, "Changes before the draw", "{wording(news)}\n\n{link}\n")
  count
}

fn save(edit db: State, edit tx: Tx, account: Text, sent: Int?) {
  if sent is some(count) { db.mailed.put(account, Mailed { at: tx.now, count }) }

  // No job was added for a change that was made while this one was being sent.
  if not untold(db, account).is_empty() { Digests {}.add(edit tx, account, account) }
}

fn wording(news: [Listed]) -> Text {
  paragraphs = news.map(listed => {
    heading = "{change_wording.summary(listed)} ({listed.by}, {time.format_http(listed.at)})"
    ([heading] + change_wording.edits(listed)).join("\n")
  })

  "These changes were made while entries were open. Entries can't close within three days of a change, so if you object to one, please tell the historian in that time.\n\n{paragraphs.join("\n\n")}"
}
