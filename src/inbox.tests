// How scenes read the mail that the relay has taken. `about` picks mail by words in its subject.
import server/scenarios { Checkpoint, OutgoingCall, wait }

// Mail is sent from a queue, after the reply. So a scene has to let time pass before it looks for
// any, or concludes that none came. This is ample, and is less than the minute that scenes leave
// themselves before a deadline.
pub fn wait_for_mail() { wait(20s) }

// The text of each mail to them, once the queue has had time to empty.
pub fn mails_to(name: Str, since: Checkpoint, about: Str = "") -> List<Text> {
  wait_for_mail()
  inbox_of(name, since, about).map(mail => mail.body)
}

pub fn latest_mail(name: Str, since: Checkpoint, about: Str = "") -> Text {
  mails_to(name, since, about).last() else panic("they have no such mail")
}

// This lets no time pass, and has each mail's headers and time too.
pub fn inbox_of(name: Str, since: Checkpoint, about: Str = "") -> List<OutgoingCall> {
  since.outgoing_calls("MAIL {name.lower_ascii()}@example.com")
    .filter(mail => mail.header("subject").contains(about))
}
