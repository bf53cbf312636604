// How the notices and the digests of changes reach the relay.
import error
import smtp
import server/jobs
import server/mail
import server/members { Member }
import ./mail_settings { Mailer }

// A relay words a full mailbox as it does a bad address, so even a refused mail is tried again.
// Each account's mails go one at a time, so that a slow one isn't overtaken by what replaces it.
pub const until_sent = jobs.Options { give_up: :not_ever, max_concurrent_per_owner: 1 }

// For a job's handler, since it's tried again if this fails.
pub fn send(mailer: Mailer, member: Member, key: Str, subject: Str, text: Str) {
  address =
    smtp.Address.parse_international(member.name) else fail jobs.give_up(error.other("bad address"))
  message = smtp.Mail {
    sender: smtp.Mailbox { name: "The Family Papers Draw", address: mailer.sender },
    to: [smtp.Mailbox { name: "", address }],
    subject,
    text,
  }

  jobs.require_sent(mail.try_send_smtp(mailer.relay, key, message))
}
