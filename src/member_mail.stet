// Sends a member a mail, from a job.
import error
import smtp
import time { Date }
import zone
import server/jobs
import server/mail
import ./mail_settings { Mailer }
import ./state { database }

// A mailbox can hide a second mail that has the same `key`.
pub fn send(mailer: Mailer, reader_id: Str, subject: Text, text: Text, key: Str = "") {
  email = database.members().get(reader_id)?.name else panic("an account is never removed")
  address =
    smtp.Address.parse_international(email) else fail jobs.give_up(error.other("bad address"))
  message = smtp.Mail {
    sender: smtp.Mailbox { name: "Everything Goes by Friday", address: mailer.sender },
    to: [smtp.Mailbox { name: "", address }],
    subject,
    text,
  }

  jobs.require_sent(mail.try_send_smtp(mailer.relay, key, message))
}

pub fn day_name(day: Date) -> Text { zone.format("%A, %B %-d", day.start_of_day()) }
