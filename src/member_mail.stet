// Sends a member a mail, from a job.
import error
import smtp
import time { Date }
import zone
import server/jobs
import server/mail
import ./mail_settings { Mailer }
import ./state { database }

// A relay can be slow, so this asks `is_still_true` just before the mail's last line. If it isn't,
// the relay discards the mail, and the job is tried again. A mailbox can hide a second mail that
// has the same `key`.
pub fn send_if(
  mailer: Mailer,
  reader_id: Str,
  subject: Text,
  text: Text,
  key: Str,
  is_still_true: fn() -> Bool,
) {
  email = message(mailer, reader_id, subject, text)
  jobs.require_sent(mail.try_send_smtp_if(mailer.relay, key, email, () => is_still_true()))
}

fn message(mailer: Mailer, reader_id: Str, subject: Text, text: Text) -> smtp.Mail {
  email = database.members().get(reader_id)?.name else panic("an account is never removed")
  address =
    smtp.Address.parse_international(email) else fail jobs.give_up(error.other("bad address"))
  smtp.Mail {
    sender: smtp.Mailbox { name: "Everything Goes by Friday", address: mailer.sender },
    to: [smtp.Mailbox { name: "", address }],
    subject,
    text,
  }
}

pub fn day_name(day: Date) -> Text { zone.format("%A, %B %-d", day.start_of_day()) }
