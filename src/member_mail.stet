// Sends the mail that members get about sales. Each kind has a file and a queue of its own. What's
// queued may be held up for days, so it's only put into words when it's sent.
import error
import smtp
import time { Date }
import zone
import server/jobs
import server/mail
import ./mail_settings { Mailer }
import ./state { database, State }

pub data Message { reader_id: Text, subject: Text, paragraphs: List<Text> }

// Sends a queue's letters until the server stops.
// - `still_true` gives what's left of a letter to tell, or none to drop it. A relay can be slow, so
//   it's asked again just before the mail's last line. If its answer has changed, the relay
//   discards the mail, and the letter is tried again.
// - `wording` puts that answer into words.
// - `has_key` gives every try the same key, by which a mailbox can hide a second copy.
pub fn send_queued<L: Owned, Q: jobs.Queue of L, T: Equal + Owned>(
  queue: Q,
  still_true: pure fn(State, L, Moment) -> T?,
  wording: pure fn(State, T, Href, Moment) -> Message,
  has_key: Bool = true,
) {
  // If the settings are wrong, account_mail.stet logs why, and the letters wait.
  mailer = mail_settings.mailer() catch _ { return }
  site_url = mail_settings.site_url() catch _ { return }
  queue.run_calls(database, :one_peer, job => {
    (db, now) = (database.state(), Clock.now())
    news = still_true(db, job.value, now) else return
    email = addressed(mailer, wording(db, news, site_url, now))
    key: Str = if has_key { job.idempotency_key } else { "" }
    verdict = mail.try_send_smtp_if(mailer.relay, key, email, () => {
      still_true(database.state(), job.value, Clock.now()) == news
    })

    jobs.require_sent(verdict)
  })
}

fn addressed(mailer: Mailer, message: Message) -> smtp.Mail {
  email = database.members().get(message.reader_id)?.name else panic("an account is never removed")
  address =
    smtp.Address.parse_international(email) else fail jobs.give_up(error.other("bad address"))
  smtp.Mail {
    sender: smtp.Mailbox { name: "Everything Goes by Friday", address: mailer.sender },
    to: [smtp.Mailbox { name: "", address }],
    subject: message.subject,
    text: message.paragraphs.join("\n\n"),
  }
}

pub fn day_name(day: Date) -> Text { zone.format("%A, %B %-d", day.start_of_day()) }
