// Mails the buyer and the seller when an item goes. A promise comes due at midnight, when nobody is
// looking, so each one leaves a reminder to look then. That also saves the win, so that it stands
// even if the clock is set back.
import json { Json }
import time { Date }
import server/backend { Tx }
import server/jobs
import ./account
import ./deals { Deal }
import ./mail_settings { Mailer }
import ./member_mail { day_name }
import ./rows { Item }
import ./state { database, Lot, State }

data Letter { item_id: Text, reader_id: Text, deal_number: Int = 0 }
Letter is Json { is_saved = true }

data Letters {}

Letters is jobs.Queue {
  name = "deal_letters"
  Value = Letter
}

pub fn add_jobs(edit router: backend.Router) {
  router.background(() => jobs.when_due(database, db => db.reminder_times(), look_for_deal))
  router.background(() => send_letters())
}

// An item may have reminders for several days, so only the one for the deal's own day mails.
fn look_for_deal(edit db: State, edit tx: Tx, reminder: (Text, Date)) {
  // A deal that people are told of no longer depends on the date, so no clock can undo it.
  claim if (old db).find_lot(reminder.0, tx.now)?.outcome() is some(:sold(made)) {
    db.find_lot(reminder.0, tx.now) is some(after)
      and every date: Date { after.outcome_on(date) == :sold(made) }
  }

  (item_id, day) = reminder
  db.remove_reminder(item_id, day)
  lot = db.known_lot(item_id, tx.now)
  :sold(deal) = lot.outcome() else return
  db.items.put(item_id, Item { ..lot.item, status: :bought(deal) })
  if deal.day == day {
    for reader_id in [deal.buyer_id, lot.seller_id] {
      Letters {}.add(edit tx, reader_id, Letter {
        item_id,
        reader_id,
        deal_number: lot.deal_number(),
      })
    }
  }
}

// If the settings are wrong, account_mail.stet logs why, and the letters wait.
fn send_letters() {
  mailer = mail_settings.mailer() catch _ { return }
  site_url = mail_settings.site_url() catch _ { return }
  Letters {}.run_calls(database, :one_peer, job => send(mailer, site_url, job.value))
}

fn send(mailer: Mailer, site_url: Href, letter: Letter) {
  db = database.state()
  lot = db.known_lot(letter.item_id, Clock.now())

  // The letter was held up, and its deal has been released meanwhile.
  if lot.deal_number() != letter.deal_number { return }

  deal = lot.outcome().deal() else panic("a deal is saved along with its letters")
  (subject, text) = wording(db, lot, deal, letter.reader_id, site_url)
  member_mail.send_if(mailer, letter.reader_id, subject, text, "", () => {
    database.state().find_lot(letter.item_id, Clock.now())?.deal_number() == letter.deal_number
  })
}

// Returns a letter's subject and its text.
fn wording(db: State, lot: Lot, deal: Deal, reader_id: Str, site_url: Href) -> (Text, Text) {
  sale = db.known_sale(lot.item.sale_id)
  terms: Text = "{lot.item.details.title} for {deal.price} {sale.currency.code}"
  if reader_id == lot.seller_id {
    link: Href = "{site_url}/selling/{lot.item.sale_id}?show=pickups"
    buyer = account.name_of(db, deal.buyer_id)
    return (
      "You've sold something",
      "{buyer} gets {terms}.\n\nSee who is coming for what:\n{link}\n",
    )
  }

  link: Href = "{site_url}/items/{lot.id}"
  deadline: Text = "Collect it by {day_name(lot.collect_by(deal))}."
  (
    "It's yours",
    "You get {terms}.\n\n{deadline}\n\nThe truck comes on {sale.moving_day}. See where to pick it up:\n{link}\n",
  )
}
