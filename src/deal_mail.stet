// Mails the buyer and the seller when an item goes. A promise comes due at midnight, when nobody is
// looking, so each one leaves a reminder to look then. That also saves the win, so that it stands
// even if the clock is set back.
import json { Json }
import time { Date }
import server/backend { Tx }
import server/jobs
import ./account
import ./member_mail { day_name, Message }
import ./rows { Item }
import ./state { database, State }

data Letter { item_id: Text, reader_id: Text, deal_number: Int = 0 }
Letter is Json { is_saved = true }

data Letters {}

Letters is jobs.Queue {
  name = "deal_letters"
  Value = Letter
}

pub fn add_jobs(edit router: backend.Router) {
  router.background(() => jobs.when_due(database, db => db.reminder_times(), look_for_deal))

  // A second try may give another collect-by day, which a mailbox mustn't hide as a copy.
  router.background(() => member_mail.send_queued(Letters {}, still_true, wording, has_key: false))
}

// An item may have reminders for several days, so only the one for the deal's own day mails.
fn look_for_deal(edit db: State, edit tx: Tx, reminder: (Text, Date)) {
  // A deal that people are told of no longer depends on the date, so no clock can undo it.
  claim if (old db).find_lot(reminder.0, tx.now)?.outcome() is some(:sold(made)) {
    db.find_lot(reminder.0, tx.now) is some(after)
      and every date: Date { after.outcome_on(date) == :sold(made) }
  }

  (item_id, day) = reminder
  db.remove_reminder(item_id, day)
  lot = db.known_lot(item_id, tx.now)
  :sold(deal) = lot.outcome() else return
  db.items.put(item_id, Item { ..lot.item, status: :bought(deal) })
  if deal.day == day {
    for reader_id in [deal.buyer_id, lot.seller_id] {
      Letters {}.add(edit tx, reader_id, Letter {
        item_id,
        reader_id,
        deal_number: lot.deal_number(),
      })
    }
  }
}

// The letter may have been held up until its deal was released.
fn still_true(db: State, letter: Letter, now: Moment) -> Letter? {
  if db.known_lot(letter.item_id, now).deal_number() == letter.deal_number { letter } else { none }
}

fn wording(db: State, letter: Letter, site_url: Href, now: Moment) -> Message {
  lot = db.known_lot(letter.item_id, now)
  deal = lot.outcome().deal() else panic("a deal is saved along with its letters")
  sale = db.known_sale(lot.item.sale_id)
  terms: Text = "{lot.item.details.title} for {deal.price} {sale.currency.code}"
  if letter.reader_id == lot.seller_id {
    link: Href = "{site_url}/selling/{lot.item.sale_id}?show=pickups"
    return Message {
      reader_id: letter.reader_id,
      subject: "You've sold something",
      paragraphs: [
        "{account.name_of(db, deal.buyer_id)} gets {terms}.",
        "See who is coming for what:\n{link}\n",
      ],
    }
  }

  link: Href = "{site_url}/items/{lot.id}"
  Message {
    reader_id: letter.reader_id,
    subject: "It's yours",
    paragraphs: [
      "You get {terms}.",
      "Collect it by {day_name(lot.collect_by(deal))}.",
      "The truck comes on {sale.moving_day}. See where to pick it up:\n{link}\n",
    ],
  }
}
