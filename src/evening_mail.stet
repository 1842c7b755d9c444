// At six each evening, mails the shoppers whose promises come due at midnight, while they can still
// withdraw.
import json { Json }
import time { Date }
import server/backend { Tx }
import server/jobs
import server/rules
import ../share/collecting
import ./mail_settings
import ./member_mail { day_name }
import ./rows { Sale }
import ./state { database, Lot, State }

// At `evening`, the reader's promises on these items were to come due on `day`.
data Notice { sale_id: Text, reader_id: Text, evening: Moment, day: Date, item_ids: List<Text> }
Notice is Json { is_saved = true }

data Notices {}

Notices is jobs.Queue {
  name = "evening_notices"
  Value = Notice
}

pub fn add_jobs(edit router: backend.Router) {
  router.background(() => jobs.when_due(database, db => db.evening_times(), announce))
  router.background(() => send_notices())
}

// Earlier releases gave a sale no evenings. One that has them keeps its place, so that a restart
// sends no second notice.
pub fn add_missing_evenings() {
  database.change(rules.no_caller(), (db, tx) => {
    // The walk starts a day early, since it's still yesterday in some zones.
    recent = db.sales.all_by(it => it.moving_day).from(time.date(tx.now - 24h)).to_list()
    for (id, sale) in recent {
      if not db.has_evening(id) { db.set_evening(id, sale, sale.today(tx.now)) }
    }
  })
}

// This may run days late, so it goes by the clock. Moving day has an evening too, since the seller
// can put the truck off until that day ends.
pub fn announce(edit db: State, edit tx: Tx, sale_id: Str) {
  sale = db.sales.get(sale_id) else panic("a sale is never removed")
  today = sale.today(tx.now)
  evening = sale.evening_of(today)
  if sale.moving_day < today { return db.remove_evening(sale_id) }
  if tx.now < evening { return db.set_evening(sale_id, sale, today) }

  day = today.plus_days(1) else panic("the calendar doesn't end during a sale")
  db.set_evening(sale_id, sale, day)
  var by_reader = Map<Text, List<Text>>()
  for lot in db.lots_in(sale_id, tx.now) {
    for id in db.shoppers_owed_notice(lot, evening, day) {
      by_reader.get_or_insert(id, []).push(lot.id)
    }
  }

  // They're queued under the seller, so that one with many to send holds up nobody else's.
  for reader_id, item_ids in by_reader {
    Notices {}.add(edit tx, sale.seller_id, Notice { sale_id, reader_id, evening, day, item_ids })
  }
}

// If the settings are wrong, account_mail.stet logs why, and the notices wait.
fn send_notices() {
  mailer = mail_settings.mailer() catch _ { return }
  site_url = mail_settings.site_url() catch _ { return }
  Notices {}.run_calls(database, :one_peer, job => {
    text = wording(database.state(), job.value, site_url, Clock.now()) else return
    subject = "Coming due tomorrow"
    member_mail.send_if(mailer, job.value.reader_id, subject, text, job.idempotency_key, () => {
      wording(database.state(), job.value, site_url, Clock.now()) == text
    })
  })
}

// The notice may have been held up, so this says only what's true `now`. It's none if nothing is.
pub fn wording(db: State, notice: Notice, site_url: Href, now: Moment) -> Text? {
  lots = notice.item_ids
    .map(id => db.find_lot(id, now) else panic("an item is never removed"))
    .filter(lot => db.owes_notice(notice.reader_id, lot, notice.evening, notice.day))
  if lots.is_empty() { return none }

  sale = db.sales.get(notice.sale_id) else panic("a sale is never removed")
  var paragraphs = lots.map(lot => item_wording(lot, sale, notice.day))
  zone_name = sale.zone_name.replace("_", " ")
  link: Href = "{site_url}/finds"
  paragraphs.push("You can still withdraw until midnight tonight, {zone_name} time.")
  paragraphs.push("See your finds:\n{link}\n")
  paragraphs.join("\n\n")
}

fn item_wording(lot: Lot, sale: Sale, day: Date) -> Text {
  price: Text = "{lot.item.schedule.price_on(day)} {sale.currency.code}"
  deadline = collecting.collect_by(day, sale.collect_days, sale.moving_day)
  "Your promise on {lot.item.details.title} comes due on {day_name(day)}, at {price}, unless someone gets it first. If you get it, collect it by {day_name(deadline)}."
}
