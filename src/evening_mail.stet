// At six each evening, mails the shoppers whose promises come due at midnight, while they can still
// withdraw.
import json { Json }
import time { Date }
import server/backend { Tx }
import server/jobs
import server/rules
import ../share/collecting
import ../share/zones
import ./member_mail { day_name, Message }
import ./rows { Sale }
import ./state { database, State }

// At `evening`, the reader's promises on these items were to come due on `day`.
pub data Notice { sale_id: Text, reader_id: Text, evening: Moment, day: Date, item_ids: List<Text> }
pub Notice is Json { is_saved = true }

data Notices {}

Notices is jobs.Queue {
  name = "evening_notices"
  Value = Notice
}

pub fn add_jobs(edit router: backend.Router) {
  router.background(() => jobs.when_due(database, db => db.evening_times(), announce))
  router.background(() => member_mail.send_queued(Notices {}, still_true, wording))
}

// Earlier versions gave a sale no evenings. One that has them keeps its place, so that a restart
// sends no second notice.
pub fn add_missing_evenings() {
  database.change(rules.no_caller(), (db, tx) => {
    recent = db.sales.all_by(it => it.moving_day).from(rows.earliest_today(tx.now)).to_list()
    for (id, sale) in recent {
      if not db.has_evening(id) { db.set_evening(id, sale, sale.today(tx.now)) }
    }
  })
}

// This may run days late, so it goes by the clock. Moving day has an evening too, since the seller
// can put the truck off until that day ends.
pub fn announce(edit db: State, edit tx: Tx, sale_id: Str) {
  // So a notice never changes who gets an item, on what day or at what price.
  claim db.changes_only_evenings(old db)

  sale = db.known_sale(sale_id)
  today = sale.today(tx.now)
  evening = sale.evening_of(today)
  if sale.is_over_on(today) { return db.remove_evening(sale_id) }
  if tx.now < evening { return db.set_evening(sale_id, sale, today) }

  day = today.plus_days(1) else panic("the calendar doesn't end during a sale")
  db.set_evening(sale_id, sale, day)
  var by_reader = Map<Text, List<Text>>()
  for lot in db.lots_in(sale_id, tx.now) {
    for id in db.shoppers_owed_notice(lot, evening, day) {
      by_reader.get_or_insert(id, []).push(lot.id)
    }
  }

  // They're queued under the seller, so that one with many to send holds up nobody else's.
  for reader_id, item_ids in by_reader {
    Notices {}.add(edit tx, sale.seller_id, Notice { sale_id, reader_id, evening, day, item_ids })
  }
}

// What a notice has left to say, with a paragraph for each item.
pub data Warning { sale_id: Text, reader_id: Text, paragraphs: List<Text> }

// The notice may have been held up, so this says only what's true `now`. It's none if nothing is.
pub fn still_true(db: State, notice: Notice, now: Moment) -> Warning? {
  // There's nothing to send once the day has come, or if the reader has nothing left to withdraw.
  claim if result is not none {
    any id in notice.item_ids {
      db.find_lot(id, now) is some(lot)
        and lot.today < notice.day
        and lot.is_for_sale()
        and any promise in db.promises_on(id) { promise.shopper_id == notice.reader_id }
    }
  }

  sale = db.known_sale(notice.sale_id)
  paragraphs = items_wording(db, notice, sale, now).filter_map(it => copy it)
  if paragraphs.is_empty() { return none }
  Warning { sale_id: notice.sale_id, reader_id: notice.reader_id, paragraphs }
}

pub fn wording(db: State, warning: Warning, site_url: Href, _now: Moment) -> Message {
  zone_label = zones.label(db.known_sale(warning.sale_id).zone_name)
  link: Href = "{site_url}/finds"
  var paragraphs = copy warning.paragraphs
  paragraphs.push("You can still withdraw until midnight tonight, {zone_label} time.")
  paragraphs.push("See your finds:\n{link}\n")
  Message { reader_id: warning.reader_id, subject: "Coming due tomorrow", paragraphs }
}

// A paragraph for each item, or none if the reader's promise is no longer owed this notice.
pub fn items_wording(db: State, notice: Notice, sale: Sale, now: Moment) -> List<Text?> {
  notice.item_ids.map(id => item_wording(db, notice, sale, id, now))
}

pub fn item_wording(db: State, notice: Notice, sale: Sale, id: Str, now: Moment) -> Text? {
  // This is the claim of `still_true` for one item, which makes that one quick to prove.
  claim if result is not none {
    db.find_lot(id, now) is some(found)
      and found.today < notice.day
      and found.is_for_sale()
      and any promise in db.promises_on(id) { promise.shopper_id == notice.reader_id }
  }

  Notice { reader_id, evening, day, .. } = notice
  lot = db.known_lot(id, now)
  if not db.owes_notice(reader_id, lot, evening, day) { return none }

  price: Text = "{lot.item.schedule.price_on(day)} {sale.currency.code}"
  deadline = collecting.collect_by(day, sale.collect_days, sale.moving_day)
  "Your promise on {lot.item.details.title} comes due on {day_name(day)}, at {price}, unless someone gets it first. If you get it, collect it by {day_name(deadline)}."
}
