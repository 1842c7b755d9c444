// Mails the people who are counting on a sale when its moving day or its pickup address changes.
import json { Json }
import time { Date }
import server/backend { Tx }
import server/jobs
import ../share/money { Price }
import ../share/schedule { Schedule }
import ./member_mail { day_name, Message }
import ./state { Stake, State }

// What a new moving day does to a promise.
type Turn = cut_off | revived(day: Date, price: Price)
Turn is Json

data TurnedPromise { title: Text, turn: Turn }
TurnedPromise is Json

// What one change means to one person. It never holds the address, or anyone else's promise.
// `standing_by_ids` are the items that they stood by for, and `is_only_standing_by` says that they
// had no promise waiting there, and nothing to pick up.
data Letter {
  sale_id: Text,
  reader_id: Text,
  new_day: Date?,
  promises: List<TurnedPromise> = [],
  has_new_address: Bool = false,
  standing_by_ids: List<Text> = [],
  is_only_standing_by: Bool = false,
}

Letter is Json { is_saved = true }

data Letters {}

Letters is jobs.Queue {
  name = "plan_notices"  // Queued mail is saved under this, so it can't change.
  Value = Letter
}

pub fn add_jobs(edit router: backend.Router) {
  router.background(() => member_mail.send_queued(Letters {}, still_true, wording))
}

// Call this in the change that saves the new plans, before it does.
pub fn announce(db: State, edit tx: Tx, sale_id: Str, moving_day: Date, has_new_address: Bool) {
  sale = db.sale(sale_id)
  new_day: Date? = if moving_day == sale.moving_day { none } else { moving_day }
  if new_day is none and not has_new_address { return }

  var letters = Map<Text, Letter>(), committed = Set<Text>()
  for lot in db.lots_in(sale_id, tx.now) {
    for (reader_id, stake) in db.stakes_in(lot) {
      if stake is not :pickup and new_day is none { continue }
      if stake is not :standing_by { committed.add(reader_id) }
      edit letter = letters.get_or_insert(reader_id, Letter { sale_id, reader_id, new_day })
      match stake {
        :pickup => letter.has_new_address = has_new_address
        :standing_by => letter.standing_by_ids.push(lot.id)
        :promise(figure) => {
          turn = turn_of(lot.item.schedule, figure, sale.moving_day, moving_day) else continue
          letter.promises.push(TurnedPromise { title: lot.item.details.title, turn })
        }
      }
    }
  }

  // They're queued under the seller, so that one who keeps changing plans holds up nobody else's.
  for reader_id, letter in take letters {
    is_only_standing_by = not committed.has(reader_id)
    Letters {}.add(edit tx, sale.seller_id, Letter { ..letter, is_only_standing_by })
  }
}

// This isn't given the other promises, so it can't tell anyone whether theirs would win.
fn turn_of(schedule: Schedule, figure: Price, old_day: Date, new_day: Date) -> Turn? {
  spec was_reached = schedule.first_day <= old_day and schedule.price_on(old_day) <= figure
  spec is_reached = schedule.first_day <= new_day and schedule.price_on(new_day) <= figure
  claim (result is none) == (was_reached == is_reached)
  claim (result is some(:cut_off)) == (was_reached and not is_reached)
  claim if result is some(:revived(day, price)) {
    old_day < day <= new_day
      and price == schedule.price_on(day)
      and price <= figure
      and every earlier: Date {
        if schedule.first_day <= earlier < day { schedule.price_on(earlier) > figure }
      }
  }

  match (schedule.day_reaching(figure, old_day), schedule.day_reaching(figure, new_day)) {
    (some(_), none) => :cut_off
    (none, some(day)) => :revived(day, schedule.price_on(day))
    else => none
  }
}

// The letter may have been held up, so this leaves out what has stopped concerning its reader.
fn still_true(db: State, letter: Letter, now: Moment) -> Letter? {
  recheck_address(db, try recheck_standing_by(db, letter, now), now)
}

// Leaves out what they no longer stand by for. If a release has since committed them to one of
// those items, they still need to hear of the day.
fn recheck_standing_by(db: State, letter: Letter, now: Moment) -> Letter? {
  stakes = letter.standing_by_ids.map(id => (copy id, own_stake(db, letter.reader_id, id, now)))
  if letter.is_only_standing_by and stakes.all(it => it.1 is none) { return none }
  standing_by_ids = stakes.filter(it => it.1 is some(:standing_by)).map(it => copy it.0)
  Letter { ..letter, standing_by_ids }
}

// Leaves out the new address if they've been released, and so have nothing there to pick up.
fn recheck_address(db: State, take letter: Letter, now: Moment) -> Letter? {
  if not letter.has_new_address { return letter }
  lots = db.lots_in(letter.sale_id, now)
  if lots.any(lot => lot.outcome().deal()?.buyer_id == letter.reader_id) { return letter }
  if letter.new_day is none { none } else { Letter { ..letter, has_new_address: false } }
}

fn own_stake(db: State, reader_id: Str, item_id: Str, now: Moment) -> Stake? {
  lot = db.known_lot(item_id, now)
  db.stakes_in(lot).first_where(it => it.0 == reader_id)?.1
}

fn wording(db: State, letter: Letter, site_url: Href, _now: Moment) -> Message {
  sale = db.known_sale(letter.sale_id)
  var paragraphs = List<Text>()
  if letter.new_day is some(day) {
    paragraphs.push("The truck for {sale.title} now comes on {day_name(day)}.")
  }

  for promise in letter.promises {
    paragraphs.push(match promise.turn {
      :cut_off => "Your promise on {promise.title} is cut off, since the truck now comes before it gets that low."
      :revived(day, price) => "Your promise on {promise.title} now comes due on {day_name(day)}, at {price} {sale.currency.code}, unless someone gets it first."
    })
  }

  for id in letter.standing_by_ids {
    paragraphs.push("You're standing by for {db.known_item(id).details.title}.")
  }

  if not letter.standing_by_ids.is_empty() {
    paragraphs.push("If that no longer suits you, you can stop standing by in your finds.")
  }

  link: Href = "{site_url}/finds"
  if letter.has_new_address {
    paragraphs.push("The pickup address or times for {sale.title} have changed.")
    paragraphs.push("See where to pick your things up:\n{link}\n")
  } else {
    paragraphs.push("See your finds:\n{link}\n")
  }

  // Mail that's held up goes out in any order, so this one may be read after a newer one.
  if letter.new_day is some(day) and day != sale.moving_day {
    paragraphs.insert(
      0,
      "This mail was held up, and the truck has since moved again, to {day_name(sale.moving_day)}.",
    )
  }

  Message { reader_id: letter.reader_id, subject: "A change of plans", paragraphs }
}
