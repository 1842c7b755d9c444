// Mails a seller whose buyer asks out, a released buyer, and the people who missed what's now back
// on sale.
import json { Json }
import time { Date }
import server/backend { Tx }
import server/jobs
import ../share/money { Price }
import ./account
import ./member_mail { day_name, Message }
import ./rows { Sale }
import ./state { Lot, State }

// `price` is the item's on the day of the release, and `figure` is the reader's own.
data Return { item_id: Text, title: Text, price: Price, figure: Price, is_waiting: Bool }
Return is Json

// `item_id` is none if the request was queued by a version that didn't save it.
data Request { buyer_id: Text, item_id: Text?, title: Text }
Request is Json

type News =
  | asked_out(Request)
  | released(titles: List<Text>)
  | back(day: Date, returns: List<Return>)

News is Json

// It never holds the address, or anything of another shopper's.
data Letter { sale_id: Text, reader_id: Text, news: News }

Letter is Json {
  is_saved = true
  version = 2
  fn upgrade(take old: LetterV1) -> Letter { old.upgraded() }
}

data Letters {}

Letters is jobs.Queue {
  name = "release_notices"  // Queued mail is saved under this, so it can't change.
  Value = Letter
}

pub fn add_jobs(edit router: backend.Router) {
  router.background(() => member_mail.send_queued(Letters {}, still_true, wording))
}

// It's queued under the buyer, so that one who asks out of a lot holds up nobody else's mail.
pub fn announce_request(edit tx: Tx, buyer_id: Str, lot: Lot) {
  request = Request { buyer_id, item_id: lot.id, title: lot.item.details.title }
  Letters {}.add(edit tx, buyer_id, Letter {
    sale_id: lot.item.sale_id,
    reader_id: lot.seller_id,
    news: :asked_out(request),
  })
}

// Call this in the change that releases the buyer, after it has. `lots` are as they were before.
pub fn announce(db: State, edit tx: Tx, sale_id: Str, buyer_id: Str, lots: [Lot]) {
  var by_reader = Map<Text, List<Return>>()
  for was in lots {
    lot = db.known_lot(was.id, tx.now)
    if not lot.is_for_sale() { continue }
    waiting = Set.of(lot.line().map(it => copy it.shopper_id))
    for promise in was.line() {
      if promise.shopper_id == buyer_id { continue }
      by_reader.get_or_insert(promise.shopper_id, []).push(Return {
        item_id: lot.id,
        title: lot.item.details.title,
        price: lot.price_today(),
        figure: promise.figure,
        is_waiting: waiting.has(promise.shopper_id),
      })
    }
  }

  // They're queued under the seller, so that one with many to send holds up nobody else's.
  sale = db.known_sale(sale_id)
  titles = lots.map(lot => Text(lot.item.details.title))
  Letters {}.add(edit tx, sale.seller_id, Letter {
    sale_id,
    reader_id: buyer_id,
    news: :released(titles),
  })

  for reader_id, returns in by_reader {
    news: News = :back(sale.today(tx.now), returns)
    Letters {}.add(edit tx, sale.seller_id, Letter { sale_id, reader_id, news })
  }
}

// A request may have been held up until its deal was released.
fn still_true(db: State, letter: Letter, now: Moment) -> Letter? {
  :asked_out(request) = letter.news else return letter
  if deal_stands(db, letter.sale_id, request, now) { letter } else { none }
}

fn deal_stands(db: State, sale_id: Str, request: Request, now: Moment) -> Bool {
  lots: List<Lot> = match request.item_id {
    some(id) => [db.known_lot(id, now)]
    none => db.lots_in(sale_id, now).filter(lot => lot.item.details.title == request.title)
  }

  lots.any(lot => db.has_ever_asked_out(request.buyer_id, lot))
}

fn wording(db: State, letter: Letter, site_url: Href, now: Moment) -> Message {
  Letter { sale_id, reader_id, news } = letter
  sale = db.known_sale(sale_id)
  match news {
    :asked_out(request) => {
      link: Href = "{site_url}/selling/{sale_id}?show=pickups"
      paragraphs: List<Text> = [
        "{account.name_of(db, request.buyer_id)} has asked to be released from {request.title}.",
        "A deal stands unless you release it. Your pickup list shows who is still asking:\n{link}\n",
      ]

      Message { reader_id, subject: "A buyer has asked out", paragraphs }
    }
    :released(titles) => {
      seller = account.name_of(db, sale.seller_id)
      var paragraphs = titles.map(title => Text("{seller} has released you from {title}."))
      link: Href = "{site_url}/finds"
      paragraphs.push(
        "There's nothing to collect or pay for what's been released. See your finds:\n{link}\n"
      )
      Message { reader_id, subject: "You've been released", paragraphs }
    }
    :back(day, returns) => {
      var paragraphs = returns.map(it => return_wording(db, sale, day, it, now))
      link: Href = "{site_url}/sales/{sale_id}"
      paragraphs.push("See the sale:\n{link}\n")
      Message { reader_id, subject: "Back on sale", paragraphs }
    }
  }
}

fn return_wording(db: State, sale: Sale, day: Date, back: Return, now: Moment) -> Text {
  code = sale.currency.code
  fate = if back.is_waiting { "is waiting again" } else { "has ended" }
  var text: Text = "{back.title} is back on sale, at {back.price} {code} on {day_name(day)}. "
  text.add("Your promise of {back.figure} {code} {fate}.")
  lot = db.known_lot(back.item_id, now)
  if not lot.is_for_sale() {
    text.add(" But this mail was held up, and it's no longer for sale.")
  }

  text
}

// ## What earlier versions queued

data LetterV1 { sale_id: Text, reader_id: Text, news: NewsV1, item_id: Text? = none }
LetterV1 is Json

type NewsV1 =
  | asked_out(buyer_id: Text, title: Text)
  | released(titles: List<Text>)
  | back(day: Date, returns: List<Return>)

NewsV1 is Json

fn LetterV1.upgraded(self) -> Letter {
  news: News = match @news {
    :asked_out(buyer_id, title) => :asked_out(Request { buyer_id, item_id: @item_id, title })
    :released(titles) => :released(titles)
    :back(day, returns) => :back(day, returns)
  }

  Letter { sale_id: @sale_id, reader_id: @reader_id, news }
}
