// Buying at today's price.
import calls { Seen }
import time { Date }
import server/backend { Now, User }
import ../share/offers { Offer }
import ./browsing
import ./deals { Deal }
import ./rows { Item }
import ./state { Lot, State }

export mutation buy(user: User, edit db: State, now: Now, seen: Seen<Offer>, moving_day: Date) {
  spec id = seen.value.id
  spec found = (old db).find_lot(id, now)
  claim succeeds == (found is some(wanted) and may_accept(user, seen.value, moving_day, wanted))

  // It's theirs at the price that they saw, and no other item or promise changes.
  claim if succeeds and found is some(was) {
    db.find_lot(id, now)?.outcome()
      == :sold(Deal { buyer_id: user.id, day: was.today, price: seen.value.price })
  }

  claim every other: Text {
    other == id or db.items.row(other) == (old db).items.row(other)
  }

  claim every other: Text { db.promises_on(other) == (old db).promises_on(other) }

  lot = accepted_lot(db, user, now, seen, moving_day)
  deal = Deal { buyer_id: user.id, day: lot.today, price: lot.price_today() }
  db.items.put(lot.id, Item { ..lot.item, status: :bought(deal) })
  db.add_reminder(lot, lot.today)
}

// A screen may be out of date, so nobody is held to wording, a photo, prices or a moving day that
// they haven't seen.
pub fn accepted_lot(
  db: State,
  user: User,
  now: Moment,
  seen: Seen<Offer>,
  moving_day: Date,
) -> Lot {
  spec found = db.find_lot(seen.value.id, now)
  claim succeeds == (found is some(wanted) and may_accept(user, seen.value, moving_day, wanted))
  claim if succeeds { identical(found, some(result)) }

  lot = db.lot_to_shop(user, seen.value.id, now)
  seen.check_unchanged(
    browsing.offer(lot),
    message: "Its price, description or photo has changed since you saw it. Take another look.",
  )
  check_seen_moving_day(moving_day, lot)
  lot
}

// Moving day decides when a shopper has to collect, and which figures will be reached.
pub fn check_seen_moving_day(seen: Date, lot: Lot) {
  if seen != lot.moving_day {
    fail calls.invalid("Moving day has changed since you saw it. Take another look.")
  }
}

// It's someone else's, it's still for sale, the shopper hasn't been released from it, and they saw
// its wording, its photo, today's price and moving day.
pub spec fn may_accept(user: User, offer: Offer, moving_day: Date, lot: Lot) -> Bool {
  lot.seller_id != user.id
    and lot.is_for_sale()
    and not lot.has_released(user)
    and offer.details == lot.item.details
    and offer.photo_version == lot.item.photo?.version
    and offer.schedule == lot.item.schedule
    and offer.price == lot.item.schedule.price_on(lot.today)
    and moving_day == lot.moving_day
}

// Nothing that's shown of an item can change without changing the offer that a shopper agrees to.
pub proof fn an_offer_has_all_that_is_shown(seen: Lot, lot: Lot) {
  require seen.is_for_sale() and lot.is_for_sale()
  claim if browsing.offer(seen) == browsing.offer(lot) {
    browsing.shown_item(seen, none) == browsing.shown_item(lot, none)
  }
}
