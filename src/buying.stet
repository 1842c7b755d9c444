// Buying at today's price.
import calls { Seen }
import server/backend { Now, User }
import ./browsing { Offer }
import ./deals { Deal }
import ./rows { Item }
import ./state { Lot, State }

export mutation buy(user: User, edit db: State, now: Now, seen: Seen<Offer>) {
  lot = accepted_lot(db, user, now, seen)
  deal = Deal { buyer_id: user.id, day: lot.today, price: lot.price_today() }
  db.items.put(lot.id, Item { ..lot.item, status: :bought(deal) })
  db.add_reminder(lot, lot.today)
}

// A screen may be out of date, so nobody is held to wording or prices that they haven't seen.
pub fn accepted_lot(db: State, user: User, now: Moment, seen: Seen<Offer>) -> Lot {
  lot = db.lot_to_shop(user, seen.value.id, now)
  seen.check_unchanged(
    browsing.offer(lot),
    message: "Its price or description has changed since you saw it. Take another look.",
  )
  lot
}
