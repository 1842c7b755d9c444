// A seller's items.
import calls { Edit, Seen }
import time { Date }
import server/backend { Now, Tx, User }
import ../share/money { Price }
import ../share/offers { Offer }
import ../share/sale_heading { SaleHeading }
import ../share/sale_size { max_items }
import ../share/schedule { Schedule }
import ../share/wording { ItemDetails }
import ./browsing
import ./rows { Item }
import ./state { Lot, max_items_per_seller, State }

// `start` is the price today.
pub data Listing { details: ItemDetails, start: Price, drop: Price, lowest: Price }

pub data ListingPage { sale: SaleHeading, listing: Listing }

fn Listing.new(lot: Lot) -> Listing {
  Schedule { drop, lowest, .. } = lot.item.schedule
  Listing { details: lot.item.details, start: lot.price_today(), drop, lowest }
}

fn Listing.schedule_from(self, first_day: Date) -> Schedule {
  if @lowest > @start {
    fail calls.invalid("The lowest price can't be above today's.", field: "lowest")
  }

  Schedule { first_day, start: @start, drop: @drop, lowest: @lowest }
}

export mutation add(
  user: User,
  edit db: State,
  edit tx: Tx,
  sale_id: Text,
  listing: Listing,
) -> Text {
  sale = db.own_sale(user, sale_id)
  today = sale.today(tx.now)
  if sale.is_over_on(today) {
    fail calls.invalid("This sale is over. Start another to list more.")
  }

  if db.count_ever_listed(user.id) >= max_items_per_seller {
    fail calls.invalid("An account can list up to {max_items_per_seller} items in all.")
  }

  if db.items.count_by(it => it.sale, sale_id) >= max_items {
    fail calls.invalid("A sale can have up to {max_items} items. Start another to list more.")
  }

  id = tx.new_id()
  db.items.insert(id, Item {
    sale_id,
    details: listing.details,
    schedule: listing.schedule_from(today),
  })

  id
}

export query to_edit(user: User, db: State, now: Now, id: Text) -> ListingPage {
  lot = db.own_lot(user, id, now)
  ListingPage { sale: browsing.heading_for(db, lot, now), listing: Listing(lot) }
}

export mutation change(
  user: User,
  edit db: State,
  now: Now,
  id: Text,
  edited: Edit<Listing>,
) -> Listing {
  lot = db.lot_to_edit(user, id, now)
  listing = edited.over(Listing(lot))
  schedule = listing.schedule_from(lot.today)
  db.items.put(id, Item { ..lot.item, details: listing.details, schedule })
  listing
}

export mutation take_down(user: User, edit db: State, now: Now, seen: Seen<Offer>) {
  lot = db.lot(seen.value.id, now)
  if not lot.may_take_down(user) { fail calls.forbidden("Only its seller can take it down.") }
  if not lot.is_for_sale() {
    fail calls.invalid("It's no longer for sale, so it can't be taken down.")
  }

  // The photo goes with it, whichever one that is by now.
  seen.check_unchanged(Offer { ..browsing.offer(lot), photo_version: seen.value.photo_version })
  db.items.put(lot.id, Item { ..lot.item, status: :taken_down, photo: none })
}
