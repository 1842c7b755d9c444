// A seller's items.
import calls
import time { Date }
import server/backend { Tx, User }
import ../share/money { Price }
import ../share/schedule { Schedule }
import ./rows { Item, ItemDetails }
import ./state { State }

// A sale is sent to the page whole, so its size needs a limit.
const max_items = 300

// `start` is the price today.
pub data Listing { details: ItemDetails, start: Price, drop: Price, lowest: Price }

fn Listing.schedule_from(self, first_day: Date) -> Schedule {
  if @lowest > @start {
    fail calls.invalid("The lowest price can't be above today's.", field: "lowest")
  }

  Schedule { first_day, start: @start, drop: @drop, lowest: @lowest }
}

export mutation add(
  user: User,
  edit db: State,
  edit tx: Tx,
  sale_id: Text,
  listing: Listing,
) -> Text {
  sale = db.own_sale(user, sale_id)
  today = sale.today(tx.now)
  if sale.moving_day < today {
    fail calls.invalid("This sale is over. Start another to list more.")
  }

  if db.items.count_by(it => it.sale, sale_id) >= max_items {
    fail calls.invalid("A sale can have up to {max_items} items. Start another to list more.")
  }

  id = tx.new_id()
  db.items.insert(id, Item {
    sale_id,
    details: listing.details,
    schedule: listing.schedule_from(today),
  })

  id
}
