// What anyone may look at, without signing in.
import calls
import json { Json }
import time { Date }
import server/backend { Now, User }
import server/store
import ../share/money { Price }
import ../share/offers { Offer }
import ../share/sale_heading { SaleHeading }
import ./account
import ./indexes { SaleIndexes }
import ./rows { Sale }
import ./state { Forecast, Lot, Shelves, State, Viewer }

const sales_per_page = 24
const samples_per_sale = 3

pub data Sold { day: Date, price: Price }

// An item's outcome as one person may see it, which doesn't say who else got it.
pub type ShownOutcome = for_sale | yours(Sold) | sold(Sold) | unsold | taken_down

// `is_released` is whether the person who is looking was released from it.
pub data ShownItem {
  offer: Offer,
  outcome: ShownOutcome,
  my_figure: Price?,
  is_released: Bool,
  is_hidden: Bool,
}

// A page that was opened under an earlier version still reads the field by this name.
pub ShownItem is Json { outcome as "standing" }

pub data SalePage { sale: SaleHeading, items: List<ShownItem>, viewer: Viewer }

pub data ItemPage {
  sale: SaleHeading,
  item: ShownItem,
  viewer: Viewer,
  directions: Text?,
  forecast: Forecast?,
  may_edit: Bool,
  may_take_down: Bool,
  may_hide: Bool,
}

pub data SalePreview { sale: SaleHeading, left: Int, cheapest: Price?, samples: List<ShownItem> }

// `next` is what to pass as `after` for the following page, if there is one.
pub data OpenSales { sales: List<SalePreview>, next: Text? }

pub fn heading(db: State, id: Str, sale: Sale, now: Moment) -> SaleHeading {
  SaleHeading {
    id,
    title: sale.title,
    seller: account.name_of(db, sale.seller_id),
    neighborhood: sale.neighborhood,
    description: sale.description,
    currency: sale.currency,
    zone_name: sale.zone_name,
    today: sale.today(now),
    moving_day: sale.moving_day,
    collect_days: sale.collect_days,
  }
}

pub fn heading_for(db: State, lot: Lot, now: Moment) -> SaleHeading {
  heading(db, lot.item.sale_id, db.known_sale(lot.item.sale_id), now)
}

pub fn offer(lot: Lot) -> Offer {
  Offer {
    id: lot.id,
    details: lot.item.details,
    photo_version: lot.item.photo?.version,
    schedule: lot.item.schedule,
    price: lot.price_today(),
  }
}

pub fn shown_item(lot: Lot, user: User?) -> ShownItem {
  outcome: ShownOutcome = match lot.outcome_for(user) {
    :for_sale => :for_sale
    :sold(deal) if lot.went_to(user) => :yours(Sold { day: deal.day, price: deal.price })
    :sold(deal) => :sold(Sold { day: deal.day, price: deal.price })
    :unsold => :unsold
    :taken_down => :taken_down
  }

  ShownItem {
    offer: offer(lot),
    outcome,
    my_figure: lot.figure_of(user),
    is_released: lot.has_released(user),
    is_hidden: lot.item.is_hidden and outcome is not :taken_down,
  }
}

pub fn shown_items(db: State, sale_id: Str, user: User?, now: Moment) -> List<ShownItem> {
  db.lots_in(sale_id, now).map(lot => shown_item(lot, user))
}

pub fn preview(db: State, id: Str, sale: Sale, now: Moment) -> SalePreview {
  var left = shown_items(db, id, none, now)
  left.retain(item => item.outcome is :for_sale)
  SalePreview {
    sale: heading(db, id, sale, now),
    left: left.size,
    cheapest: left.map(item => item.offer.price).min(),
    samples: left[..min(left.size, samples_per_sale)],
  }
}

// The sales whose truck comes soonest are first. One with nothing listed may have been a mistake,
// or have been emptied by staff, so it's left out.
export query open_sales(db: State, now: Now, after: Text?) -> OpenSales by anyone {
  page = sales_on(db.sales, db.shelves(), now, after else "")
  OpenSales { sales: page.items.map(((id, sale)) => preview(db, id, sale, now)), next: page.next }
}

// The proof of secrecy can't follow this, so it's given nothing that a secret could affect.
pub fn sales_on(
  sales: store.Table<Text, Sale, store.InMemory, SaleIndexes>,
  shelves: Shelves,
  now: Moment,
  cursor: Str,
) -> store.Page<(Text, Sale)> {
  recent = sales.all_by(it => it.moving_day).from(rows.earliest_today(now))
  recent.page(cursor, sales_per_page, (id, sale) => {
    is_listed = shelves.has_any_in(id) and not sale.is_over_on(sale.today(now))
    if is_listed { some((copy id, copy sale)) } else { none }
  })
}

export query sale_page(user: User?, db: State, now: Now, id: Text) -> SalePage by anyone {
  claim if succeeds {
    every item in result.items {
      db.find_lot(item.offer.id, now) is some(lot) and may_see(user, lot)
    }
  }

  sale = db.sale(id)
  var items = shown_items(db, id, user, now)
  items.retain(item => item.outcome is not :taken_down)
  SalePage { sale: heading(db, id, sale, now), items, viewer: state.viewer(user, sale.seller_id) }
}

export query item_page(user: User?, db: State, now: Now, id: Text) -> ItemPage by anyone {
  spec found = db.find_lot(id, now)
  claim succeeds == (found is some(listed) and may_see(user, listed))
  claim if succeeds and found is some(shown) { is_true_of(result.item, shown, user) }

  lot = db.lot(id, now)
  if lot.outcome_for(user) is :taken_down {
    fail calls.not_found("That has been taken off the sale.")
  }

  ItemPage {
    sale: heading_for(db, lot, now),
    item: shown_item(lot, user),
    viewer: state.viewer(user, lot.seller_id),
    directions: db.directions_for(user, lot),
    forecast: lot.forecast(user),
    may_edit: lot.may_edit(user),
    may_take_down: lot.may_take_down(user),
    may_hide: lot.may_hide(user),
  }
}

// Nobody sees what's taken down, and only its seller and its buyer see what's hidden.
spec fn may_see(user: User?, lot: Lot) -> Bool {
  is_buyer = lot.outcome() is :sold(deal) and user?.id == deal.buyer_id
  lot.item.status is not :taken_down
    and (not lot.item.is_hidden or user?.id == lot.seller_id or is_buyer)
}

// The price is today's, and the outcome is what has become of the item.
spec fn is_true_of(shown: ShownItem, lot: Lot, user: User?) -> Bool {
  shown.offer.price == lot.item.schedule.price_on(lot.today)
    and shown.is_hidden == lot.item.is_hidden
    and match (lot.outcome(), shown.outcome) {
      (:sold(deal), :yours(sold) | :sold(sold)) => sold.day == deal.day
        and sold.price == deal.price
        and (shown.outcome is :yours(_)) == (user?.id == deal.buyer_id)
      (:for_sale, :for_sale) | (:unsold, :unsold) => true
      else => false
    }
}
