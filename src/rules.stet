// What each of the rules in state.stet means. state.tests breaks each one on purpose.
part of state

// ## Sales

fn only_seller_changes_sale(before: State, after: State, user_id: Str) -> Bool {
  after.sales.all_changes(before.sales, (_, old_sale, new_sale) => {
    new_sale?.seller_id == user_id and (old_sale is none or old_sale?.seller_id == user_id)
  })
    and after.directions.all_changes(before.directions, (sale_id, _, _) => {
      after.sales.get(sale_id)?.seller_id == user_id
    })
}

fn fixed_settings_stay(before: State, after: State) -> Bool {
  after.sales.all_changes(before.sales, (_, old_sale, new_sale) => {
    (some(was), some(sale)) = (old_sale, new_sale) else return true
    sale.zone_name == was.zone_name
      and sale.currency == was.currency
      and sale.collect_days == was.collect_days
  })
}

// Otherwise, changing the day could undo a promise that has won, or revive one that has lapsed.
fn moving_day_stays_ahead(before: State, after: State, now: Moment) -> Bool {
  after.sales.all_changes(before.sales, (_, old_sale, new_sale) => {
    (some(was), some(sale)) = (old_sale, new_sale) else return true
    today = was.today(now)
    sale.moving_day == was.moving_day or (today <= was.moving_day and today <= sale.moving_day)
  })
}

// ## Items

// All that anyone else can do to an item is buy it or, if they're staff, take it down or hide it.
fn only_seller_changes_item(before: State, after: State, user_id: Str, role: Int) -> Bool {
  after.items.all_changes(before.items, (_, old_item, new_item) => {
    item = new_item else return false
    is_seller = after.sales.get(item.sale_id)?.seller_id == user_id
    was = old_item else return is_seller
    if is_seller { return item.sale_id == was.sale_id }

    if item.is_hidden and not was.is_hidden {
      return item == Item { ..was, status: item.status, photo: none, is_hidden: true }
    }

    match item.status {
      :bought(deal) => item == Item { ..was, status: :bought(deal) }
      :taken_down => role >= Role.staff.rank()
        and item == Item { ..was, status: :taken_down, photo: none }
      :listed => false
    }
  })
}

fn purchases_are_fair(before: State, after: State, user_id: Str, now: Moment) -> Bool {
  after.items.all_changes(before.items, (id, old_item, new_item) => {
    some(:bought(deal)) = new_item?.status else return true
    if old_item?.status == new_item?.status or is_released(before, after, id) { return true }

    lot = before.find_lot(id, now) else return false
    if lot.outcome() == :sold(deal) { return true }  // This only saves what a promise has won.

    lot.is_for_sale()
      and lot.seller_id != user_id
      and not lot.released.has(user_id)
      and deal
        == Deal { buyer_id: user_id, day: lot.today, price: lot.item.schedule.price_on(lot.today) }
  })
}

fn outcomes_are_final(before: State, after: State, now: Moment) -> Bool {
  after.items.all_changes(before.items, (id, _, _) => {
    was = before.find_lot(id, now) else return true
    was.is_for_sale()
      or is_released(before, after, id)
      or after.find_lot(id, now)?.outcome() == was.outcome()
  })
}

fn terms_stay_once_accepted(before: State, after: State, now: Moment) -> Bool {
  after.items.all_changes(before.items, (id, _, new_item) => {
    (some(was), some(item)) = (before.find_lot(id, now), new_item) else return true
    (item.details == was.item.details and item.schedule == was.item.schedule)
      or (was.is_for_sale() and was.promises.is_empty())
  })
}

fn photos_stay_once_accepted(before: State, after: State, now: Moment) -> Bool {
  after.items.all_changes(before.items, (id, _, new_item) => {
    (some(was), some(item)) = (before.find_lot(id, now), new_item) else return true
    item.photo is none
      or item.photo == was.item.photo
      or (was.is_for_sale() and was.promises.is_empty())
  })
}

// Nobody could see such a photo or remove it, but it would still count against its seller.
fn photos_go_with_items(before: State, after: State) -> Bool {
  after.items.all_changes(before.items, (_, _, new_item) => {
    new_item?.status != :taken_down or new_item?.photo is none
  })
}

// `outcomes_are_final` then keeps its buyer and its price as they were.
fn only_staff_hide(before: State, after: State, role: Int, now: Moment) -> Bool {
  after.items.all_changes(before.items, (id, old_item, new_item) => {
    if old_item?.is_hidden == true { return new_item?.is_hidden == true }
    if new_item?.is_hidden != true { return true }
    role >= Role.staff.rank() and before.find_lot(id, now) is some(was) and not was.is_for_sale()
  })
}

// ## Promises

fn promises_close_with_item(before: State, after: State, now: Moment) -> Bool {
  after.promises.all_changes(before.promises, (id, _, _) => {
    is_released(before, after, id) or (before.find_lot(id, now) is some(lot) and lot.is_for_sale())
  })
}

// A shopper can join the back of an item's line or leave it, and everyone else keeps their place.
// One who is disabled can be taken out of it.
fn nobody_jumps_the_line(before: State, after: State, user_id: Str, accounts: Members) -> Bool {
  after.promises.all_changes(before.promises, (id, old_line, new_line) => {
    if is_released(before, after, id) { return true }

    (was, line) = (old_line else [], new_line else [])
    has_joined = line.last()?.shopper_id == user_id and line[..line.size - 1] == was
    has_joined or line == was.filter(promise => promise.shopper_id != user_id) or was.any(gone => {
      accounts.get(gone.shopper_id)?.disabled == true
        and line == was.filter(promise => promise.shopper_id != gone.shopper_id)
    })
  })
}

// A promise at or above today's price would win on a day that has passed, at a higher price.
fn new_promises_wait(before: State, after: State, now: Moment) -> Bool {
  after.promises.all_changes(before.promises, (id, old_line, new_line) => {
    line = new_line else []
    if line.size <= (old_line?.size else 0) { return true }

    (some(lot), some(promise)) = (before.find_lot(id, now), line.last()) else return false
    promise.shopper_id != lot.seller_id
      and not lot.released.has(promise.shopper_id)
      and lot.last_price() <= promise.figure < lot.price_today()
  })
}

// ## Releases

// A request is never removed, or the next would be mailed as the first.
fn only_buyer_asks_out(before: State, after: State, user_id: Str, now: Moment) -> Bool {
  after.requests.all_changes(before.requests, ((item_id, buyer_id), _, request) => {
    (some(lot), some(is_asking)) = (before.find_lot(item_id, now), request) else return false
    buyer_id == user_id
      and lot.outcome().deal()?.buyer_id == user_id
      and not (is_asking and lot.item.is_picked_up)
  })
}

// Nobody else can end it either, unless the shopper is disabled.
fn only_shopper_stands_by(
  before: State,
  after: State,
  user_id: Str,
  accounts: Members,
  now: Moment,
) -> Bool {
  after.standbys.all_changes(before.standbys, ((shopper_id, item_id), _, choice) => {
    deal_number =
      choice else return shopper_id == user_id or accounts.get(shopper_id)?.disabled == true
    lot = before.find_lot(item_id, now) else return false
    :sold(deal) = lot.outcome() else return false
    shopper_id == user_id
      and deal.buyer_id != user_id
      and lot.promises.any(promise => promise.shopper_id == user_id)
      and lot.today <= lot.moving_day
      and deal_number == lot.released.size
  })
}

// The rules above make an exception of a release, so the next two say all that one may do.
fn is_released(before: State, after: State, item_id: Str) -> Bool {
  after.releases.get(item_id) != before.releases.get(item_id)
}

fn releases_have_grounds(
  before: State,
  after: State,
  user_id: Str,
  accounts: Members,
  now: Moment,
) -> Bool {
  after.releases.all_changes(before.releases, (id, _, released) => {
    was = before.find_lot(id, now) else return false
    :sold(deal) = was.outcome() else return false
    is_late = collecting.collect_by(deal.day, was.collect_days, was.moving_day) < was.today
    is_asking = before.requests.get((id, deal.buyer_id)) == true
    was.seller_id == user_id
      and not was.item.is_picked_up
      and (is_late or is_asking or accounts.get(deal.buyer_id)?.disabled == true)
      and released == was.released + [deal.buyer_id]
  })
}

fn released_items_go_back(before: State, after: State, now: Moment) -> Bool {
  after.releases.all_changes(before.releases, (id, _, _) => {
    (some(was), some(lot)) = (before.find_lot(id, now), after.find_lot(id, now)) else return false
    goes_back(before, was, lot)
  })
}

// `was` is the lot before its release, and `lot` is the same one after it.
fn goes_back(before: State, was: Lot, lot: Lot) -> Bool {
  is_open = was.today <= was.moving_day and not was.item.is_hidden
  line = was.promises.filter(promise => {
    is_open
      and before.standbys.get((promise.shopper_id, was.id)) == was.released.size
      and not lot.released.has(promise.shopper_id)
  })

  status: Status = match deals.deal_on_return(was.item.schedule, line, was.today) {
    some(deal) => :bought(deal)
    none => :listed
  }

  lot.promises == line and lot.item == Item { ..was.item, status }
}

// What that rule means for the people who missed the item.
pub proof fn a_release_traps_nobody(before: State, was: Lot, lot: Lot) {
  require identical(lot, Lot {
    ..was,
    item: lot.item,
    promises: lot.promises,
    released: lot.released,
  })

  require goes_back(before, was, lot)

  spec is_open = was.today <= was.moving_day and not was.item.is_hidden

  // Whoever is still committed made that very promise, chose to stand by, and wasn't released.
  claim every promise in lot.promises {
    was.promises.has(promise)
      and before.choice_of(promise.shopper_id, was.id) == was.deal_number()
      and not lot.released.has(promise.shopper_id)
  }

  // If one of them gets it, that's today, at today's price, and for no more than they promised.
  claim if lot.outcome() is :sold(deal) {
    is_open
      and deal.day == was.today
      and deal.price == was.item.schedule.price_on(was.today)
      and any promise in lot.promises {
        promise.shopper_id == deal.buyer_id and deal.price <= promise.figure
      }
  } else {
    lot.outcome() == if is_open { :for_sale } else { :unsold }
  }
}

// ## Limits

fn sales_are_limited(before: State, after: State) -> Bool {
  after.sales.all_new_values(
    before.sales,
    sale => sale.seller_id,
    seller_id => {
      after.sales.count_by(it => it.seller, seller_id) <= max_sales_per_seller
    },
  )
}

fn items_are_limited(before: State, after: State) -> Bool {
  after.items.all_new_values(
    before.items,
    item => item.sale_id,
    sale_id => {
      after.sales.get(sale_id) is some(sale)
        and after.count_ever_listed(sale.seller_id) <= max_items_per_seller
    },
  )
}
