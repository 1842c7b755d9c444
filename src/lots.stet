// A lot is an item together with all that decides its fate: its promises, the buyers who have been
// released from it, and its sale's dates.
part of state

pub type Lot {
  pub readonly id: Text,
  pub readonly item: Item,
  pub readonly seller_id: Text,
  pub readonly today: Date,
  pub readonly moving_day: Date,
  pub readonly collect_days: CollectDays?,
  promises: List<Promise>,
  released: List<Text>,
}

// An item with no buyer is `unsold` once moving day has ended, or if it's hidden.
pub type Outcome = for_sale | sold(Deal) | unsold | taken_down

pub fn State.find_lot(self, id: Str, now: Moment) -> Lot? {
  // The rules and the mutations both call this, so only its claim would notice a mistake in it.
  claim if @items.row(id) is some(saved) and @sales.row(saved.sale_id) is some(its_sale) {
    result is some(lot)
      and lot.id == id
      and lot.item == saved
      and lot.promises == (@promises.row(id) else [])
      and lot.released == (@releases.row(id) else [])
      and lot.seller_id == its_sale.seller_id
      and lot.today == its_sale.today(now)
      and lot.moving_day == its_sale.moving_day
      and lot.collect_days == its_sale.collect_days
  } else {
    result is none
  }

  item = try @items.get(id)
  sale = try @sales.get(item.sale_id)
  @lot_of(id, item, sale, sale.today(now))
}

pub fn State.lot(self, id: Str, now: Moment) -> Lot {
  @find_lot(id, now) else fail calls.not_found("There's no such item.")
}

// These three are for an id that the server saved or has already found, and not for a caller's.
pub fn State.known_lot(self, id: Str, now: Moment) -> Lot {
  @find_lot(id, now) else panic("an item is never removed")
}

pub fn State.known_item(self, id: Str) -> Item {
  @items.get(id) else panic("an item is never removed")
}

pub fn State.known_sale(self, id: Str) -> Sale {
  @sales.get(id) else panic("a sale is never removed")
}

// A sale's items in the order they were listed, without those that were taken down.
pub fn State.lots_in(self, sale_id: Str, now: Moment) -> List<Lot> {
  claim @has_in_order(result, now)
  claim every lot in result { @is_listed_in(lot.id, sale_id) }
  claim every id: Text {
    not @is_listed_in(id, sale_id) or any lot in result { lot.id == id }
  }

  sale = @known_sale(sale_id)
  today = sale.today(now)
  listed = @items.all_with_key(it => it.sale, sale_id).to_list()
  listed.map(((id, item)) => @lot_of(id, item, sale, today))
}

// This includes what's sold or taken down, and the sales that are over.
pub fn State.count_ever_listed(self, seller_id: Str) -> Int {
  sale_ids = @sales.all_with_key(it => it.seller, seller_id).keys()
  sale_ids.sum(id => @items.count_by(it => it.ever_in_sale, id))
}

pub spec fn State.is_listed_in(self, item_id: Str, sale_id: Str) -> Bool {
  @items.row(item_id) is some(item) and item.sale_id == sale_id and item.status is not :taken_down
}

// Each is a lot as it's saved now, and they're in the order of their ids, with none twice.
spec fn State.has_in_order(self, lots: [Lot], now: Moment) -> Bool {
  every i, lot in lots {
    identical(@find_lot(lot.id, now), some(lot)) and every j in 0..i { lots[j].id < lot.id }
  }
}

fn State.lot_of(self, id: Str, item: Item, sale: Sale, today: Date) -> Lot {
  promises = @promises.get(id) else []
  released = @releases.get(id) else []
  Sale { seller_id, moving_day, collect_days, .. } = sale
  Lot { id, item, seller_id, today, moving_day, collect_days, promises, released }
}

pub fn Lot.outcome(self) -> Outcome {
  claim (result is :taken_down) == (@item.status is :taken_down)
  claim if @item.status is :bought(deal) { result == :sold(deal) }
  claim if @item.status is :listed and @item.is_hidden { result is :unsold }
  claim if @item.status is :listed and not @item.is_hidden {
    result.deal() == deals.winning_deal(@item.schedule, @promises, min(@today, @moving_day))
  }

  match @item.status {
    :taken_down => :taken_down
    :bought(deal) => :sold(deal)
    :listed if @item.is_hidden => :unsold
    :listed => match deals.winning_deal(@item.schedule, @promises, min(@today, @moving_day)) {
      some(deal) => :sold(deal)
      none => if @is_sale_over() { :unsold } else { :for_sale }
    }
  }
}

// What will have become of it by `day`, if nobody acts.
pub spec fn Lot.outcome_on(self, day: Date) -> Outcome { Lot { ..self, today: day }.outcome() }

pub fn Outcome.deal(self) -> Deal? {
  if self is :sold(deal) { deal } else { none }
}

pub fn Lot.is_for_sale(self) -> Bool {
  claim result
    == (@item.status is :listed
      and not @item.is_hidden
      and @today <= @moving_day
      and every promise in @promises { not deals.is_due(@item.schedule, promise, @today) })

  @outcome() is :for_sale
}

// When an item will go and for how much, if nothing changes.
pub data Forecast { day: Date, price: Price }

// It's none if no promise will be reached in time. Other modules have to ask `Lot.forecast`.
fn Lot.secret_forecast(self) -> Forecast? {
  if not @is_for_sale() { return none }
  deal = try deals.winning_deal(@item.schedule, @promises, @moving_day)
  Forecast { day: deal.day, price: deal.price }
}

pub fn Lot.is_sale_over(self) -> Bool { closing.is_over(@moving_day, @today) }
pub fn Lot.price_today(self) -> Price { @item.schedule.price_on(@today) }
pub fn Lot.last_price(self) -> Price { @item.schedule.price_on(@moving_day) }

// This tells an item's deals apart, without saying whose they are. Its first is number 0.
pub fn Lot.deal_number(self) -> Int { @released.size }

// A choice to stand by counts only for the deal that it was made for.
fn State.stands_by(self, shopper_id: Str, lot: Lot) -> Bool {
  @standbys.get((shopper_id, lot.id)) == lot.deal_number()
}

pub fn Lot.collect_by(self, deal: Deal) -> Date {
  collecting.collect_by(deal.day, @collect_days, @moving_day)
}

pub fn Lot.is_overdue(self, deal: Deal) -> Bool {
  not @item.is_picked_up and @collect_by(deal) < @today
}

// The rules say what a change to an item or its promises may do to a deal. This covers the rest:
// time goes by, or the seller changes moving day as those rules allow.
pub proof fn deals_outlast_dates(lot: Lot, later: Date, new_moving_day: Date) {
  require lot.today <= later
  require new_moving_day == lot.moving_day or lot.today <= min(lot.moving_day, new_moving_day)
  claim if lot.outcome() is :sold(deal) {
    Lot { ..lot, today: later, moving_day: new_moving_day }.outcome() == :sold(deal)
  }
}
