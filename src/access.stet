// Who may see and do what. Queries and mutations get their rows from these functions, and don't
// test the caller themselves.
part of state

// ## Sales

// Anyone may look at a sale.
pub fn State.sale(self, id: Str) -> Sale {
  @sales.get(id) else fail calls.not_found("There's no such sale.")
}

pub fn State.own_sales(self, user: User) -> List<(Text, Sale)> {
  @sales.all_with_key(it => it.seller, user.id).to_list()
}

pub fn State.own_sale(self, user: User, id: Str) -> Sale {
  if @sales.get(id) is some(sale) and sale.seller_id == user.id { return sale }
  fail calls.not_found("You have no such sale.")
}

pub fn State.own_directions(self, user: User, sale_id: Str) -> Directions {
  claim if succeeds { @sales.row(sale_id)?.seller_id == user.id }

  _ = @own_sale(user, sale_id)
  @directions.get(sale_id) else panic("a sale is saved with its directions")
}

// ## Items

// This includes what's sold or taken down, and the sales that are over.
pub fn State.count_ever_listed(self, seller_id: Str) -> Int {
  sale_ids = @sales.all_with_key(it => it.seller, seller_id).keys()
  sale_ids.sum(id => @items.count_by(it => it.ever_in_sale, id))
}

pub fn State.own_lot(self, user: User, id: Str, now: Moment) -> Lot {
  if @find_lot(id, now) is some(lot) and lot.seller_id == user.id { return lot }
  fail calls.not_found("You have no such item.")
}

// This depends on the promises, so it's false for everyone but the seller.
pub fn Lot.may_edit(self, user: User?) -> Bool {
  user?.id == @seller_id and @is_for_sale() and @promises.is_empty()
}

pub fn State.lot_to_edit(self, user: User, id: Str, now: Moment) -> Lot {
  lot = @own_lot(user, id, now)
  if not lot.is_for_sale() {
    fail calls.invalid("It's no longer for sale, so it can't be changed.")
  }

  if not lot.may_edit(user) {
    fail calls.invalid("Someone has promised to buy it, so it can't be changed.")
  }

  lot
}

// Staff may too, since anyone can join and list anything.
pub fn Lot.may_take_down(self, user: User?) -> Bool { user?.id == @seller_id or is_staff(user) }

// What's still for sale is taken down instead.
pub fn Lot.may_hide(self, user: User?) -> Bool {
  is_staff(user) and not @item.is_hidden and @outcome() is :sold(_) | :unsold
}

pub fn State.lot_to_hide(self, user: User, seen: Seen<Appearance>, now: Moment) -> Lot {
  if not is_staff(user) { fail calls.forbidden("Only staff can hide an item.") }
  lot = @lot(seen.value.id, now)
  if lot.item.is_hidden or lot.item.status is :taken_down {
    fail calls.invalid("It has already been hidden or taken down.")
  }

  // It may have been released, changed and sold again since they saw it.
  seen.check_unchanged(
    Appearance { id: lot.id, details: lot.item.details, photo_version: lot.item.photo?.version },
    message: "Its wording or photo has changed since you saw it. Take another look.",
  )
  if not lot.may_hide(user) {
    fail calls.invalid("It's still for sale, so take it down instead.")
  }

  lot
}

fn is_staff(user: User?) -> Bool { user is some(person) and person.role >= Role.staff.rank() }

// To everyone but its seller and its buyer, a hidden item has been taken down.
pub fn Lot.outcome_for(self, user: User?) -> Outcome {
  is_kept = not @item.is_hidden or user?.id == @seller_id or @went_to(user)
  if is_kept { @outcome() } else { :taken_down }
}

// Anyone may see a photo, unless its item has been taken down.
pub fn State.photo(self, item_id: Str, version: Str) -> SavedFile? {
  item = try @items.get(item_id)
  photo = try item.photo
  if item.status is :taken_down or photo.version != version { none } else { photo.file }
}

// All that may decide whether a sale is on the first screen. Its field is private, so code that's
// given this in place of the State can't find out who got anything.
pub type Shelves { items: read store.Table<Text, Item, store.InMemory, ItemIndexes> }

pub fn State.shelves(self) -> Shelves { Shelves { items: @items } }

pub fn Shelves.has_any_in(self, sale_id: Str) -> Bool {
  claim result == any id: Text {
    @items.row(id) is some(item)
      and item.sale_id == sale_id
      and item.status is not :taken_down
      and not item.is_hidden
  }

  @items.count_by(it => it.public_in_sale, sale_id) > 0
}

// ## Shopping

// What someone is to a sale.
pub type Viewer = visitor | shopper | seller

pub fn viewer(user: User?, seller_id: Str) -> Viewer {
  person = user else return :visitor
  if person.id == seller_id { :seller } else { :shopper }
}

// Returns the lot if `user` may buy it or make a promise on it.
pub fn State.lot_to_shop(self, user: User, id: Str, now: Moment) -> Lot {
  // The rules would all hold if every shopper were refused, so this says exactly who is let
  // through.
  claim succeeds
    == (@find_lot(id, now) is some(found)
      and found.is_for_sale()
      and found.seller_id != user.id
      and not found.has_released(user))

  lot = @lot(id, now)
  if lot.seller_id == user.id { fail calls.forbidden("You can't shop at your own sale.") }
  lot.check_for_sale(user)
  if lot.has_released(user) {
    fail calls.invalid("You were released from this, so you can't buy it or make a promise on it.")
  }

  lot
}

pub fn Lot.check_for_sale(self, user: User) {
  match @outcome_for(user) {
    :for_sale => return
    :sold(deal) if deal.buyer_id == user.id => fail calls.invalid("It's already yours.")
    :sold(_) => fail calls.invalid("Someone else got it first.")
    :unsold => fail calls.invalid("This sale is over.")
    :taken_down => fail calls.invalid("It has been taken off the sale.")
  }
}

// What the user has bought, has a promise on or was released from, in the order it was listed.
pub fn State.lots_wanted_by(self, user: User, now: Moment) -> List<Lot> {
  claim @has_in_order(result, now)
  claim every lot in result { @is_wanted_by(user, lot.id) }
  claim every id: Text {
    not @is_wanted_by(user, id) or any lot in result { lot.id == id }
  }

  bought = @items.all_with_key(it => it.buyer, user.id).keys()
  promised = @promises.all_with_key(it => it.shopper, user.id).keys()
  released = @releases.all_with_key(it => it.buyer, user.id).keys()
  current = bought + promised.filter(id => not bought.has(id))
  ids = (current + released.filter(id => not current.has(id))).sorted()
  prove every id in ids { @is_wanted_by(user, id) }
  prove every id: Text { not @is_wanted_by(user, id) or ids.has(id) }
  prove every i, id in ids {
    every j in 0..i { ids[j] < id }
  }

  ids.map(id => @known_lot(id, now))
}

spec fn State.is_wanted_by(self, user: User, id: Str) -> Bool {
  (@items.row(id)?.status is some(:bought(deal)) and deal.buyer_id == user.id)
    or (@releases.row(id) else []).has(user.id)
    or any promise in @promises_on(id) { promise.shopper_id == user.id }
}

pub fn Lot.went_to(self, user: User?) -> Bool {
  @outcome() is :sold(deal) and user?.id == deal.buyer_id
}

pub fn State.directions_for(self, user: User?, lot: Lot) -> Text? {
  claim if result is not none { lot.outcome() is :sold(deal) and user?.id == deal.buyer_id }

  if not lot.went_to(user) { return none }
  try @directions.get(lot.item.sale_id)
}

// ## Releases

// A shopper may know this only of themselves.
pub fn Lot.has_released(self, user: User?) -> Bool {
  user is some(person) and @released.has(person.id)
}

// Nobody gets the same item twice, so its buyer says which deal the seller was looking at.
pub fn Lot.deal_with(self, user: User, buyer_id: Str) -> Deal {
  if user.id != @seller_id { fail calls.not_found("You have no such item.") }
  deal = @outcome().deal() else fail calls.invalid("Nobody has bought that.")
  if deal.buyer_id != buyer_id {
    fail calls.invalid("It has gone to someone else since you saw it.")
  }

  deal
}

// Whether its buyer is asking out. It's false for everyone but them and the seller.
pub fn State.has_request(self, user: User, lot: Lot) -> Bool {
  :sold(deal) = lot.outcome() else return false
  (user.id == deal.buyer_id or user.id == lot.seller_id)
    and @requests.get((lot.id, deal.buyer_id)) == true
}

// Whether the lot is still theirs, and they've asked out of it, even if they then took that back.
// That's a secret, so main.stet lets only the mail about a request ask.
pub fn State.has_ever_asked_out(self, buyer_id: Str, lot: Lot) -> Bool {
  lot.outcome().deal()?.buyer_id == buyer_id and @requests.has((lot.id, buyer_id))
}

// Returns the lot if `user` may ask out of it, or take that back. They can have had only one deal
// on it, so that's the one that they saw.
pub fn State.lot_to_ask_out_of(self, user: User, id: Str, is_asking: Bool, now: Moment) -> Lot {
  lot = @lot(id, now)
  if lot.has_released(user) {
    fail calls.invalid("You've already been released from that.")
  }

  if not lot.went_to(user) { fail calls.not_found("That isn't yours.") }
  if is_asking and lot.item.is_picked_up { fail calls.invalid("You've already picked that up.") }
  lot
}

// It's false for everyone but the seller.
pub fn State.may_release(self, user: User, lot: Lot, accounts: Members) -> Bool {
  :sold(deal) = lot.outcome() else return false
  user.id == lot.seller_id
    and not lot.item.is_picked_up
    and (lot.is_overdue(deal)
      or @has_request(user, lot)
      or accounts.get(deal.buyer_id)?.disabled == true)
}

// Returns the lots that are named, if every one is still that buyer's and may be released.
pub fn State.lots_to_release(
  self,
  user: User,
  accounts: Members,
  named: BuyersDeals,
  now: Moment,
) -> List<Lot> {
  claim succeeds == @can_release_all(user, accounts, named, now)
  claim if succeeds {
    @has_in_order(result, now)
      and (every lot in result { named.item_ids.has(lot.id) })
      and every id in named.item_ids {
        any lot in result { lot.id == id }
      }
  }

  _ = @own_sale(user, named.sale_id)
  lots = @lots_in(named.sale_id, now).filter(lot => named.item_ids.has(lot.id))
  if not named.item_ids.all(id => lots.any(lot => lot.id == id)) {
    fail calls.not_found("You have no such item.")
  }

  for lot in lots {
    _ = lot.deal_with(user, named.buyer_id)
    if not @may_release(user, lot, accounts) {
      fail calls.invalid(
        if lot.item.is_picked_up {
          "{lot.item.details.title} has been picked up, so it can't be released."
        } else {
          "Its buyer still has time to collect {lot.item.details.title}."
        }
      )
    }
  }

  lots
}

// It's the user's sale, and each item that's named is in it and is that buyer's. None is ticked
// off, and each is past its day, or its buyer is asking out or is disabled.
pub spec fn State.can_release_all(
  self,
  user: User,
  accounts: Members,
  named: BuyersDeals,
  now: Moment,
) -> Bool {
  @sales.row(named.sale_id)?.seller_id == user.id and every id in named.item_ids {
    @find_lot(id, now) is some(lot)
      and lot.item.sale_id == named.sale_id
      and lot.outcome() is :sold(deal)
      and deal.buyer_id == named.buyer_id
      and not lot.item.is_picked_up
      and (collecting.collect_by(deal.day, lot.collect_days, lot.moving_day) < lot.today
        or @is_asking_out(id, deal.buyer_id)
        or accounts.get(deal.buyer_id)?.disabled == true)
  }
}

// Only a claim can call these, so they give nothing away.
pub spec fn State.released_from(self, item_id: Str) -> List<Text> { @releases.row(item_id) else [] }

pub spec fn State.is_asking_out(self, item_id: Str, buyer_id: Str) -> Bool {
  @requests.row((item_id, buyer_id)) == true
}

pub spec fn State.has_same_lot(self, before: State, item_id: Str) -> Bool {
  identical(@items.row(item_id), before.items.row(item_id))
    and identical(@promises.row(item_id), before.promises.row(item_id))
    and identical(@releases.row(item_id), before.releases.row(item_id))
}

// ## Standing by

// The number of the deal that the shopper chose to stand by for, if any.
pub spec fn State.choice_of(self, shopper_id: Str, item_id: Str) -> Int? {
  @standbys.row((shopper_id, item_id))
}

// The user's own promise, if they may stand by with it. Whether the item has been picked up makes
// no difference, since only its buyer and its seller know that.
pub fn Lot.missed_promise(self, user: User) -> MissedPromise? {
  if @outcome_for(user) is not :sold(_) or @went_to(user) or @moving_day < @today { return none }
  MissedPromise { item_id: @id, figure: try @figure_of(user), deal_number: @deal_number() }
}

pub fn State.is_standing_by(self, user: User, lot: Lot) -> Bool {
  lot.missed_promise(user) is not none and @stands_by(user.id, lot)
}

fn State.stands_by(self, shopper_id: Str, lot: Lot) -> Bool {
  @standbys.get((shopper_id, lot.id)) == lot.deal_number()
}

// ## Promises

// An item's whole line. Only a claim can call this, so it gives nothing away.
pub spec fn State.promises_on(self, item_id: Str) -> List<Promise> {
  @promises.row(item_id) else []
}

// The item's line is as it was `before`, but without the shopper if it was still for sale.
pub spec fn State.has_dropped(
  self,
  before: State,
  shopper_id: Str,
  item_id: Str,
  now: Moment,
) -> Bool {
  line = before.promises_on(item_id)
  is_waiting = (any promise in line { promise.shopper_id == shopper_id })
    and item_id.size <= Size.max_items()
    and before.find_lot(item_id, now) is some(lot)
    and lot.is_for_sale()
  if is_waiting {
    @promises_on(item_id) == line.filter(promise => promise.shopper_id != shopper_id)
  } else {
    identical(@promises.row(item_id), before.promises.row(item_id))
  }
}

// The figure of the user's own promise, which is all that a shopper may know of an item's line.
pub fn Lot.figure_of(self, user: User?) -> Price? {
  claim if result is some(figure) {
    any promise in @promises { user?.id == promise.shopper_id and figure == promise.figure }
  }

  @promises.first_where(promise => user?.id == promise.shopper_id)?.figure
}

// Why someone needs to hear of a change to a sale's plans.
pub type Stake = pickup | promise(figure: Price) | standing_by

// Everyone who is counting on the item, by their id. These are secrets, so main.stet lets only the
// mail about plans ask.
pub fn State.stakes_in(self, lot: Lot) -> List<(Text, Stake)> {
  // They're just the shoppers whose finds show them as standing by, so they learn nothing new.
  claim every user: User {
    user.id == lot.seller_id
      or (any stake in result { stake.0 == user.id and stake.1 is :standing_by })
        == @is_standing_by(user, lot)
  }

  if lot.is_for_sale() {
    return lot.promises.map(it => (it.shopper_id, Stake.promise(it.figure)))
  }

  :sold(deal) = lot.outcome() else return []
  var stakes = List<(Text, Stake)>()
  if not lot.item.is_hidden and lot.today <= lot.moving_day {
    stakes = lot.promises
      .filter(it => it.shopper_id != deal.buyer_id and @stands_by(it.shopper_id, lot))
      .map(it => (it.shopper_id, Stake.standing_by))
  }

  if not lot.item.is_picked_up { stakes.push((deal.buyer_id, :pickup)) }
  stakes
}

// Everyone's promises, waiting or missed. These are secrets too, so main.stet lets only the mail
// about releases ask.
pub fn Lot.line(self) -> [Promise] { @promises }

// It's 0 for everyone but the seller.
pub fn Lot.waiting_count(self, user: User) -> Int {
  if user.id == @seller_id and @is_for_sale() { @promises.size } else { 0 }
}

// When an item will go and for how much, if nothing changes.
pub data Forecast { day: Date, price: Price }

// It's none if no promise will be reached in time.
pub fn Lot.forecast(self, user: User?) -> Forecast? {
  claim if result is not none { user?.id == @seller_id }

  if user?.id != @seller_id or not @is_for_sale() { return none }
  deal = try deals.winning_deal(@item.schedule, @promises, @moving_day)
  Forecast { day: deal.day, price: deal.price }
}

// ## The evening's notice

// Everyone who has waited since before `evening` with a promise that comes due on `day`. These are
// secrets, so main.stet lets only the evening's mail call this or `owes_notice`.
pub fn State.shoppers_owed_notice(self, lot: Lot, evening: Moment, day: Date) -> List<Text> {
  claim every id: Text {
    result.has(id) == any promise in lot.promises {
      promise.shopper_id == id and @deserves_notice(lot, promise, evening, day)
    }
  }

  // Nobody who was waiting at six is left out and then wins.
  claim if lot.is_for_sale() and lot.outcome_on(day) is :sold(deal) and deal.day == day {
    result.has(deal.buyer_id) or not @has_waited(lot.id, deal.buyer_id, evening)
  }

  if not lot.is_for_sale() { return [] }
  lot.promises.filter(it => @earns_notice(lot, it, evening, day)).map(it => copy it.shopper_id)
}

// Their place in line makes no difference, or a notice would tell them of the other promises.
pub fn State.owes_notice(self, shopper_id: Str, lot: Lot, evening: Moment, day: Date) -> Bool {
  claim result
    == (lot.promises.first_where(it => it.shopper_id == shopper_id) is some(own)
      and @deserves_notice(lot, own, evening, day))

  promise = lot.promises.first_where(it => it.shopper_id == shopper_id) else return false
  lot.is_for_sale() and @earns_notice(lot, promise, evening, day)
}

fn State.earns_notice(self, lot: Lot, promise: Promise, evening: Moment, day: Date) -> Bool {
  if lot.item.schedule.day_reaching(promise.figure, lot.moving_day) != day { return false }
  since = @waiting_since.get((lot.id, promise.shopper_id)) else return true
  since < evening
}

// The promise is still waiting, the truck hasn't cut it off, and `day` is the first that reaches
// it.
spec fn State.deserves_notice(
  self,
  lot: Lot,
  promise: Promise,
  evening: Moment,
  day: Date,
) -> Bool {
  lot.is_for_sale()
    and @has_waited(lot.id, promise.shopper_id, evening)
    and day <= lot.moving_day
    and deals.is_due(lot.item.schedule, promise, day)
    and every earlier: Date {
      if earlier < day { not deals.is_due(lot.item.schedule, promise, earlier) }
    }
}

spec fn State.has_waited(self, item_id: Str, shopper_id: Str, evening: Moment) -> Bool {
  if @start_of_wait(item_id, shopper_id) is some(since) { since < evening } else { true }
}

pub spec fn State.start_of_wait(self, item_id: Str, shopper_id: Str) -> Moment? {
  @waiting_since.row((item_id, shopper_id))
}
