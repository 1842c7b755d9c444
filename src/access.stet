// Who may see and do what. Queries and mutations get their rows from these functions, and don't
// test the caller themselves.
part of state

// ## Sales

// Anyone may look at a sale.
pub fn State.sale(self, id: Str) -> Sale {
  @sales.get(id) else fail calls.not_found("There's no such sale.")
}

pub fn State.own_sales(self, user: User) -> List<(Text, Sale)> {
  @sales.all_with_key(it => it.seller, user.id).to_list()
}

pub fn State.own_sale(self, user: User, id: Str) -> Sale {
  if @sales.get(id) is some(sale) and sale.seller_id == user.id { return sale }
  fail calls.not_found("You have no such sale.")
}

pub fn State.own_directions(self, user: User, sale_id: Str) -> Directions {
  claim if succeeds { @sales.row(sale_id)?.seller_id == user.id }

  _ = @own_sale(user, sale_id)
  @directions.get(sale_id) else panic("a sale is saved with its directions")
}

// ## Items

pub fn State.own_lot(self, user: User, id: Str, now: Moment) -> Lot {
  if @find_lot(id, now) is some(lot) and lot.seller_id == user.id { return lot }
  fail calls.not_found("You have no such item.")
}

// This depends on the promises, so it's false for everyone but the seller.
pub fn Lot.may_edit(self, user: User?) -> Bool {
  user?.id == @seller_id and @is_for_sale() and @promises.is_empty()
}

// `if_promised` ends the refusal that says so.
pub fn State.lot_to_edit(
  self,
  user: User,
  id: Str,
  now: Moment,
  if_promised: Str = "it can't be changed",
) -> Lot {
  lot = @own_lot(user, id, now)
  if not lot.is_for_sale() {
    fail calls.invalid("It's no longer for sale, so it can't be changed.")
  }

  if not lot.may_edit(user) {
    fail calls.invalid("Someone has promised to buy it, so {if_promised}.")
  }

  lot
}

// Staff may too, since anyone can join and list anything.
pub fn Lot.may_take_down(self, user: User?) -> Bool { user?.id == @seller_id or is_staff(user) }

// What's still for sale is taken down instead.
pub fn Lot.may_hide(self, user: User?) -> Bool {
  is_staff(user) and not @item.is_hidden and @outcome() is :sold(_) | :unsold
}

pub fn State.lot_to_hide(self, user: User, seen: Seen<Appearance>, now: Moment) -> Lot {
  if not is_staff(user) { fail calls.forbidden("Only staff can hide an item.") }
  lot = @lot(seen.value.id, now)
  if lot.item.is_hidden or lot.item.status is :taken_down {
    fail calls.invalid("It has already been hidden or taken down.")
  }

  // It may have been released, changed and sold again since they saw it.
  seen.check_unchanged(
    browsing.offer(lot).appearance(),
    message: "Its wording or photo has changed since you saw it. Take another look.",
  )
  if not lot.may_hide(user) {
    fail calls.invalid("It's still for sale, so take it down instead.")
  }

  lot
}

fn is_staff(user: User?) -> Bool { user is some(person) and person.role >= Role.staff.rank() }

// To everyone but its seller and its buyer, a hidden item has been taken down.
pub fn Lot.outcome_for(self, user: User?) -> Outcome {
  is_kept = not @item.is_hidden or user?.id == @seller_id or @went_to(user)
  if is_kept { @outcome() } else { :taken_down }
}

// Anyone may see a photo, unless its item has been taken down.
pub fn State.photo(self, item_id: Str, version: Str) -> SavedFile? {
  item = try @items.get(item_id)
  photo = try item.photo
  if item.status is :taken_down or photo.version != version { none } else { photo.file }
}

// All that may decide whether a sale is on the first screen. Its field is private, so code that's
// given this in place of the State can't find out who got anything.
pub type Shelves { items: read store.Table<Text, Item, store.InMemory, ItemIndexes> }

pub fn State.shelves(self) -> Shelves { Shelves { items: @items } }

pub fn Shelves.has_any_in(self, sale_id: Str) -> Bool {
  claim result == any id: Text {
    @items.row(id) is some(item)
      and item.sale_id == sale_id
      and item.status is not :taken_down
      and not item.is_hidden
  }

  @items.count_by(it => it.public_in_sale, sale_id) > 0
}

// ## Shopping

// What someone is to a sale.
pub type Viewer = visitor | shopper | seller

pub fn viewer(user: User?, seller_id: Str) -> Viewer {
  person = user else return :visitor
  if person.id == seller_id { :seller } else { :shopper }
}

// Returns the lot if `user` may buy it or make a promise on it.
pub fn State.lot_to_shop(self, user: User, id: Str, now: Moment) -> Lot {
  // The rules would all hold if every shopper were refused, so this says exactly who is let
  // through.
  claim succeeds
    == (@find_lot(id, now) is some(found)
      and found.is_for_sale()
      and found.seller_id != user.id
      and not found.has_released(user))

  lot = @lot(id, now)
  if lot.seller_id == user.id { fail calls.forbidden("You can't shop at your own sale.") }
  lot.check_for_sale(user)
  if lot.has_released(user) {
    fail calls.invalid("You were released from this, so you can't buy it or make a promise on it.")
  }

  lot
}

pub fn Lot.check_for_sale(self, user: User) {
  match @outcome_for(user) {
    :for_sale => return
    :sold(deal) if deal.buyer_id == user.id => fail calls.invalid("It's already yours.")
    :sold(_) => fail calls.invalid("Someone else got it first.")
    :unsold => fail calls.invalid("This sale is over.")
    :taken_down => fail calls.invalid("It has been taken off the sale.")
  }
}

// What the user has bought, has a promise on or was released from, in the order it was listed.
pub fn State.lots_wanted_by(self, user: User, now: Moment) -> List<Lot> {
  claim @has_in_order(result, now)
  claim every lot in result { @is_wanted_by(user, lot.id) }
  claim every id: Text {
    not @is_wanted_by(user, id) or any lot in result { lot.id == id }
  }

  bought = @items.all_with_key(it => it.buyer, user.id).keys()
  promised = @promises.all_with_key(it => it.shopper, user.id).keys()
  released = @releases.all_with_key(it => it.buyer, user.id).keys()
  current = bought + promised.filter(id => not bought.has(id))
  ids = (current + released.filter(id => not current.has(id))).sorted()
  prove every id in ids { @is_wanted_by(user, id) }
  prove every id: Text { not @is_wanted_by(user, id) or ids.has(id) }
  prove every i, id in ids {
    every j in 0..i { ids[j] < id }
  }

  ids.map(id => @known_lot(id, now))
}

pub fn Lot.went_to(self, user: User?) -> Bool {
  @outcome() is :sold(deal) and user?.id == deal.buyer_id
}

pub fn State.directions_for(self, user: User?, lot: Lot) -> Text? {
  claim if result is not none { lot.outcome() is :sold(deal) and user?.id == deal.buyer_id }

  if not lot.went_to(user) { return none }
  try @directions.get(lot.item.sale_id)
}

// ## Releases

// A shopper may know this only of themselves.
pub fn Lot.has_released(self, user: User?) -> Bool {
  user is some(person) and @released.has(person.id)
}

// Nobody gets the same item twice, so its buyer says which deal the seller was looking at.
pub fn Lot.deal_with(self, user: User, buyer_id: Str) -> Deal {
  if user.id != @seller_id { fail calls.not_found("You have no such item.") }
  deal = @outcome().deal() else fail calls.invalid("Nobody has bought that.")
  if deal.buyer_id != buyer_id {
    fail calls.invalid("It has gone to someone else since you saw it.")
  }

  deal
}

// Whether its buyer is asking out. It's false for everyone but them and the seller.
pub fn State.has_request(self, user: User, lot: Lot) -> Bool {
  :sold(deal) = lot.outcome() else return false
  (user.id == deal.buyer_id or user.id == lot.seller_id)
    and @requests.get((lot.id, deal.buyer_id)) == true
}

// Returns the lot if `user` may ask out of it, or take that back. They can have had only one deal
// on it, so that's the one that they saw.
pub fn State.lot_to_ask_out_of(self, user: User, id: Str, is_asking: Bool, now: Moment) -> Lot {
  lot = @lot(id, now)
  if lot.has_released(user) {
    fail calls.invalid("You've already been released from that.")
  }

  if not lot.went_to(user) { fail calls.not_found("That isn't yours.") }
  if is_asking and lot.item.is_picked_up { fail calls.invalid("You've already picked that up.") }
  lot
}

// It's false for everyone but the seller.
pub fn State.may_release(self, user: User, lot: Lot, accounts: Members) -> Bool {
  :sold(deal) = lot.outcome() else return false
  user.id == lot.seller_id
    and not lot.item.is_picked_up
    and (lot.is_overdue(deal)
      or @has_request(user, lot)
      or accounts.get(deal.buyer_id)?.disabled == true)
}

// Returns the lots that are named, if every one is still that buyer's and may be released.
pub fn State.lots_to_release(
  self,
  user: User,
  accounts: Members,
  named: BuyersDeals,
  now: Moment,
) -> List<Lot> {
  claim succeeds == @can_release_all(user, accounts, named, now)
  claim if succeeds {
    @has_in_order(result, now)
      and (every lot in result { named.item_ids.has(lot.id) })
      and every id in named.item_ids {
        any lot in result { lot.id == id }
      }
  }

  _ = @own_sale(user, named.sale_id)
  lots = @lots_in(named.sale_id, now).filter(lot => named.item_ids.has(lot.id))
  if not named.item_ids.all(id => lots.any(lot => lot.id == id)) {
    fail calls.not_found("You have no such item.")
  }

  for lot in lots {
    _ = lot.deal_with(user, named.buyer_id)
    if not @may_release(user, lot, accounts) {
      fail calls.invalid(
        if lot.item.is_picked_up {
          "{lot.item.details.title} has been picked up, so it can't be released."
        } else {
          "Its buyer still has time to collect {lot.item.details.title}."
        }
      )
    }
  }

  lots
}

// ## Standing by

// The user's own promise, if they may stand by with it. Whether the item has been picked up makes
// no difference, since only its buyer and its seller know that.
pub fn Lot.missed_promise(self, user: User) -> MissedPromise? {
  if @outcome_for(user) is not :sold(_) or @went_to(user) or @is_sale_over() { return none }
  MissedPromise { item_id: @id, figure: try @figure_of(user), deal_number: @deal_number() }
}

pub fn State.is_standing_by(self, user: User, lot: Lot) -> Bool {
  lot.missed_promise(user) is not none and @stands_by(user.id, lot)
}

// ## Promises

// The figure of the user's own promise, which is all that a shopper may know of an item's line.
pub fn Lot.figure_of(self, user: User?) -> Price? {
  claim if result is some(figure) {
    any promise in @promises { user?.id == promise.shopper_id and figure == promise.figure }
  }

  @promises.first_where(promise => user?.id == promise.shopper_id)?.figure
}

// It's 0 for everyone but the seller.
pub fn Lot.waiting_count(self, user: User) -> Int {
  if user.id == @seller_id and @is_for_sale() { @promises.size } else { 0 }
}

// It's none for everyone but the seller.
pub fn Lot.forecast(self, user: User?) -> Forecast? {
  claim if result is not none { user?.id == @seller_id }

  if user?.id == @seller_id { @secret_forecast() } else { none }
}
