// The terms that other files' claims are written in. Only a claim can call a spec function, so
// these give nothing away, though they read the private tables.
part of state

// ## Promises

// An item's whole line.
pub spec fn State.promises_on(self, item_id: Str) -> List<Promise> {
  @promises.row(item_id) else []
}

pub spec fn State.start_of_wait(self, item_id: Str, shopper_id: Str) -> Moment? {
  @waiting_since.row((item_id, shopper_id))
}

// The number of the deal that the shopper chose to stand by for, if any.
pub spec fn State.choice_of(self, shopper_id: Str, item_id: Str) -> Int? {
  @standbys.row((shopper_id, item_id))
}

// The item's line is as it was `before`, but without the shopper if it was still for sale.
pub spec fn State.has_dropped(
  self,
  before: State,
  shopper_id: Str,
  item_id: Str,
  now: Moment,
) -> Bool {
  line = before.promises_on(item_id)
  is_waiting = (any promise in line { promise.shopper_id == shopper_id })
    and item_id.size <= Size.max_items()
    and before.find_lot(item_id, now) is some(lot)
    and lot.is_for_sale()
  if is_waiting {
    @promises_on(item_id) == line.filter(promise => promise.shopper_id != shopper_id)
  } else {
    identical(@promises.row(item_id), before.promises.row(item_id))
  }
}

spec fn State.is_wanted_by(self, user: User, id: Str) -> Bool {
  (@items.row(id)?.status is some(:bought(deal)) and deal.buyer_id == user.id)
    or (@releases.row(id) else []).has(user.id)
    or any promise in @promises_on(id) { promise.shopper_id == user.id }
}

// ## Releases

pub spec fn State.released_from(self, item_id: Str) -> List<Text> { @releases.row(item_id) else [] }

pub spec fn State.is_asking_out(self, item_id: Str, buyer_id: Str) -> Bool {
  @requests.row((item_id, buyer_id)) == true
}

// It's the user's sale, and each item that's named is in it and is that buyer's. None is ticked
// off, and each is past its day, or its buyer is asking out or is disabled.
pub spec fn State.can_release_all(
  self,
  user: User,
  accounts: Members,
  named: BuyersDeals,
  now: Moment,
) -> Bool {
  @sales.row(named.sale_id)?.seller_id == user.id and every id in named.item_ids {
    @find_lot(id, now) is some(lot)
      and lot.item.sale_id == named.sale_id
      and lot.outcome() is :sold(deal)
      and deal.buyer_id == named.buyer_id
      and not lot.item.is_picked_up
      and (collecting.collect_by(deal.day, lot.collect_days, lot.moving_day) < lot.today
        or @is_asking_out(id, deal.buyer_id)
        or accounts.get(deal.buyer_id)?.disabled == true)
  }
}

pub spec fn State.has_same_lot(self, before: State, item_id: Str) -> Bool {
  identical(@items.row(item_id), before.items.row(item_id))
    and identical(@promises.row(item_id), before.promises.row(item_id))
    and identical(@releases.row(item_id), before.releases.row(item_id))
}
