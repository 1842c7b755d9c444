// How other modules change the private tables. The rules judge these changes like any other.
part of state

pub fn State.add_sale(edit self, id: Str, take sale: Sale, take directions: Directions) {
  @sales.insert(id, sale)
  @directions.insert(id, directions)
}

pub fn State.put_sale(edit self, id: Str, take sale: Sale, take directions: Directions) {
  @sales.put(id, sale)
  @directions.put(id, directions)
}

pub fn State.add_promise(edit self, user: User, lot: Lot, figure: Price, now: Moment) {
  @promises.put(lot.id, lot.promises + [Promise { shopper_id: user.id, figure }])
  @waiting_since.put((lot.id, user.id), now)
}

// Call this in the change that saves a later moving day, before it does. The promises that the old
// day cut off start waiting again.
pub fn State.revive_promises(edit self, sale_id: Str, moving_day: Date, now: Moment) {
  for lot in @lots_in(sale_id, now) {
    if not lot.is_for_sale() { continue }
    revived = lot.promises.filter(promise => {
      lot.item.schedule.price_on(moving_day) <= promise.figure < lot.last_price()
    })

    @start_waiting(lot.id, revived, now)
  }
}

fn State.start_waiting(edit self, item_id: Str, line: [Promise], now: Moment) {
  for promise in line { @waiting_since.put((item_id, promise.shopper_id), now) }
}

pub fn State.remove_promise(edit self, user: User, lot: Lot) {
  @promises.put(lot.id, lot.promises.filter(promise => promise.shopper_id != user.id))
}

// This has no result and can't fail, so whoever disables an account learns nothing from it.
pub fn State.cancel_promises(edit self, tx: Tx, shopper_id: Str) fails nothing {
  require tx.members.get(shopper_id)?.disabled == true
  claim every id: Text { @has_dropped(old self, shopper_id, id, tx.now) }
  claim identical(self, State { ..old self, promises: @promises })

  ids = @promises.all_with_key(it => it.shopper, shopper_id).keys()
  for done, id in ids {
    invariant every other: Text {
      if ids[..done].has(other) {
        @has_dropped(old self, shopper_id, other, tx.now)
      } else {
        identical(@promises.row(other), (old @promises).row(other))
      }
    }

    lot = @known_lot(id, tx.now)
    if lot.is_for_sale() {
      @promises.put(id, lot.promises.filter(promise => promise.shopper_id != shopper_id))
    }
  }
}

// Returns whether this is the first time that they've asked.
pub fn State.set_request(edit self, user: User, lot: Lot, is_asking: Bool) -> Bool {
  has_asked = @requests.has((lot.id, user.id))
  if is_asking or has_asked { @requests.put((lot.id, user.id), is_asking) }
  is_asking and not has_asked
}

// Ends the deal that each lot has, and puts the item back on sale if it can go back.
pub fn State.release_all(edit self, lots: [Lot], now: Moment) fails nothing {
  proved require @has_in_order(lots, now)
  claim every lot in lots { @has_ended_deal(old self, lot) }
  claim every id: Text {
    (any lot in lots { lot.id == id }) or @has_same_lot(old self, id)
  }

  claim @changes_only_lots(old self)

  for done, lot in lots {
    invariant every i in 0..done { @has_ended_deal(old self, lots[i]) }
    invariant every id: Text {
      (any i in 0..done { lots[i].id == id }) or @has_same_lot(old self, id)
    }

    @release(lot, now)
  }
}

spec fn State.changes_only_lots(self, before: State) -> Bool {
  identical(self, State {
    ..before,
    items: @items,
    promises: @promises,
    waiting_since: @waiting_since,
    releases: @releases,
    reminders: @reminders,
  })
}

// `was` is the lot as it was `before`, and its rows are now what the rules ask of a release.
spec fn State.has_ended_deal(self, before: State, was: Lot) -> Bool {
  was.outcome() is :sold(deal)
    and @releases.row(was.id) is some(released)
    and @promises.row(was.id) is some(line)
    and @items.row(was.id) is some(item)
    and released == was.released + [deal.buyer_id]
    and goes_back(before, was, Lot { ..was, item, promises: line, released })
}

// A promise that waits again still has the reminder for its day, since that's yet to come.
fn State.release(edit self, lot: Lot, now: Moment) {
  claim @has_ended_deal(old self, lot)
  claim every id: Text { id == lot.id or @has_same_lot(old self, id) }
  claim @changes_only_lots(old self)

  deal = lot.outcome().deal() else panic("only a deal is released")
  released = lot.released + [deal.buyer_id]
  can_go_back = not lot.is_sale_over() and not lot.item.is_hidden
  line = lot.promises.filter(promise => {
    can_go_back and @stands_by(promise.shopper_id, lot) and not released.has(promise.shopper_id)
  })

  // This is saved at once, or the line would be taken to have won on an earlier day.
  win = deals.deal_on_return(lot.item.schedule, line, lot.today)
  status: Status = if win is some(next) { :bought(next) } else { :listed }
  @items.put(lot.id, Item { ..lot.item, status })
  @promises.put(lot.id, line)
  @start_waiting(lot.id, line, now)
  @releases.put(lot.id, released)
  if win is not none { @add_reminder(lot, lot.today) }
}

pub fn State.set_standing_by(edit self, user: User, lot: Lot, is_standing_by: Bool) {
  if is_standing_by {
    @standbys.put((user.id, lot.id), lot.deal_number())
  } else {
    @standbys.remove((user.id, lot.id))
  }
}

// Like `cancel_promises`, this tells whoever disables an account nothing.
pub fn State.end_standing_by(edit self, tx: Tx, shopper_id: Str) fails nothing {
  require tx.members.get(shopper_id)?.disabled == true

  _ = @standbys.remove_range(:under(shopper_id))
}

pub fn State.add_reminder(edit self, lot: Lot, day: Date) {
  sale = @known_sale(lot.item.sale_id)
  @reminders.put((lot.id, day), sale.start_of(day))
}

pub fn State.remove_reminder(edit self, item_id: Str, day: Date) {
  @reminders.remove((item_id, day))
}

pub fn State.reminder_times(self) -> store.Times<(Text, Date)> { @reminders.times(it => it.due) }

pub fn State.set_evening(edit self, sale_id: Str, sale: Sale, day: Date) {
  @evenings.put(sale_id, sale.evening_of(day))
}

pub fn State.remove_evening(edit self, sale_id: Str) { @evenings.remove(sale_id) }
pub fn State.has_evening(self, sale_id: Str) -> Bool { @evenings.has(sale_id) }
pub fn State.evening_times(self) -> store.Times<Text> { @evenings.times(it => it.due) }

pub spec fn State.changes_only_evenings(self, before: State) -> Bool {
  identical(self, State { ..before, evenings: @evenings })
}
