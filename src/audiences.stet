// Whom the mail has to reach. These functions give out other people's secrets, with no user to ask
// about, so main.stet names the one mail that may call each. List any new one there too.
part of state

// ## A change of plans

// Why someone needs to hear of a change to a sale's plans.
pub type Stake = pickup | promise(figure: Price) | standing_by

// Everyone who is counting on the item, by their id.
pub fn State.stakes_in(self, lot: Lot) -> List<(Text, Stake)> {
  // They're just the shoppers whose finds show them as standing by, so they learn nothing new.
  claim every user: User {
    user.id == lot.seller_id
      or (any stake in result { stake.0 == user.id and stake.1 is :standing_by })
        == @is_standing_by(user, lot)
  }

  if lot.is_for_sale() {
    return lot.promises.map(it => (it.shopper_id, Stake.promise(it.figure)))
  }

  :sold(deal) = lot.outcome() else return []
  var stakes = List<(Text, Stake)>()
  if not lot.item.is_hidden and not lot.is_sale_over() {
    stakes = lot.promises
      .filter(it => it.shopper_id != deal.buyer_id and @stands_by(it.shopper_id, lot))
      .map(it => (it.shopper_id, Stake.standing_by))
  }

  if not lot.item.is_picked_up { stakes.push((deal.buyer_id, :pickup)) }
  stakes
}

// ## A request or a release

// Whether the lot is still theirs, and they've asked out of it, even if they then took that back.
pub fn State.has_ever_asked_out(self, buyer_id: Str, lot: Lot) -> Bool {
  lot.outcome().deal()?.buyer_id == buyer_id and @requests.has((lot.id, buyer_id))
}

// Everyone's promises, waiting or missed.
pub fn Lot.line(self) -> [Promise] { @promises }

// ## The evening's notice

// Everyone who has waited since before `evening` with a promise that comes due on `day`.
pub fn State.shoppers_owed_notice(self, lot: Lot, evening: Moment, day: Date) -> List<Text> {
  claim every id: Text {
    result.has(id) == any promise in lot.promises {
      promise.shopper_id == id and @deserves_notice(lot, promise, evening, day)
    }
  }

  // Nobody who was waiting at six is left out and then wins.
  claim if lot.is_for_sale() and lot.outcome_on(day) is :sold(deal) and deal.day == day {
    result.has(deal.buyer_id) or not @has_waited(lot.id, deal.buyer_id, evening)
  }

  if not lot.is_for_sale() { return [] }
  lot.promises.filter(it => @earns_notice(lot, it, evening, day)).map(it => copy it.shopper_id)
}

// Their place in line makes no difference, or a notice would tell them of the other promises.
pub fn State.owes_notice(self, shopper_id: Str, lot: Lot, evening: Moment, day: Date) -> Bool {
  claim result
    == (lot.promises.first_where(it => it.shopper_id == shopper_id) is some(own)
      and @deserves_notice(lot, own, evening, day))

  promise = lot.promises.first_where(it => it.shopper_id == shopper_id) else return false
  lot.is_for_sale() and @earns_notice(lot, promise, evening, day)
}

fn State.earns_notice(self, lot: Lot, promise: Promise, evening: Moment, day: Date) -> Bool {
  if lot.item.schedule.day_reaching(promise.figure, lot.moving_day) != day { return false }
  since = @waiting_since.get((lot.id, promise.shopper_id)) else return true
  since < evening
}

// The promise is still waiting, the truck hasn't cut it off, and `day` is the first that reaches
// it.
spec fn State.deserves_notice(
  self,
  lot: Lot,
  promise: Promise,
  evening: Moment,
  day: Date,
) -> Bool {
  lot.is_for_sale()
    and @has_waited(lot.id, promise.shopper_id, evening)
    and day <= lot.moving_day
    and deals.is_due(lot.item.schedule, promise, day)
    and every earlier: Date {
      if earlier < day { not deals.is_due(lot.item.schedule, promise, earlier) }
    }
}

spec fn State.has_waited(self, item_id: Str, shopper_id: Str, evening: Moment) -> Bool {
  if @start_of_wait(item_id, shopper_id) is some(since) { since < evening } else { true }
}
