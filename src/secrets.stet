// What's hidden from a user. secrecy.stet proves that the server's replies don't depend on it.
// Nothing here asks access.stet who may see what, or a mistake there would change the rule too.
part of state

// A Bool that only proofs can read.
pub type Fact = ProofOnly<Bool>

// The two states differ only in what the user mustn't learn. Their role makes no difference.
spec fn look_alike(one: State, other: State, user: User?, now: Moment) -> Bool {
  identical(one.names, other.names)
    and identical(one.sales, other.sales)
    and (every id: Text { item_looks_alike(one, other, user, now, id) })
    and (every id: Text { choices_look_alike(one, other, user, id) })
    and every sale_id: Text {
      one.directions.row(sale_id) == other.directions.row(sale_id)
        or is_stranger(one, user, now, sale_id)
    }
}

// A proof's text has no limit, so this tests the size of an id before it passes one to code.
spec fn item_looks_alike(one: State, other: State, user: User?, now: Moment, id: Str) -> Bool {
  is_same_item = identical(one.items.row(id), other.items.row(id))
    and identical(one.released_from(id), other.released_from(id))
  if is_same_item and identical(one.promises_on(id), other.promises_on(id)) { return true }

  id.size <= Size.max_items()
    and one.find_lot(id, now) is some(lot)
    and other.find_lot(id, now) is some(twin)
    and lots_look_alike(lot, twin, user)
}

// Anyone else may or may not be standing by for the item, or asking out of it. Its seller does see
// who is asking, but only through the pickup list and a release, which aren't compared for her.
spec fn choices_look_alike(one: State, other: State, user: User?, id: Str) -> Bool {
  person = user else return true
  one.choice_of(person.id, id) == other.choice_of(person.id, id)
    and one.is_asking_out(id, person.id) == other.is_asking_out(id, person.id)
}

// Unless it's the user's own item, other people's promises may differ in any way that leaves the
// outcome alone, and so may who else was released. If it went to someone else, then who that was
// may differ too, and how they got it.
spec fn lots_look_alike(lot: Lot, twin: Lot, user: User?) -> Bool {
  if user?.id == lot.seller_id { return identical(lot, twin) }

  item = Item { ..lot.item, status: twin.item.status }
  identical(twin, Lot { ..lot, item, promises: twin.promises, released: twin.released })
    and own_promise(lot, user) == own_promise(twin, user)
    and lot.released.size == twin.released.size
    and (user is some(person) and lot.released.has(person.id))
      == (user is some(person) and twin.released.has(person.id))
    and if lot.outcome() is :sold(deal) and user?.id != deal.buyer_id {
      twin.outcome() is :sold(other)
        and user?.id != other.buyer_id
        and other.day == deal.day
        and other.price == deal.price
    } else {
      twin.outcome() == lot.outcome() and twin.item.status == lot.item.status
    }
}

spec fn own_promise(lot: Lot, user: User?) -> Promise? {
  lot.promises.first_where(promise => user?.id == promise.shopper_id)
}

// It's someone else's sale, and nothing in it has gone to the user.
spec fn is_stranger(db: State, user: User?, now: Moment, sale_id: Str) -> Bool {
  db.sales.row(sale_id) is some(sale) and user?.id != sale.seller_id and every id: Text {
    if id.size <= Size.max_items() and db.items.row(id)?.sale_id == sale_id {
      db.find_lot(id, now) is some(lot)
        and not (lot.outcome() is :sold(deal) and user?.id == deal.buyer_id)
    }
  }
}

// ## The secrets
// If `look_alike` were too strict, the proofs that use it would say nothing. So each of these
// changes one of the secrets in NOTES.md, and proves that the state still looks the same.

// Replaces an item's promises with any others, so long as the user's own stays and none is due.
pub fn hides_waiting_promises(
  edit db: State,
  user: User?,
  now: Moment,
  lot: Lot,
  line: List<Promise>,
) -> Fact {
  spec twin = Lot { ..lot, promises: line }
  proved require identical(db.find_lot(lot.id, now), some(lot)) and user?.id != lot.seller_id
  proved require lot.is_for_sale() and twin.is_for_sale()
  proved require own_promise(lot, user) == own_promise(twin, user)
  claim result

  spec before = db
  db.promises.put(lot.id, line)
  proof_only(look_alike(before, db, user, now))
}

// Has someone else's item go to a third shopper instead, by a purchase or by a promise.
pub fn hides_who_got_it(
  edit db: State,
  user: User?,
  now: Moment,
  lot: Lot,
  status: Status,
  line: List<Promise>,
) -> Fact {
  spec twin = Lot { ..lot, item: Item { ..lot.item, status }, promises: line }
  proved require identical(db.find_lot(lot.id, now), some(lot)) and user?.id != lot.seller_id
  proved require lot.outcome() is :sold(deal)
    and twin.outcome() is :sold(other_deal)
    and other_deal == Deal { ..deal, buyer_id: other_deal.buyer_id }
    and user?.id != deal.buyer_id
    and user?.id != other_deal.buyer_id
  proved require own_promise(lot, user) == own_promise(twin, user)
  claim result

  spec before = db
  db.items.put(lot.id, Item { ..lot.item, status })
  db.promises.put(lot.id, line)
  proof_only(look_alike(before, db, user, now))
}

// Changes the pickup address of someone else's sale, at which nothing has gone to the user.
pub fn hides_pickup_address(
  edit db: State,
  user: User?,
  now: Moment,
  sale_id: Text,
  address: Directions,
) -> Fact {
  proved require is_stranger(db, user, now, sale_id)
  claim result

  spec before = db
  db.directions.put(sale_id, address)
  proof_only(look_alike(before, db, user, now))
}

// Puts as many other people in place of those who were released from someone else's item.
pub fn hides_who_was_released(
  edit db: State,
  user: User?,
  now: Moment,
  lot: Lot,
  others: List<Text>,
) -> Fact {
  proved require identical(db.find_lot(lot.id, now), some(lot)) and user?.id != lot.seller_id
  proved require others.size == lot.released.size
  proved require if user is some(person) { others.has(person.id) == lot.released.has(person.id) }
  claim result

  spec before = db
  db.releases.put(lot.id, others)
  proof_only(look_alike(before, db, user, now))
}

// Changes whether someone else is asking out of an item, and whether they're standing by for it.
pub fn hides_others_choices(
  edit db: State,
  user: User?,
  now: Moment,
  item_id: Text,
  shopper_id: Text,
  is_asking: Bool,
  deal_number: Int,
) -> Fact {
  proved require user?.id != shopper_id
  claim result

  spec before = db
  db.requests.put((item_id, shopper_id), is_asking)
  db.standbys.put((shopper_id, item_id), deal_number)
  proof_only(look_alike(before, db, user, now))
}
