// What's hidden from a user. secrecy.stet proves that the server's replies don't depend on it.
// Nothing here asks access.stet who may see what, or a mistake there would change the rule too.
part of state

// A Bool that only proofs can read.
pub type Fact = ProofOnly<Bool>

// The two states differ only in what the user mustn't learn. Their role makes no difference.
spec fn look_alike(one: State, other: State, user: User?, now: Moment) -> Bool {
  identical(one.names, other.names)
    and identical(one.sales, other.sales)
    and (every id: Text { item_looks_alike(one, other, user, now, id) })
    and every sale_id: Text {
      one.directions.row(sale_id) == other.directions.row(sale_id)
        or is_stranger(one, user, now, sale_id)
    }
}

// A proof's text has no limit, so this tests the size of an id before it passes one to code.
spec fn item_looks_alike(one: State, other: State, user: User?, now: Moment, id: Str) -> Bool {
  is_same_item = identical(one.items.row(id), other.items.row(id))
  if is_same_item and identical(one.promises_on(id), other.promises_on(id)) { return true }

  id.size <= Size.max_items()
    and one.find_lot(id, now) is some(lot)
    and other.find_lot(id, now) is some(twin)
    and lots_look_alike(lot, twin, user)
}

// Unless it's the user's own item, other people's promises may differ in any way that leaves the
// outcome alone. If it went to someone else, then who that was may differ too, and how they got it.
spec fn lots_look_alike(lot: Lot, twin: Lot, user: User?) -> Bool {
  if user?.id == lot.seller_id { return identical(lot, twin) }

  item = Item { ..lot.item, status: twin.item.status }
  identical(twin, Lot { ..lot, item, promises: twin.promises })
    and own_promise(lot, user) == own_promise(twin, user)
    and if lot.outcome() is :sold(deal) and user?.id != deal.buyer_id {
      twin.outcome() is :sold(other)
        and user?.id != other.buyer_id
        and other.day == deal.day
        and other.price == deal.price
    } else {
      twin.outcome() == lot.outcome() and twin.item.status == lot.item.status
    }
}

spec fn own_promise(lot: Lot, user: User?) -> Promise? {
  lot.promises.first_where(promise => user?.id == promise.shopper_id)
}

// It's someone else's sale, and nothing in it has gone to the user.
spec fn is_stranger(db: State, user: User?, now: Moment, sale_id: Str) -> Bool {
  db.sales.row(sale_id) is some(sale) and user?.id != sale.seller_id and every id: Text {
    if id.size <= Size.max_items() and db.items.row(id)?.sale_id == sale_id {
      db.find_lot(id, now) is some(lot)
        and not (lot.outcome() is :sold(deal) and user?.id == deal.buyer_id)
    }
  }
}

// ## The three secrets
// If `look_alike` were too strict, the proofs that use it would say nothing. So each of these
// changes one of the secrets in NOTES.md, and proves that the state still looks the same.

// Replaces an item's promises with any others, so long as the user's own stays and none is due.
pub fn hides_waiting_promises(
  edit db: State,
  user: User?,
  now: Moment,
  lot: Lot,
  line: List<Promise>,
) -> Fact {
  spec twin = Lot { ..lot, promises: line }
  proved require identical(db.find_lot(lot.id, now), some(lot)) and user?.id != lot.seller_id
  proved require lot.is_for_sale() and twin.is_for_sale()
  proved require own_promise(lot, user) == own_promise(twin, user)
  claim result

  spec before = db
  db.promises.put(lot.id, line)
  proof_only(look_alike(before, db, user, now))
}

// Has someone else's item go to a third shopper instead, by a purchase or by a promise.
pub fn hides_who_got_it(
  edit db: State,
  user: User?,
  now: Moment,
  lot: Lot,
  status: Status,
  line: List<Promise>,
) -> Fact {
  spec twin = Lot { ..lot, item: Item { ..lot.item, status }, promises: line }
  proved require identical(db.find_lot(lot.id, now), some(lot)) and user?.id != lot.seller_id
  proved require lot.outcome() is :sold(deal)
    and twin.outcome() is :sold(other_deal)
    and other_deal == Deal { ..deal, buyer_id: other_deal.buyer_id }
    and user?.id != deal.buyer_id
    and user?.id != other_deal.buyer_id
  proved require own_promise(lot, user) == own_promise(twin, user)
  claim result

  spec before = db
  db.items.put(lot.id, Item { ..lot.item, status })
  db.promises.put(lot.id, line)
  proof_only(look_alike(before, db, user, now))
}

// Changes the pickup address of someone else's sale, at which nothing has gone to the user.
pub fn hides_pickup_address(
  edit db: State,
  user: User?,
  now: Moment,
  sale_id: Text,
  address: Directions,
) -> Fact {
  proved require is_stranger(db, user, now, sale_id)
  claim result

  spec before = db
  db.directions.put(sale_id, address)
  proof_only(look_alike(before, db, user, now))
}
