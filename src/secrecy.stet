// Proofs that a user is sent the same answer, or the same refusal, from any two states that look
// alike to them (secrets.stet). Nothing calls these. Add one for each new query or mutation.
part of state

type Reply<T, E> = answer(T) | refusal(E)

fn reply<T, E>(take db: State, call: fn(edit State) -> T fails E) -> Reply<T, E> {
  // allow(lost-edit): only the reply is wanted
  :answer(call(edit db) catch error { return :refusal(error) })
}

fn same_reply<T, E>(one: State, other: State, call: fn(edit State) -> T fails E) -> Fact
    fails nothing {
  (first, second) = (reply(copy one, call), reply(copy other, call))
  proof_only(identical(first, second))
}

// ## Looking

pub fn item_page_is_discreet(one: State, other: State, user: User?, now: Now, id: Text) -> Fact {
  proved require look_alike(one, other, user, now)
  claim result

  prove item_looks_alike(one, other, user, now, id)
  if one.find_lot(id, now) is some(lot) and other.find_lot(id, now) is some(twin) {
    proof twins_are_shown_alike(lot, twin, user)
    prove identical(one.directions_for(user, lot), other.directions_for(user, twin))
    prove identical(browsing.heading_for(one, lot, now), browsing.heading_for(other, twin, now))
  }

  same_reply(one, other, db => browsing.item_page(user, db, now, id))
}

pub fn sale_page_is_discreet(one: State, other: State, user: User?, now: Now, id: Text) -> Fact {
  proved require look_alike(one, other, user, now)
  claim result

  proof items_are_shown_alike(one, other, user, now, id)
  same_reply(one, other, db => browsing.sale_page(user, db, now, id))
}

// Everyone gets the same first screen, so it has to keep what's secret from a visitor. A proof
// doesn't know how a changed table is cut into pages, so if the items differ, this takes it as
// given that the same sales are listed. The next proof covers all that `sales_on` can ask of them.
pub fn first_screen_is_discreet(one: State, other: State, now: Now, after: Text?) -> Fact {
  proved require look_alike(one, other, none, now)
  proved require identical(one.items, other.items)
    or identical(
      browsing.sales_on(one.sales, one.shelves(), now, after else ""),
      browsing.sales_on(other.sales, other.shelves(), now, after else ""),
    )
  claim result

  page = browsing.sales_on(one.sales, one.shelves(), now, after else "")
  prove every (id, sale) in page.items { has_same_preview(one, other, now, id, sale) } by {
    previews_are_discreet(one, other, now, id, sale)
  }

  same_reply(one, other, db => browsing.open_sales(db, now, after))
}

pub fn shelves_are_discreet(one: State, other: State, now: Now, sale_id: Text) -> Fact {
  proved require look_alike(one, other, none, now)
  claim result

  same_reply(one, other, db => db.shelves().has_any_in(sale_id))
}

pub proof fn previews_are_discreet(one: State, other: State, now: Moment, id: Str, sale: Sale) {
  require look_alike(one, other, none, now) and id.size <= Size.max_items()
  claim has_same_preview(one, other, now, id, sale)

  items_are_shown_alike(one, other, none, now, id)
}

spec fn has_same_preview(one: State, other: State, now: Moment, id: Str, sale: Sale) -> Bool {
  if browsing.preview(one, id, sale, now) returns first
      and browsing.preview(other, id, sale, now) returns second {
    identical(first, second)
  }
}

pub fn finds_are_discreet(one: State, other: State, user: User, now: Now) -> Fact {
  proved require look_alike(one, other, user, now)
  claim result

  proof same_items_are_wanted(one, other, user, now)
  (lots, twins) = (one.lots_wanted_by(user, now), other.lots_wanted_by(user, now))
  proof lots_pair_up(one, other, user, now, lots, twins)
  prove every i, lot in lots { is_same_find(one, other, user, now, lot, twins[i]) } by {
    twins_are_found_alike(one, other, user, now, lot, twins[i])
  }

  same_reply(one, other, db => finds.mine(user, db, now))
}

// ## Acting on an item

pub fn buying_is_discreet(
  one: State,
  other: State,
  user: User,
  now: Now,
  seen: Seen<Offer>,
  moving_day: Date,
) -> Fact {
  proved require look_alike(one, other, user, now)
  claim result

  prove item_looks_alike(one, other, user, now, seen.value.id)
  same_reply(one, other, db => buying.buy(user, edit db, now, seen, moving_day))
}

pub fn promising_is_discreet(
  one: State,
  other: State,
  user: User,
  now: Now,
  seen: Seen<Offer>,
  moving_day: Date,
  figure: Price,
) -> Fact {
  proved require look_alike(one, other, user, now)
  claim result

  prove item_looks_alike(one, other, user, now, seen.value.id)
  if one.find_lot(seen.value.id, now) is some(lot)
      and other.find_lot(seen.value.id, now) is some(twin) {
    proof twins_are_shown_alike(lot, twin, user)
    prove lot.figure_of(user) == twin.figure_of(user)
    prove identical(lot.item.schedule, twin.item.schedule)
      and lot.today == twin.today
      and lot.moving_day == twin.moving_day
  }

  same_reply(one, other, db => promises.make(user, edit db, now, seen, moving_day, figure))
}

pub fn withdrawing_is_discreet(
  one: State,
  other: State,
  user: User,
  now: Now,
  seen: Seen<OwnPromise>,
) -> Fact {
  proved require look_alike(one, other, user, now)
  claim result

  prove item_looks_alike(one, other, user, now, seen.value.item_id)
  same_reply(one, other, db => promises.withdraw(user, edit db, now, seen))
}

pub fn standing_by_is_discreet(
  one: State,
  other: State,
  user: User,
  now: Now,
  seen: Seen<MissedPromise>,
  moving_day: Date,
  is_standing_by: Bool,
) -> Fact {
  proved require look_alike(one, other, user, now)
  claim result

  prove item_looks_alike(one, other, user, now, seen.value.item_id)
  same_reply(
    one,
    other,
    db => standing_by.choose(user, edit db, now, seen, moving_day, is_standing_by),
  )
}

pub fn asking_out_is_discreet(
  one: State,
  other: State,
  user: User,
  tx: Tx,
  id: Text,
  is_asking: Bool,
) -> Fact {
  proved require look_alike(one, other, user, tx.now)
  claim result

  prove item_looks_alike(one, other, user, tx.now, id)
  same_reply(one, other, db => {
    var own_tx = copy tx

    // allow(lost-edit): only the reply is wanted
    releasing.set_asking_out(user, edit db, edit own_tx, id, is_asking)
  })
}

pub fn releasing_is_discreet(
  one: State,
  other: State,
  user: User,
  tx: Tx,
  seen: Seen<BuyersDeals>,
) -> Fact {
  proved require look_alike(one, other, user, tx.now)
  proved require one.sales.row(seen.value.sale_id)?.seller_id != user.id
  claim result

  same_reply(one, other, db => {
    var own_tx = copy tx

    // allow(lost-edit): only the reply is wanted
    releasing.release(user, edit db, edit own_tx, seen)
  })
}

// These are meant for its seller or for staff, but anyone can send them.
pub type Managing =
  | open_editor
  | change(Edit<Listing>)
  | take_down(Seen<Offer>)
  | hide(Seen<Appearance>)
  | remove_photo
  | tick_off(buyer_id: Text, is_done: Bool)

pub fn managing_is_discreet(
  one: State,
  other: State,
  user: User,
  now: Now,
  id: Text,
  call: Managing,
) -> Fact {
  proved require look_alike(one, other, user, now)
  claim result

  spec item_id = match call {
    :take_down(seen) => seen.value.id
    :hide(seen) => seen.value.id
    else => id
  }

  prove item_looks_alike(one, other, user, now, item_id)
  match call {
    :open_editor => same_reply(one, other, db => listing.to_edit(user, db, now, id))
    :change(edited) => same_reply(one, other, db => listing.change(user, edit db, now, id, edited))
    :take_down(seen) => same_reply(one, other, db => listing.take_down(user, edit db, now, seen))
    :hide(seen) => same_reply(one, other, db => hiding.hide(user, edit db, now, seen))
    :remove_photo => same_reply(one, other, db => photos.remove(user, edit db, now, id))
    :tick_off(buyer_id, is_done) =>
      same_reply(one, other, db => pickups.set_picked_up(user, edit db, now, id, buyer_id, is_done))
  }
}

// ## Mail

// Whether a notice is sent, and what it says, tell its reader nothing of anyone else's promise.
pub fn notice_is_discreet(
  one: State,
  other: State,
  user: User,
  now: Moment,
  notice: Notice,
  site_url: Href,
) -> Fact {
  proved require look_alike(one, other, user, now) and notice.reader_id == user.id
  proved require every id in notice.item_ids {
    one.start_of_wait(id, user.id) == other.start_of_wait(id, user.id)
  }

  claim result

  if one.sales.get(notice.sale_id) is some(sale) {
    prove every id in notice.item_ids { is_same_wording(one, other, now, notice, sale, id) } by {
      twins_are_worded_alike(one, other, user, now, notice, sale, id)
    }

    prove if evening_mail.items_wording(one, notice, sale, now) returns first
        and evening_mail.items_wording(other, notice, sale, now) returns second {
      identical(first, second)
    }
  }

  same_reply(one, other, db => {
    warning = try evening_mail.still_true(db, notice, now)
    some(evening_mail.wording(db, warning, site_url, now))
  })
}

// ## Lemmas

proof fn twins_are_shown_alike(lot: Lot, twin: Lot, user: User?) {
  require lots_look_alike(lot, twin, user)
  claim identical(browsing.shown_item(lot, user), browsing.shown_item(twin, user))
  claim identical(lot.forecast(user), twin.forecast(user))
  claim lot.may_edit(user) == twin.may_edit(user)
  claim lot.may_hide(user) == twin.may_hide(user)
  claim (lot.outcome_for(user) is :taken_down) == (twin.outcome_for(user) is :taken_down)
  claim lot.seller_id == twin.seller_id and lot.item.sale_id == twin.item.sale_id
}

proof fn same_items_are_listed(one: State, other: State, user: User?, now: Moment, sale_id: Str) {
  require look_alike(one, other, user, now)
  claim every id: Text {
    one.is_listed_in(id, sale_id) == other.is_listed_in(id, sale_id)
  }
}

// Both lists are sorted and have the same ids, so each lot is at the same place as its twin.
proof fn lots_pair_up(
  one: State,
  other: State,
  user: User?,
  now: Moment,
  lots: [Lot],
  twins: [Lot],
) {
  require look_alike(one, other, user, now)
  require one.has_in_order(lots, now) and other.has_in_order(twins, now)
  require every lot in lots {
    any twin in twins { twin.id == lot.id }
  }

  require every twin in twins {
    any lot in lots { twin.id == lot.id }
  }

  claim lots.size == twins.size
  claim every i, lot in lots { lots_look_alike(lot, twins[i], user) }
  claim every i, lot in lots {
    identical(browsing.shown_item(lot, user), browsing.shown_item(twins[i], user))
  } by {
    twins_are_shown_alike(lot, twins[i], user)
  }

  same_members_sorted(lots.map(lot => lot.id), twins.map(lot => lot.id), (a, b) => a < b)
  prove every i, lot in lots { lot.id == twins[i].id }
  prove every lot in lots { item_looks_alike(one, other, user, now, lot.id) }
}

proof fn items_are_shown_alike(one: State, other: State, user: User?, now: Moment, sale_id: Str) {
  require look_alike(one, other, user, now) and sale_id.size <= Size.max_items()
  claim if browsing.shown_items(one, sale_id, user, now) returns first
      and browsing.shown_items(other, sale_id, user, now) returns second {
    identical(first, second)
  }

  same_items_are_listed(one, other, user, now, sale_id)
  if one.lots_in(sale_id, now) returns lots and other.lots_in(sale_id, now) returns twins {
    lots_pair_up(one, other, user, now, lots, twins)
  }
}

proof fn same_items_are_wanted(one: State, other: State, user: User, now: Moment) {
  require look_alike(one, other, user, now)
  claim every id: Text { one.is_wanted_by(user, id) == other.is_wanted_by(user, id) } by {
    prove item_looks_alike(one, other, user, now, id)
  }
}

spec fn is_same_find(
  one: State,
  other: State,
  user: User,
  now: Moment,
  lot: Lot,
  twin: Lot,
) -> Bool {
  if finds.single_find(one, user, now, lot) returns first
      and finds.single_find(other, user, now, twin) returns second {
    identical(first, second)
  }
}

proof fn twins_are_found_alike(
  one: State,
  other: State,
  user: User,
  now: Moment,
  lot: Lot,
  twin: Lot,
) {
  require look_alike(one, other, user, now) and lots_look_alike(lot, twin, user)
  require identical(one.find_lot(lot.id, now), some(lot))
  claim is_same_find(one, other, user, now, lot, twin)

  twins_are_shown_alike(lot, twin, user)
  prove lot.went_to(user) == twin.went_to(user)
  prove choices_look_alike(one, other, user, lot.id)
  prove identical(lot.missed_promise(user), twin.missed_promise(user))
  prove identical(one.directions_for(user, lot), other.directions_for(user, twin))
}

spec fn is_same_wording(
  one: State,
  other: State,
  now: Moment,
  notice: Notice,
  sale: Sale,
  id: Str,
) -> Bool {
  if evening_mail.item_wording(one, notice, sale, id, now) returns first
      and evening_mail.item_wording(other, notice, sale, id, now) returns second {
    identical(first, second)
  }
}

proof fn twins_are_worded_alike(
  one: State,
  other: State,
  user: User,
  now: Moment,
  notice: Notice,
  sale: Sale,
  id: Str,
) {
  require look_alike(one, other, user, now)
    and notice.reader_id == user.id
    and id.size <= Size.max_items()
  require one.start_of_wait(id, user.id) == other.start_of_wait(id, user.id)
  claim is_same_wording(one, other, now, notice, sale, id)

  prove item_looks_alike(one, other, user, now, id)
}
