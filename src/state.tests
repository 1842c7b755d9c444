// These tests break each rule on purpose. The mutations never do, so nothing else would notice if
// a rule were weakened or removed.
import ../share/schedule { Schedule }
import ../share/wording { ItemDetails }
import ./rows { Photo, Status }
import ./helpers/calendar { march }

// Ann's truck comes on Friday, March 5.
fn anns_sale() -> Sale {
  Sale {
    seller_id: "ann",
    title: "Ann's sale",
    neighborhood: "Elmwood",
    description: "",
    moving_day: march(5),
    zone_name: "UTC",
    currency: :usd,
  }
}

// From Monday to Friday it costs 100, 85, 70, 55 and 50.
fn anns_item() -> Item {
  Item {
    sale_id: "sale",
    details: ItemDetails { title: "Thing", description: "", category: :other },
    schedule: Schedule { first_day: march(1), start: 100, drop: 15, lowest: 50 },
  }
}

const bo_at_70 = Promise { shopper_id: "bo", figure: 70 }
const cy_at_55 = Promise { shopper_id: "cy", figure: 55 }

// Nobody wants the lamp, Cy has bought the desk, and Bo's promise on the sofa is due on Wednesday.
// Staff have hidden the sign. Ed has been released from the lamp.
pub fn sample_state() -> State {
  var sample = State {}
  sample.sales.insert("sale", anns_sale())
  for id in ["lamp", "desk", "sofa"] { sample.items.insert(id, anns_item()) }
  set_status(edit sample, "desk", bought("cy", 1, 100))
  sample.items.insert("sign", Item { ..anns_item(), status: bought("cy", 1, 100), is_hidden: true })
  sample.promises.insert("sofa", [bo_at_70, cy_at_55])
  sample.releases.insert("lamp", ["ed"])
  sample.requests.insert(("sign", "cy"), false)
  sample.standbys.insert(("di", "desk"), 0)
  sample
}

// Leaves the data as a version from before the evening's notice would have saved it.
pub fn forget_evenings(edit db: State, edit _tx: Tx) {
  for id in db.evenings.all().keys() { db.evenings.remove(id) }
  for key in db.waiting_since.all().keys() { db.waiting_since.remove(key) }
}

// Makes an edit as `user_id` on a day in March, and returns the first rule that it breaks, or "".
fn broken_rule(
  user_id: Str,
  day: Int = 2,
  role: Role = :member,
  make_edit: fn(edit State),
) -> Text {
  before = sample_state()
  var after = copy before, tx = saved_state.fake_tx(user_id, march(day).start_of_day(), role.rank())
  make_edit(edit after)
  saved_state.run_rules(before, after, edit tx)
  if tx.broken_rule is some(rule) { "{rule.text()}" } else { "" }
}

test "only staff can set someone else's name" {
  expect broken_rule("ann", db => db.names.put("ann", "Ann")) == ""
  expect broken_rule("bo", db => db.names.put("ann", "Ann")).contains("only staff")
  expect broken_rule("bo", role: :staff, db => db.names.put("ann", "Ann")) == ""
}

test "only its seller changes a sale, and nobody removes one" {
  rule = "only its seller changes a sale, and nobody removes one"
  renamed = Sale { ..anns_sale(), title: "Everything goes" }
  expect broken_rule("ann", db => db.sales.put(each("sale", "another"), renamed)) == ""
  expect broken_rule("bo", db => db.sales.put(each("sale", "another"), renamed)) == rule
  expect broken_rule("bo", db => db.sales.put("sale", Sale { ..renamed, seller_id: "bo" })) == rule
  expect broken_rule("ann", db => db.sales.remove("sale")) == rule
  expect broken_rule("bo", db => db.directions.put("sale", "Bo's garage")) == rule
}

test "a sale's time zone, currency and days to collect never change" {
  changed = each(
    Sale { ..anns_sale(), zone_name: "Asia/Tokyo" },
    Sale { ..anns_sale(), currency: :eur },
    Sale { ..anns_sale(), collect_days: 2 },
  )
  expect broken_rule("ann", db => db.sales.put("sale", changed)).contains("never change")
}

test "moving day isn't moved into the past, or out of it" {
  rule = "moving day isn't moved into the past, or out of it"
  expect broken_rule("ann", day: 2, db => move_to(edit db, each(2, 9))) == ""
  expect broken_rule("ann", day: 2, db => move_to(edit db, 1)) == rule
  expect broken_rule("ann", day: 6, db => move_to(edit db, 9)) == rule
}

fn move_to(edit db: State, day: Int) {
  db.sales.put("sale", Sale { ..anns_sale(), moving_day: march(day) })
}

fn set_status(edit db: State, id: Str, status: Status) {
  _ = db.items.update(id, item => { item.status = status })
}

fn bought(buyer_id: Str, day: Int, price: Price) -> Status {
  :bought(Deal { buyer_id, day: march(day), price })
}

test "only its seller lists or changes an item" {
  rule = "only its seller lists or changes an item"
  expect broken_rule("ann", db => db.items.put("rug", anns_item())) == ""
  expect broken_rule("bo", db => db.items.put("rug", anns_item())) == rule
  expect broken_rule("ann", db => db.items.remove("lamp")) == rule
  expect broken_rule("bo", db => set_status(edit db, "lamp", :taken_down)) == rule
  expect broken_rule("bo", role: :staff, db => set_status(edit db, "lamp", :taken_down)) == ""
  expect broken_rule("bo", role: :staff, db => db.items.put("lamp", cheaper_item())) == rule
  ticked_off = Item {
    ..anns_item(),
    status: bought("cy", 1, 100),
    is_picked_up: true,
    is_hidden: true,
  }

  expect broken_rule("bo", role: :staff, db => db.items.put("desk", ticked_off)) == rule
}

test "a shopper buys what's still for sale, in their own name, at today's price" {
  rule = "a shopper buys what's still for sale, in their own name, at today's price"
  expect broken_rule("di", day: 2, db => set_status(edit db, "sofa", bought("di", 2, 85))) == ""
  wrong = each(bought("di", 2, 70), bought("di", 3, 70), bought("cy", 2, 85))
  expect broken_rule("di", day: 2, db => set_status(edit db, "sofa", wrong)) == rule
  expect broken_rule("ann", day: 2, db => set_status(edit db, "sofa", bought("ann", 2, 85))) == rule
  expect broken_rule("di", day: 3, db => set_status(edit db, "sofa", bought("di", 3, 70))) == rule
  expect broken_rule("di", day: 6, db => set_status(edit db, "lamp", bought("di", 6, 50))) == rule
}

test "a job can save a promise's win, but only as it fell out, and once it's due" {
  rule = "a shopper buys what's still for sale, in their own name, at today's price"
  win = bought("bo", 3, 70)
  expect broken_rule("", day: each(3, 9), db => set_status(edit db, "sofa", win)) == ""
  expect broken_rule("", day: 2, db => set_status(edit db, "sofa", win)) == rule
  wrong = each(bought("cy", 3, 70), bought("bo", 4, 70), bought("bo", 3, 55))
  expect broken_rule("", day: 4, db => set_status(edit db, "sofa", wrong)) == rule
}

test "a buyer keeps an item at their price until they're released" {
  rule = "a buyer keeps an item at their price until they're released"
  expect broken_rule("ann", day: 2, db => set_status(edit db, "sofa", :taken_down)) == ""
  expect broken_rule("ann", day: 3, db => set_status(edit db, "sofa", :taken_down)) == rule
  expect broken_rule("ann", db => set_status(edit db, "desk", each(:listed, :taken_down))) == rule
}

fn cheaper_item() -> Item {
  Item { ..anns_item(), schedule: Schedule { ..anns_item().schedule, lowest: 10 } }
}

test "wording and prices don't change once someone has promised or bought" {
  rule = "wording and prices don't change once someone has promised or bought"
  expect broken_rule("ann", db => db.items.put("lamp", cheaper_item())) == ""
  expect broken_rule("ann", db => db.items.put("sofa", cheaper_item())) == rule
  id = each("sofa", "desk")
  expect broken_rule("ann", db => _ = db.items.update(id, it => { it.details.title = "Box" }))
    == rule
}

fn new_photo() -> Photo {
  file = SavedFile { file: attachments.fake_file(), name: "lamp.gif", media_type: "image/gif" }
  Photo { version: "1", file }
}

test "a photo isn't added or replaced once someone has promised or bought" {
  rule = "a photo isn't added or replaced once someone has promised or bought"
  (id, expected) = each(("lamp", ""), ("sofa", rule), ("desk", rule))
  photo = new_photo()
  expect broken_rule("ann", db => _ = db.items.update(id, it => { it.photo = photo })) == expected
}

test "an item that's taken down keeps no photo" {
  item = Item { ..anns_item(), status: :taken_down, photo: new_photo() }
  expect broken_rule("ann", db => db.items.put("lamp", item)).contains("keeps no photo")
}

fn set_hidden(edit db: State, id: Str, is_hidden: Bool) {
  _ = db.items.update(id, item => { item.is_hidden = is_hidden })
}

test "only staff hide an item, once it's no longer for sale, and for good" {
  rule = "only staff hide an item, once it's no longer for sale, and for good"
  expect broken_rule("di", role: :staff, db => set_hidden(edit db, "desk", true)) == ""
  expect broken_rule(each("ann", "cy"), db => set_hidden(edit db, "desk", true)) == rule
  expect broken_rule("ann", role: :staff, db => set_hidden(edit db, "lamp", true)) == rule
  expect broken_rule("ann", role: :admin, db => set_hidden(edit db, "sign", false)) == rule
}

test "promises aren't made or withdrawn once an item has gone" {
  rule = "promises aren't made or withdrawn once an item has gone"
  expect broken_rule("bo", day: 2, db => db.promises.put("sofa", [cy_at_55])) == ""
  expect broken_rule("bo", day: 3, db => db.promises.put("sofa", [cy_at_55])) == rule
  expect broken_rule("bo", db => db.promises.put("desk", [bo_at_70])) == rule
}

test "nobody jumps the line, or touches another's promise" {
  rule = "nobody jumps the line, or touches another's promise"
  di_at_70 = Promise { shopper_id: "di", figure: 70 }
  expect broken_rule("di", db => db.promises.put("sofa", [bo_at_70, cy_at_55, di_at_70])) == ""
  expect broken_rule("di", db => db.promises.put("sofa", [di_at_70, bo_at_70, cy_at_55])) == rule
  expect broken_rule("di", db => db.promises.put("sofa", [cy_at_55, bo_at_70, di_at_70])) == rule
  expect broken_rule("di", db => db.promises.put("lamp", [bo_at_70])) == rule
  expect broken_rule(each("ann", "bo"), db => db.promises.remove("sofa")) == rule

  // Bo hasn't been disabled.
  expect broken_rule("di", role: :admin, db => db.promises.put("sofa", [cy_at_55])) == rule
}

test "a shopper promises a figure that's still to be reached" {
  rule = "a shopper promises a figure that's still to be reached"
  (shopper_id, figure) = each(("bo", Price(85)), ("bo", Price(49.99)), ("ann", Price(70)))
  expect broken_rule(shopper_id, db => db.promises.put("lamp", [Promise { shopper_id, figure }]))
    == rule
}

test "a released buyer can't buy the item again, or make a promise on it" {
  expect broken_rule("ed", db => set_status(edit db, "lamp", bought("ed", 2, 85)))
    .contains("a shopper buys")
  promise = Promise { shopper_id: "ed", figure: 70 }
  expect broken_rule("ed", db => db.promises.put("lamp", [promise])).contains("a shopper promises")
}

test "only its buyer asks out of a deal, or takes that back" {
  rule = "only its buyer asks out of a deal, or takes that back"
  expect broken_rule("cy", db => db.requests.put(("desk", "cy"), true)) == ""
  expect broken_rule("ann", db => db.requests.put(("desk", "cy"), true)) == rule
  expect broken_rule("bo", db => db.requests.put((each("desk", "sofa"), "bo"), true)) == rule
  expect broken_rule("cy", db => db.requests.remove(("sign", "cy"))) == rule
}

test "a shopper stands by only for themselves, and for the deal that they missed" {
  rule = "a shopper stands by only for themselves, and for the deal that they missed"
  expect broken_rule("cy", day: 3, db => db.standbys.put(("cy", "sofa"), 0)) == ""
  expect broken_rule("cy", day: each(2, 6), db => db.standbys.put(("cy", "sofa"), 0)) == rule
  expect broken_rule("cy", day: 3, db => db.standbys.put(("cy", "sofa"), 1)) == rule
  expect broken_rule("ann", day: 3, db => db.standbys.put(("cy", "sofa"), 0)) == rule
  shopper_id = each("bo", "di")
  expect broken_rule(shopper_id, day: 3, db => db.standbys.put((shopper_id, "sofa"), 0)) == rule
  expect broken_rule("ann", role: :admin, db => db.standbys.remove(("di", "desk"))) == rule
}

// Cy is released from the desk on Tuesday. Bo and then Di missed it, and only Di is standing by.
test "only those who stood by are committed to a released item" {
  (di_at_85, bo_at_85) =
    (Promise { shopper_id: "di", figure: 85 }, Promise { shopper_id: "bo", figure: 85 })
  var before = sample_state()
  before.promises.put("desk", [bo_at_85, di_at_85])
  (line, status, is_fair): (List<Promise>, Status, Bool) = each(
    ([di_at_85], bought("di", 2, 85), true),
    ([di_at_85], bought("di", 1, 100), false),
    ([di_at_85], :listed, false),
    ([bo_at_85, di_at_85], bought("bo", 2, 85), false),
    ([], :listed, false),
  )

  var after = copy before
  after.releases.put("desk", ["cy"])
  after.promises.put("desk", line)
  set_status(edit after, "desk", status)
  expect released_items_go_back(before, after, march(2).start_of_day()) == is_fair
}

fn release_desk(edit db: State, released: List<Text> = ["cy"]) {
  set_status(edit db, "desk", :listed)
  db.releases.put("desk", released)
}

test "only its seller releases a deal, for good, and only one that has fallen through" {
  rule = "only its seller releases a deal, for good, and only one that has fallen through"
  expect broken_rule("ann", day: 6, db => release_desk(edit db)) == ""
  expect broken_rule("ann", day: 5, db => release_desk(edit db)) == rule
  expect broken_rule("ann", day: 6, db => release_desk(edit db, released: ["bo"])) == rule
  expect broken_rule("cy", day: 6, role: :admin, db => db.releases.put("desk", ["cy"])) == rule
  expect broken_rule("ann", db => db.releases.remove("lamp")) == rule

  // Cy has taken back his request.
  expect broken_rule("ann", db => db.releases.put("sign", ["cy"])) == rule
}

test "a released item goes back as it was" {
  rule = "a released item goes back as it was, and only those who stood by are committed to it"
  status = each(bought("cy", 1, 100), bought("bo", 6, 50), :taken_down)
  expect broken_rule("ann", day: 6, db => {
    release_desk(edit db)
    set_status(edit db, "desk", status)
  }) == rule
}

test "nobody starts too many sales" {
  (more, rule) = each((49, ""), (50, "nobody starts too many sales"))
  expect broken_rule("ann", db => {
    for number in 0..more { db.sales.insert("{number}", anns_sale()) }
  }) == rule
}

test "nobody lists too many items, counting other sales and what's taken down" {
  (more, rule) = each((2_996, ""), (2_997, "nobody lists too many items"))
  item = Item { ..anns_item(), sale_id: "another", status: :taken_down }
  expect broken_rule("ann", db => {
    db.sales.insert("another", anns_sale())
    for number in 0..more { db.items.insert("{number}", item) }
  }) == rule
}
