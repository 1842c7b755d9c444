// These tests break each rule on purpose. The mutations never do, so nothing else would notice if
// a rule were weakened or removed.
import ./rows { march }

// Ann's truck comes on Friday, March 5.
fn anns_sale() -> Sale {
  Sale {
    seller_id: "ann",
    title: "Ann's sale",
    neighborhood: "Elmwood",
    description: "",
    moving_day: march(5),
    zone_name: "UTC",
    currency: :usd,
  }
}

fn sample_state() -> State {
  var sample = State {}
  sample.sales.insert("sale", anns_sale())
  sample
}

// Makes an edit as `user_id` on a day in March, and returns the first rule that it breaks, or "".
fn broken_rule(
  user_id: Str,
  day: Int = 2,
  role: Role = :member,
  make_edit: fn(edit State),
) -> Text {
  before = sample_state()
  var after = copy before, tx = saved_state.fake_tx(user_id, march(day).start_of_day(), role.rank())
  make_edit(edit after)
  saved_state.run_rules(before, after, edit tx)
  if tx.broken_rule is some(rule) { "{rule.text()}" } else { "" }
}

test "only staff can set someone else's name" {
  expect broken_rule("ann", db => db.names.put("ann", "Ann")) == ""
  expect broken_rule("bo", db => db.names.put("ann", "Ann")).contains("only staff")
  expect broken_rule("bo", role: :staff, db => db.names.put("ann", "Ann")) == ""
}

test "only its seller changes a sale, and nobody removes one" {
  rule = "only its seller changes a sale, and nobody removes one"
  renamed = Sale { ..anns_sale(), title: "Everything goes" }
  expect broken_rule("ann", db => db.sales.put(each("sale", "another"), renamed)) == ""
  expect broken_rule("bo", db => db.sales.put(each("sale", "another"), renamed)) == rule
  expect broken_rule("bo", db => db.sales.put("sale", Sale { ..renamed, seller_id: "bo" })) == rule
  expect broken_rule("ann", db => db.sales.remove("sale")) == rule
  expect broken_rule("bo", db => db.directions.put("sale", "Bo's garage")) == rule
}

test "a sale's time zone and currency never change" {
  changed =
    each(Sale { ..anns_sale(), zone_name: "Asia/Tokyo" }, Sale { ..anns_sale(), currency: :eur })
  expect broken_rule("ann", db => db.sales.put("sale", changed)).contains("never change")
}

test "moving day isn't moved into the past, or out of it" {
  rule = "moving day isn't moved into the past, or out of it"
  expect broken_rule("ann", day: 2, db => move_to(edit db, each(2, 9))) == ""
  expect broken_rule("ann", day: 2, db => move_to(edit db, 1)) == rule
  expect broken_rule("ann", day: 6, db => move_to(edit db, 9)) == rule
}

fn move_to(edit db: State, day: Int) {
  db.sales.put("sale", Sale { ..anns_sale(), moving_day: march(day) })
}
