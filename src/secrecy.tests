// secrecy.stet takes one step of the first screen as given, so this tries that screen on whole
// towns that differ in every secret.
import random
import ../share/schedule { Schedule }
import ../share/wording { ItemDetails }
import ./helpers/calendar { march }

// It's Wednesday. `seed` decides all that a visitor may know, and `secret_seed` decides the rest.
fn town(seed: Int, secret_seed: Int) -> State {
  var db = State {}, known = random.new(seed), secret = random.new(secret_seed)
  people = List.filled_by(8, _ => "m{known.below(1 << 60).hex(16)}{known.below(1 << 60).hex(16)}")
  for i, id in people { db.names.insert(id, "Person {i}") }

  for number in 0..60 {
    (sale_id, seller_id) = (Text("sale {number}"), people[known.below(people.size)])
    sale = Sale {
      seller_id,
      title: sale_id,
      neighborhood: "Elmwood",
      description: "",
      moving_day: march(2 + known.below(6)),
      zone_name: "UTC",
      currency: :usd,
    }

    db.add_sale(sale_id, sale, "{secret.below(99)} Elm Street")
    for place in 0..known.below(4) {
      var shoppers = people.filter(id => id != seller_id)
      secret.shuffle(edit shoppers)
      fate = Fate.all[known.below(Fate.all.size)]
      add_item(edit db, "{sale_id} item {place}", sale_id, fate, shoppers, edit secret)
    }
  }

  db
}

type Fate = still_there | sold | sold_and_hidden | taken_down

// What's sold went on Tuesday for 85, to the first of the shoppers.
fn add_item(
  edit db: State,
  id: Text,
  sale_id: Str,
  fate: Fate,
  shoppers: [Text],
  edit secret: random.Rng,
) {
  var line = shoppers[1..=secret.below(4)].map(shopper_id => Promise { shopper_id, figure: 55 })
  is_unsaved_win = fate is :sold and secret.below(2) == 0
  if is_unsaved_win { line.push(Promise { shopper_id: shoppers[0], figure: 85 }) }
  status: Status = match fate {
    :taken_down => :taken_down
    :still_there => :listed
    :sold if is_unsaved_win => :listed
    :sold | :sold_and_hidden => :bought(Deal { buyer_id: shoppers[0], day: march(2), price: 85 })
  }

  db.promises.insert(id, line)
  db.items.insert(id, Item {
    sale_id,
    details: ItemDetails { title: "Thing", description: "" },
    schedule: Schedule { first_day: march(1), start: 100, drop: 15, lowest: 50 },
    status,
    is_hidden: fate is :sold_and_hidden,
  })
}

test "no secret changes any page of the first screen" (seed: u32) {
  (one, other) =
    (town(seed, secret_seed: 2 * Int(seed)), town(seed, secret_seed: 2 * Int(seed) + 1))
  now = march(3).start_of_day()
  var after: Text? = none
  loop {
    page = browsing.open_sales(one, now, after)
    expect page == browsing.open_sales(other, now, after)
    after = page.next else break
  }
}
