// Plays generated weeks against the real server and against a plain model of NOTES.md. The model
// shares no code with the server: it counts whole dollars, and hands things over at each midnight.
import calls { Seen }
import server/scenarios { Checkpoint, TestClient, checkpoint, kill, move_clock, start, wait }
import ../share/collecting { CollectDays }
import ../share/money { Money, Price }
import ../share/offers { Appearance }
import ./browsing { ShownOutcome, Sold }
import ./finds
import ./hiding
import ./listing
import ./main { play }
import ./overview { Prospect }
import ./pickups
import ./sales { SaleDetails }
import ./standing_by { MissedPromise }
import ./helpers/accounts { joined, refusal, set_disabled_by_name, signed_in }
import ./helpers/calendar { march, pass_days }
import ./helpers/mailbox { letters_to, openings_to }
import ./helpers/selling {
  change_sale, edit_of, list_item, release_of, start_sale, take_down_of, tick_of,
}
import ./helpers/shopping { look_at, promise_on, purchase_of, request_on, withdrawal_of, yours }

type Shopper = bo | cy | di
type Thing = sofa | lamp
type Truck = sooner | later | same_day

// Each thing costs 100, 85, 70, 55 and then 50, so some of these tie and some are refused.
table Figure      | dollars: Int {
  tuesday         | 85
  above_wednesday | 80
  wednesday       | 70
  thursday        | 55
  lowest          | 50
  too_low         | 49
}

type Action =
  | promise(Shopper, Thing, Figure)
  | all_promise(Thing, Figure, Figure, Figure)
  | withdraw(Shopper, Thing)
  | buy(Shopper, Thing)
  | disable_and_enable(Shopper)
  | halve_drop(Thing)
  | take_down_lamp
  | hide(Thing)
  | pick_up(Thing)
  | ask_out(Shopper, Thing, is_asking: Bool)
  | stand_by(Shopper, Thing, is_standing_by: Bool)
  | release(Thing)
  | release_all(Shopper, while_disabled: Bool)
  | fall_through(Thing, left_out: Shopper?)
  | change_plans(Truck, has_new_address: Bool)
  | evening
  | evening_with_server_down
  | next_day
  | night_with_server_down
  | clock_slips_back

type Actions = List<Action> where it.size <= 12

// ## The model

data Waiting { shopper: Shopper, figure: Int, is_standing_by: Bool = false }

data Gone {
  shopper: Shopper,
  day: Int,
  price: Int,
  is_asking: Bool = false,
  has_asked: Bool = false,
}

data ModelItem {
  id: Text,
  price: Int = 100,
  drop: Int = 15,
  line: List<Waiting> = [],
  gone: Gone? = none,
  is_down: Bool = false,
  is_hidden: Bool = false,
  is_picked_up: Bool = false,
  released: List<Shopper> = [],
}

// `mail` is what shoppers have been sent, other than about their deals. `deals` has every deal
// that there has been, and `requests` is what Ann has been mailed about asking out.
data Model {
  items: List<ModelItem>,
  sale: Text,
  collect_days: Int?,
  deals: List<(Shopper, Thing, Int)> = [],
  requests: List<Text> = [],
  today: Int = 1,
  is_evening: Bool = false,
  moving_day: Int = 5,
  mail: List<(Shopper, List<Text>)> = [],
}

fn ModelItem.figure_of(self, shopper: Shopper) -> Int? {
  @line.first_where(it => it.shopper == shopper)?.figure
}

fn ModelItem.is_public(self) -> Bool { not @is_down and not @is_hidden }

fn Model.is_open(self, thing: Thing) -> Bool {
  @items[Int(thing)].gone is none and @items[Int(thing)].is_public() and @today <= @moving_day
}

fn Model.hand_over(edit self, thing: Thing, shopper: Shopper) {
  price = @items[Int(thing)].price
  @items[Int(thing)].gone = Gone { shopper, day: @today, price }
  @deals.push((shopper, thing, price))
}

// Hands it to the first in line whose figure is today's price or more.
fn Model.serve_line(edit self, thing: Thing) {
  item = copy @items[Int(thing)]
  @hand_over(thing, item.line.first_where(it => it.figure >= item.price)?.shopper else return)
}

fn Model.pass_midnight(edit self) {
  @today += 1
  @is_evening = false
  if @today > @moving_day { return }
  for edit item in @items { item.price = max(50, item.price - item.drop) }
  for thing in Thing.all {
    if @is_open(thing) { @serve_line(thing) }
  }
}

// Nobody's notice depends on who else is in line.
fn Model.pass_six(edit self) {
  @is_evening = true
  if @today >= @moving_day { return }
  for reader in Shopper.all {
    var letter = List<Text>()
    for thing in Thing.all.filter(it => @is_open(it)) {
      item = @items[Int(thing)]
      (day, price) = (@today + 1, max(50, item.price - item.drop))
      figure = item.figure_of(reader) else continue
      if figure < price { continue }
      deadline = @collect_by(Gone { shopper: reader, day, price })
      letter.push(
        "Your promise on {thing.name} comes due on {day_name(day)}, at {price}.00 USD, unless someone gets it first. If you get it, collect it by {day_name(deadline)}."
      )
    }

    if letter.is_empty() { continue }
    letter.push("You can still withdraw until midnight tonight, UTC time.")
    letter.push("See your finds: https://app.example/finds")
    @mail.push((reader, letter))
  }
}

fn Model.collect_by(self, gone: Gone) -> Int {
  if @collect_days is some(days) { min(gone.day + days, @moving_day) } else { @moving_day }
}

fn Model.may_release(self, thing: Thing, is_disabled: Bool = false) -> Bool {
  item = @items[Int(thing)]
  gone = item.gone else return false
  not item.is_picked_up and (@today > @collect_by(gone) or gone.is_asking or is_disabled)
}

fn Model.may_stand_by(self, shopper: Shopper, item: ModelItem) -> Bool {
  item.figure_of(shopper) is not none
    and item.gone is some(gone)
    and gone.shopper != shopper
    and item.is_public()
    and @today <= @moving_day
}

fn Model.is_standing_by(self, shopper: Shopper, item: ModelItem) -> Bool {
  @may_stand_by(shopper, item) and item.line.any(it => it.shopper == shopper and it.is_standing_by)
}

fn Model.release(edit self, buyer: Shopper, things: [Thing]) {
  var news = Shopper.all.map(_ => List<Text>())
  for thing in things {
    news[Int(buyer)].push("ann has released you from {thing.name}.")
    was = copy @items[Int(thing)]
    @items[Int(thing)] = ModelItem { ..was, gone: none, line: [], released: was.released + [buyer] }
    if not @is_open(thing) { continue }

    for it in was.line.filter(it => it.is_standing_by) {
      @items[Int(thing)].line.push(Waiting { ..it, is_standing_by: false })
    }

    @serve_line(thing)
    if not @is_open(thing) { continue }
    for it in was.line.filter(it => it.shopper != buyer) {
      fate = if it.is_standing_by { "is waiting again" } else { "has ended" }
      news[Int(it.shopper)].push(
        "{thing.name} is back on sale, at {was.price}.00 USD on {day_name(@today)}. Your promise of {it.figure}.00 USD {fate}."
      )
    }
  }

  for reader in Shopper.all.filter(it => not news[Int(it)].is_empty()) {
    ending: Text = if reader == buyer {
      "There's nothing to collect or pay for what's been released. See your finds: https://app.example/finds"
    } else {
      "See the sale: https://app.example/sales/{@sale}"
    }

    @mail.push((reader, news[Int(reader)] + [ending]))
  }
}

fn Model.left_alone(self) -> Model {
  var future = self
  while future.today <= future.moving_day { future.pass_midnight() }
  future
}

// The day and the price at which a figure is reached, if that's by `last_day`.
fn Model.due(self, item: ModelItem, figure: Int, last_day: Int) -> (Int, Int)? {
  var price = item.price
  for day in @today + 1..=last_day {
    price = max(50, price - item.drop)
    if price <= figure { return (day, price) }
  }

  none
}

fn day_name(day: Int) -> Text {
  weekdays = ["Sunday", "Monday", "Tuesday", "Wednesday", "Thursday", "Friday", "Saturday"]
  "{weekdays[day % 7]}, March {day}"
}

fn Model.letter(self, reader: Shopper, new_day: Int, has_new_address: Bool) -> List<Text>? {
  is_coming = @items.any(it => it.gone?.shopper == reader and not it.is_picked_up)
  is_waiting = Thing.all.any(it => @is_open(it) and @items[Int(it)].figure_of(reader) is not none)
  hoped_for = Thing.all.filter(it => @is_standing_by(reader, @items[Int(it)]))
  var letter = List<Text>()
  if new_day != @moving_day and (is_coming or is_waiting or not hoped_for.is_empty()) {
    letter.push("The truck for Ann's sale now comes on {day_name(new_day)}.")
  }

  for thing in Thing.all.filter(it => @is_open(it)) {
    item = @items[Int(thing)]
    figure = item.figure_of(reader) else continue
    match (@due(item, figure, @moving_day), @due(item, figure, new_day)) {
      (some(_), none) => letter.push(
        "Your promise on {thing.name} is cut off, since the truck now comes before it gets that low."
      )
      (none, some((day, price))) => letter.push(
        "Your promise on {thing.name} now comes due on {day_name(day)}, at {price}.00 USD, unless someone gets it first."
      )
      else => continue
    }
  }

  if new_day != @moving_day and not hoped_for.is_empty() {
    for thing in hoped_for { letter.push("You're standing by for {thing.name}.") }
    letter.push("If that no longer suits you, you can stop standing by in your finds.")
  }

  if has_new_address and is_coming {
    letter.push("The pickup address or times for Ann's sale have changed.")
    letter.push("See where to pick your things up: https://app.example/finds")
  } else if not letter.is_empty() {
    letter.push("See your finds: https://app.example/finds")
  }

  if letter.is_empty() { none } else { letter }
}

// ## The server beside it

data Stage {
  ann: TestClient,
  admin: TestClient,
  shoppers: List<TestClient>,
  sale: Text,
  since: Checkpoint,
}

fn dollars(count: Int) -> Price { Money.units(100 * count) }

fn Stage.act(edit self, edit model: Model, action: Action) {
  match action {
    :promise(_, thing, _) | :withdraw(_, thing) | :buy(_, thing)
      if not model.items[Int(thing)].is_public() => return
    :promise(shopper, thing, figure) => {
      (is_open, days_left) = (model.is_open(thing), model.moving_day - model.today)
      edit item = model.items[Int(thing)]
      is_fair = is_open
        and item.figure_of(shopper) is none
        and not item.released.has(shopper)
        and max(50, item.price - days_left * item.drop) <= figure.dollars < item.price
      call = promise_on(item.id, dollars(figure.dollars))
      expect (refusal(@shoppers[Int(shopper)], call) == "") == is_fair
      if is_fair { item.line.push(Waiting { shopper, figure: figure.dollars }) }
    }
    :all_promise(thing, first, second, third) => {
      for i, figure in [first, second, third] {
        @act(edit model, :promise(Shopper.all[i], thing, figure))
      }
    }
    :withdraw(shopper, thing) => {
      is_open = model.is_open(thing)
      edit item = model.items[Int(thing)]
      is_fair = is_open and item.figure_of(shopper) is not none
      call = withdrawal_of(item.id, dollars(item.figure_of(shopper) else 70))
      expect (refusal(@shoppers[Int(shopper)], call) == "") == is_fair
      if is_fair { item.line.retain(it => it.shopper != shopper) }
    }
    :buy(shopper, thing) => {
      item = copy model.items[Int(thing)]
      is_fair = model.is_open(thing) and not item.released.has(shopper)
      expect (refusal(@shoppers[Int(shopper)], purchase_of(item.id)) == "") == is_fair
      if is_fair { model.hand_over(thing, shopper) }
    }
    :disable_and_enable(shopper) => {
      @disable(edit model, shopper)
      @enable(shopper)
    }
    :halve_drop(thing) => {
      is_open = model.is_open(thing)
      edit item = model.items[Int(thing)]
      is_fair = is_open and item.line.is_empty()
      call = edit_of(@ann, item.id, listing => { listing.drop = dollars(item.drop / 2) })
      expect (refusal(@ann, call) == "") == is_fair
      if is_fair { item.drop /= 2 }
    }
    :take_down_lamp => {
      is_fair = model.is_open(:lamp)
      edit item = model.items[Int(Thing.lamp)]
      if not item.is_public() { return }
      expect (refusal(@ann, take_down_of(item.id)) == "") == is_fair
      item.is_down = is_fair
    }
    :hide(thing) => {
      is_open = model.is_open(thing)
      edit item = model.items[Int(thing)]
      is_fair = not is_open and item.is_public()
      details = @ann.send(Server.listing.to_edit(item.id)).listing.details
      seen = Seen.of(Appearance { id: item.id, details, photo_version: none })
      expect (refusal(@admin, Server.hiding.hide(seen)) == "") == is_fair
      if is_fair { item.is_hidden = true }
    }
    :pick_up(thing) => {
      edit item = model.items[Int(thing)]
      is_fair = item.gone is not none
      buyer = item.gone?.shopper else :bo
      expect (refusal(@ann, tick_of(item.id, buyer.name)) == "") == is_fair
      item.is_picked_up = is_fair
    }
    :ask_out(shopper, thing, is_asking) => @ask_out(edit model, shopper, thing, is_asking)
    :stand_by(shopper, thing, is_standing_by) =>
      @stand_by(edit model, shopper, thing, is_standing_by)
    :release(thing) => {
      buyer = model.items[Int(thing)].gone?.shopper else :bo
      @release(edit model, buyer, [thing], model.may_release(thing))
    }
    :release_all(shopper, while_disabled) => {
      if while_disabled { @disable(edit model, shopper) }
      things = Thing.all.filter(it => {
        model.items[Int(it)].gone?.shopper == shopper
          and model.may_release(it, is_disabled: while_disabled)
      })

      if not things.is_empty() { @release(edit model, shopper, things, true) }
      if while_disabled { @enable(shopper) }
    }
    :fall_through(thing, left_out) => {
      buyer = model.items[Int(thing)].gone?.shopper else return
      for shopper in Shopper.all.filter(it => it != left_out) {
        @stand_by(edit model, shopper, thing, true)
      }

      @ask_out(edit model, buyer, thing, true)
      @act(edit model, :release(thing))
    }
    :change_plans(truck, has_new_address) => @change_plans(edit model, truck, has_new_address)
    :evening | :evening_with_server_down if model.is_evening => return
    :evening => {
      move_clock(9h)
      wait(10s)
      model.pass_six()
    }
    :evening_with_server_down => {
      kill()
      move_clock(9h)
      start([])
      wait(10s)
      model.pass_six()
    }
    :next_day => {
      @act(edit model, :evening)
      move_clock(15h)
      model.pass_midnight()
    }
    :night_with_server_down => {
      kill()
      move_clock(if model.is_evening { 15h } else { 24h })
      model.pass_midnight()
      start([])
    }
    :clock_slips_back => {
      wait(3s)  // The server takes up to two seconds to notice midnight.
      pass_days(-1)
      for thing in Thing.all { @try_to_undo_deal(edit model, thing) }
      pass_days(1)
    }
  }
}

fn Stage.disable(self, edit model: Model, shopper: Shopper) {
  set_disabled_by_name(@admin, shopper.name, true)
  for thing in Thing.all {
    if model.is_open(thing) {
      model.items[Int(thing)].line.retain(it => it.shopper != shopper)
    }

    for edit it in model.items[Int(thing)].line {
      if it.shopper == shopper { it.is_standing_by = false }
    }
  }
}

fn Stage.enable(edit self, shopper: Shopper) {
  set_disabled_by_name(@admin, shopper.name, false)
  @shoppers[Int(shopper)] = signed_in(shopper.name)
}

fn Stage.ask_out(self, edit model: Model, shopper: Shopper, thing: Thing, is_asking: Bool) {
  item = copy model.items[Int(thing)]
  is_fair = item.gone?.shopper == shopper and not (is_asking and item.is_picked_up)
  expect (refusal(@shoppers[Int(shopper)], request_on(item.id, is_asking: is_asking)) == "")
    == is_fair
  (true, some(gone)) = (is_fair, item.gone) else return
  if is_asking and not gone.has_asked {
    model.requests.push("{shopper.name} has asked to be released from {thing.name}.")
  }

  model.items[Int(thing)].gone = Gone { ..gone, is_asking, has_asked: gone.has_asked or is_asking }
  wait(10s)
}

fn Stage.stand_by(self, edit model: Model, shopper: Shopper, thing: Thing, is_standing_by: Bool) {
  item = copy model.items[Int(thing)]
  figure = dollars(item.figure_of(shopper) else 70)

  // This goes by the model, since the item may no longer have a page.
  seen = Seen.of(MissedPromise { item_id: item.id, figure, deal_number: item.released.size })
  call = Server.standing_by.choose(seen, march(model.moving_day), is_standing_by)
  is_fair = model.may_stand_by(shopper, item)
  expect (refusal(@shoppers[Int(shopper)], call) == "") == is_fair
  for edit it in model.items[Int(thing)].line {
    if is_fair and it.shopper == shopper { it.is_standing_by = is_standing_by }
  }
}

fn Stage.release(self, edit model: Model, buyer: Shopper, things: [Thing], is_fair: Bool) {
  wait(10s)  // The model's mail is never held up.
  call = release_of(@sale, buyer.name, things.map(it => copy model.items[Int(it)].id))
  expect (refusal(@ann, call) == "") == is_fair
  if is_fair { model.release(buyer, things) }
  wait(10s)
}

fn Stage.change_plans(self, edit model: Model, truck: Truck, has_new_address: Bool) {
  day = match truck {
    :sooner => max(1, model.moving_day - 2)
    :later => model.moving_day + 1
    :same_day => model.moving_day
  }

  change_sale(@ann, @sale, it => SaleDetails {
    ..it,
    moving_day: march(day),
    directions: if has_new_address { "{it.directions}A" } else { it.directions },
  }) catch error {
    expect error.field == "moving_day"
  }

  wait(10s)
  if day != model.moving_day and model.today > min(day, model.moving_day) { return }
  for reader in Shopper.all {
    letter = model.letter(reader, day, has_new_address) else continue
    model.mail.push((reader, letter))
  }

  model.moving_day = day
}

fn Stage.try_to_undo_deal(edit self, edit model: Model, thing: Thing) {
  item = copy model.items[Int(thing)]
  Gone { shopper, day, price, .. } = item.gone else return
  expect look_at(@shoppers[Int(shopper)], item.id).outcome == yours(day, dollars(price))
  for anyone in Shopper.all {
    @act(edit model, :buy(anyone, thing))
    @act(edit model, :withdraw(anyone, thing))
  }
}

fn Stage.check_shopper(self, model: Model, shopper: Shopper) {
  expected = model.items.map(item => {
    outcome: ShownOutcome = if item.is_hidden and item.gone?.shopper != shopper {
      :taken_down
    } else if item.gone is some(gone) {
      sold = Sold { day: march(gone.day), price: dollars(gone.price) }
      if gone.shopper == shopper { :yours(sold) } else { :sold(sold) }
    } else if item.is_down {
      :taken_down
    } else if model.today > model.moving_day {
      :unsold
    } else {
      :for_sale
    }

    (item.id, outcome, item.figure_of(shopper).map(dollars), item.released.has(shopper))
  })

  expect letters_to(shopper.name, @since).filter(it => not it[0].starts_with("You get"))
    == model.mail.filter(it => it.0 == shopper).map(it => copy it.1)

  client = @shoppers[Int(shopper)]
  page = client.send(Server.browsing.sale_page(@sale))
  expect page.sale.moving_day == march(model.moving_day)
  expect page.items.map(it => (it.offer.id, it.outcome, it.my_figure, it.is_released))
    == expected.filter(((_, outcome, _, _)) => outcome is not :taken_down)

  expect client.send(Server.browsing.open_sales(none)).sales.is_empty()
    == (model.today > model.moving_day or not model.items.any(it => it.is_public()))

  groups = client.send(Server.finds.mine())
  expect groups
      .flat_map(it => it.finds)
      .map(it => (it.item.offer.id, it.item.outcome, it.item.my_figure, it.item.is_released))
    == expected.filter(
      ((_, outcome, figure, is_released)) => outcome is :yours(_)
        or figure is not none
        or is_released
    )
  for find in groups.flat_map(it => it.finds) {
    item =
      model.items.first_where(it => it.id == find.item.offer.id) else panic("it's one of the two")
    expect (find.missed is not none) == model.may_stand_by(shopper, item)
    expect find.is_standing_by == model.is_standing_by(shopper, item)
    expect find.is_asking_out == (item.gone?.shopper == shopper and item.gone?.is_asking == true)
  }

  expect groups.any(it => it.directions is not none)
    == model.items.any(it => it.gone?.shopper == shopper)
}

fn Stage.check_seller(self, model: Model) {
  expected = model.left_alone().items.filter(it => not it.is_down).map(item => {
    waiting = if model.today <= model.moving_day { Int(item.line.size) } else { 0 }
    gone = item.gone
      else return (
        Prospect.may_remain,
        march(model.moving_day),
        dollars(item.price),
        Text(""),
        waiting,
      )

    (day, price) = (march(gone.day), dollars(gone.price))
    if gone.day > model.today { return (Prospect.promised, day, price, Text(""), waiting) }

    (Prospect.sold, day, price, Text(gone.shopper.name), 0)
  })

  expect openings_to("ann", @since).filter(it => not it.contains(" gets ")) == model.requests
  lines = @ann.send(Server.overview.of_sale(@sale)).lines
  expect lines.map(it => (it.prospect, it.day, Price(it.price), it.buyer, it.promises)) == expected

  expect lines.map(it => it.is_hidden)
    == model.items.filter(it => not it.is_down).map(it => it.is_hidden)

  parcels = @ann.send(Server.pickups.of_sale(@sale))
    .flat_map(buyer => buyer.parcels.map(it => (it.id, buyer.name, Price(it.price))))
  expect parcels.sorted() == model.items.filter_map(
    item => item.gone.map(it => (item.id, Text(it.shopper.name), dollars(it.price)))
  )

  for parcel in @ann.send(Server.pickups.of_sale(@sale)).flat_map(it => it.parcels) {
    thing = Thing.from_name(parcel.title) else panic("it's one of the two")
    gone = model.items[Int(thing)].gone else panic("the parcels have been checked")
    expect parcel.collect_by == march(model.collect_by(gone))
    expect parcel.is_overdue == (not parcel.is_picked_up and model.today > model.collect_by(gone))
    expect parcel.is_asking_out == gone.is_asking and parcel.may_release == model.may_release(thing)
  }
}

// Each deal has been mailed once to its buyer and once to Ann, whatever became of it.
fn Stage.check_deal_mail(self, model: Model) {
  wait(10s)
  for reader in Shopper.all {
    expect openings_to(reader.name, @since).filter(it => it.starts_with("You get")).sorted()
      == model.deals
        .filter(it => it.0 == reader)
        .map(((_, thing, price)) => Text("You get {thing.name} for {price}.00 USD."))
        .sorted()
  }

  expect letters_to("ann", @since).count(it => it[0].contains(" gets ")) == model.deals.size
}

// After the actions, nobody does anything until the truck has gone.
fn compare(actions: [Action], collect_days: CollectDays? = 1) {
  play(() => {
    ann = joined("ann")
    sale = start_sale(ann, collect_days: collect_days)
    var model = Model {
      items: Thing.all.map(it => ModelItem { id: list_item(ann, sale, it.name) }),
      sale,
      collect_days,
    }

    shoppers = Shopper.all.map(it => joined(it.name))
    var stage = Stage { ann, admin: signed_in("admin"), shoppers, sale, since: checkpoint() }
    var step = 0
    while step < actions.size or model.today <= model.moving_day {
      stage.act(edit model, actions.get(step) else :next_day)
      for shopper in Shopper.all { stage.check_shopper(model, shopper) }
      stage.check_seller(model)
      step += 1
    }

    stage.check_deal_mail(model)
  })
}

test "the server agrees with a plain model" (actions: Actions) with scenarios {
  set_time_limit(5m)
  compare(actions)
}

test "the server agrees with the model through a busy week" with scenarios {
  compare([
    :all_promise(:sofa, :thursday, :wednesday, :above_wednesday),
    :halve_drop(:sofa),
    :next_day,
    :halve_drop(:lamp),
    :all_promise(:lamp, :tuesday, :wednesday, :thursday),
    :withdraw(:cy, :sofa),
    :promise(:cy, :sofa, :wednesday),
    :change_plans(:sooner, has_new_address: false),
    :night_with_server_down,
    :clock_slips_back,
    :withdraw(:di, :sofa),
    :buy(:bo, :sofa),
    :change_plans(:later, has_new_address: false),
    each(
      Action.take_down_lamp,
      :buy(:bo, :lamp),
      :change_plans(:later, has_new_address: false),
      :next_day,
    ),
  ])
}

test "the server agrees with the model as plans change around buyers and promises" with scenarios {
  compare([
    :all_promise(:sofa, :lowest, :thursday, :thursday),
    :promise(:cy, :lamp, each(Figure.tuesday, :lowest)),
    :change_plans(:sooner, has_new_address: true),
    :next_day,
    each(Action.buy(:bo, :lamp), :take_down_lamp),
    :change_plans(:later, has_new_address: true),
    :pick_up(:lamp),
    :change_plans(:later, has_new_address: false),
    :next_day,
    :next_day,
    :change_plans(:same_day, has_new_address: true),
  ])
}

test "the server agrees with the model whoever is disabled, on whichever day" with scenarios {
  set_time_limit(2m)
  promises: List<Action> = [
    :all_promise(:sofa, :wednesday, :above_wednesday, :wednesday),
    :all_promise(:lamp, :thursday, :tuesday, :lowest),
  ]

  days = List.filled(each(0..3), Action.next_day)
  compare(promises + days + [:disable_and_enable(each(Shopper.bo, :cy, :di))])
}

test "the server agrees with the model once things are hidden" with scenarios {
  compare([
    :all_promise(:sofa, :tuesday, :wednesday, :lowest),
    :hide(:sofa),
    :next_day,
    :hide(:sofa),
    :clock_slips_back,
    :change_plans(:sooner, has_new_address: true),
    :pick_up(:sofa),
    each(Action.take_down_lamp, :buy(:cy, :lamp), :next_day),
    :next_day,
    :hide(:lamp),
  ])
}

// Few generated weeks get as far as a release, so these start with two deals that others missed.
test "the server agrees with the model once deals have been made" (
  actions: Actions,
  has_a_day: Bool,
) with scenarios {
  set_time_limit(5m)
  opening: List<Action> = [
    :all_promise(:sofa, :wednesday, :tuesday, :tuesday),
    :all_promise(:lamp, :thursday, :tuesday, :above_wednesday),
    :next_day,
    :stand_by(:di, :sofa, true),
    :stand_by(:bo, :lamp, true),
    :ask_out(:cy, :sofa, true),
  ]

  compare(opening + actions, collect_days: if has_a_day { 1 } else { none })
}

test "the server agrees with the model as deals fall through, on whichever day" with scenarios {
  set_time_limit(5m)
  opening: List<Action> = [
    :all_promise(:sofa, :thursday, :wednesday, :tuesday),
    :all_promise(:lamp, :lowest, :above_wednesday, :thursday),
    :buy(:bo, :sofa),
    :buy(:bo, :lamp),
    :stand_by(:cy, :sofa, true),
    :stand_by(:di, :sofa, true),
    :stand_by(:di, :lamp, true),
  ]

  compare(
    opening + List.filled(each(0..6), Action.next_day) + [
      :release_all(:bo, while_disabled: true),
      :buy(:bo, :lamp),
      :next_day,
      :fall_through(:sofa, left_out: each(none, Shopper.di)),
      :clock_slips_back,
      :fall_through(:lamp, left_out: none),
      :halve_drop(:lamp),
    ]
  )
}

test "the server agrees with the model as plans change around those who stand by" with scenarios {
  set_time_limit(2m)
  compare([
    :all_promise(:sofa, :thursday, :thursday, :lowest),
    :all_promise(:lamp, :thursday, :lowest, :too_low),
    :buy(:cy, :sofa),
    :stand_by(:bo, :sofa, true),
    :stand_by(:di, :sofa, true),
    each(
      Action.pick_up(:sofa),
      :hide(:sofa),
      :stand_by(:di, :sofa, false),
      :disable_and_enable(:di),
      :fall_through(:sofa, left_out: :cy),
      :buy(:di, :lamp),
    ),
    :stand_by(:bo, :lamp, true),
    :change_plans(:same_day, has_new_address: true),
    :change_plans(:sooner, has_new_address: true),
    :buy(:bo, :sofa),
    :change_plans(:later, has_new_address: false),
  ])
}

test "the server agrees with the model as promises come and go around six o'clock" with scenarios {
  set_time_limit(2m)
  evening = each(Action.evening, :evening_with_server_down)
  change = each(
    Action.fall_through(:sofa, left_out: none),
    :change_plans(:sooner, has_new_address: false),
    :promise(:di, :lamp, :wednesday),
    :withdraw(:bo, :lamp),
  )

  opening: List<Action> = [
    :all_promise(:sofa, :wednesday, :above_wednesday, :thursday),
    :all_promise(:lamp, :wednesday, :wednesday, :too_low),
    :buy(:di, :sofa),
    :next_day,
  ]

  compare(opening + if each(true, false) { [change, evening] } else { [evening, change] })
}
