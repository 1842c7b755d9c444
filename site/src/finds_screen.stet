// A shopper's purchases and promises, sale by sale.
import calls
import icons { Icon }
import widgets/dialog
import ../../share/money { Money, Price }
import ../../share/sale_heading { SaleHeading }
import ../../src/browsing { ShownItem, Sold }
import ../../src/finds { Find, SaleFinds }
import ../../src/releasing
import ../../src/standing_by { MissedPromise }
import ./committing
import ./item_picture { ItemPicture }
import ./layout { Narrow }
import ./promise_forms { WithdrawButton }
import ./staff_tools { HiddenBadge }
import ./words

view FindsScreen() at "/finds" in Narrow {
  live groups = await Server.finds.mine()

  <title>"Your finds"</title>
  <h1>"Your finds"</h1>
  if @groups.is_empty() {
    <div class="empty">
      <p>"What you buy, or promise to buy, will be listed here."</p>
      <a class="button" href="/">"See the sales"</a>
    </div>
  }
  for group in @groups key group.sale.id { <FindsAtSale group={group}/> }
}

view FindsAtSale(group: SaleFinds) {
  sale = group.sale

  <article class="card stack">
    <hgroup>
      <h2><a href="/sales/{sale.id}">{sale.title}</a></h2>
      <p>"{sale.seller} · {words.truck(sale)}"</p>
    </hgroup>
    <ul class="list">
      for find in group.finds.sorted_by(it => stage_of(it).place()) key find.item.offer.id {
        <FindRow find={find} sale={sale}/>
      }
    </ul>
    <Totals group={group}/>
    if group.directions is some(directions) {
      <p class="directions as-typed"><Icon name={icons.map_pin}/>{directions}</p>
    }
  </article>
}

// Where a shopper stands with one find. Its place, badge, caption and button all go by this.
type Stage =
  | to_collect(Sold)
  | picked_up
  | promised(figure: Price)
  | released
  | may_stand_by(MissedPromise)
  | missed

fn stage_of(find: Find) -> Stage {
  match (find.item.outcome, find.item.my_figure, find.missed) {
    (:yours(_), _, _) if find.is_picked_up => :picked_up
    (:yours(sold), _, _) => :to_collect(sold)
    (:for_sale, some(figure), _) => :promised(figure)
    (_, _, some(missed)) => :may_stand_by(missed)
    else => if find.item.is_released { :released } else { :missed }
  }
}

fn Stage.place(self) -> Int {
  match self {
    :to_collect(_) | :picked_up => 0
    :promised(_) => 1
    :released | :may_stand_by(_) | :missed => 2
  }
}

view FindRow(find: Find, sale: SaleHeading) {
  (offer, stage) = (find.item.offer, stage_of(find))

  <li>
    <div class="thumbnail"><ItemPicture item={find.item}/></div>
    <div class="about">
      <p>
        if find.item.outcome is :taken_down {
          {offer.details.title}
        } else {
          <a href="/items/{offer.id}">{offer.details.title}</a>
        }
        match stage {
          :to_collect(_) => <span class="badge success">"Yours"</span>
          :picked_up => <span class="badge success">"Picked up"</span>
          :promised(figure) => <span class="badge primary">
            "Promised at {words.money(figure, sale.currency)}"
          </span>
          :released => <span class="badge">"Released"</span>
          :may_stand_by(missed) if find.is_standing_by => <span class="badge primary">
            "Standing by at {words.money(missed.figure, sale.currency)}"
          </span>
          :may_stand_by(_) | :missed => <span class="badge">"Missed"</span>
        }
        if find.item.is_hidden { <HiddenBadge/> }
      </p>
      <small class="muted">{caption(stage, find.item, sale)}</small>
      if stage is :to_collect(sold) {
        <div class="note">"Collect by {words.collect_by(sold.day, sale)}"</div>
        if find.is_asking_out {
          <div class="note">
            "You've asked to be released. The deal stands until {sale.seller} agrees."
          </div>
        }
      }
    </div>
    match stage {
      :to_collect(_) => <AskOutButton find={find} sale={sale}/>
      :promised(figure) => <WithdrawButton offer={offer} figure={figure}/>
      :may_stand_by(missed) => <StandByButton find={find} missed={missed} sale={sale}/>
      :picked_up | :released | :missed => {}
    }
  </li>
}

fn caption(stage: Stage, item: ShownItem, sale: SaleHeading) -> Text {
  match stage {
    :promised(figure) => words.prospect(item.offer, sale, figure)
    :released => "{sale.seller} released you from this, so there's nothing to pay."
    else => words.outlook(item, sale)
  }
}

view StandByButton(find: Find, missed: MissedPromise, sale: SaleHeading) {
  live decision = calls.deciding_on(missed)
  live title = find.item.offer.details.title
  live figure = words.money(missed.figure, sale.currency)

  if find.is_standing_by {
    <button
      aria-label="Stop standing by for {@title}"
      on.click={await Server.standing_by.choose(@decision.seen, sale.moving_day, false)}
    >
      "Stop standing by"
    </button>
  } else {
    <button
      aria-label="Stand by at {@figure} for {@title}"
      on.click={
        question = "Stand by for {@title} at {@figure}?"
        detail = "If this deal falls through, your promise waits again. If the price is {@figure} or less by then, you may get it at once, and have to collect it {words.time_to_collect(sale)}."
        if await committing.confirm(sale, question, detail, "Stand by") is some(moving_day) {
          await Server.standing_by.choose(@decision.seen, moving_day, true)
        }
      }
    >
      "Stand by at {@figure}"
    </button>
  }
}

view AskOutButton(find: Find, sale: SaleHeading) {
  (id, title) = (find.item.offer.id, find.item.offer.details.title)

  if find.is_asking_out {
    <button
      aria-label="Take back my request on {title}"
      on.click={await Server.releasing.set_asking_out(id, false)}
    >
      "Take back my request"
    </button>
  } else {
    <button
      aria-label="Ask to be released from {title}"
      on.click={
        detail = "The deal stands unless {sale.seller} releases you. If that happens, you can never buy this again."
        if await dialog.confirm("Ask to be released from {title}?", detail: detail, accept: "Ask") {
          await Server.releasing.set_asking_out(id, true)
        }
      }
    >
      "Ask to be released"
    </button>
  }
}

view Totals(group: SaleFinds) {
  owed = group.finds.filter_map(amount_owed)
  promised = group.finds.filter_map(find => amount_promised(find, group.sale))

  <dl class="totals">
    if not owed.is_empty() {
      <dt>"To pay at pickup"</dt>
      <dd>{words.money(owed.sum(it => it), group.sale.currency)}</dd>
    }
    if not promised.is_empty() {
      <dt>"Your promises, if they all win"</dt>
      <dd>{words.money(promised.sum(it => it), group.sale.currency)}</dd>
    }
  </dl>
}

fn amount_owed(find: Find) -> Money? {
  if stage_of(find) is :to_collect(sold) { sold.price } else { none }
}

fn amount_promised(find: Find, sale: SaleHeading) -> Money? {
  :promised(figure) = stage_of(find) else return none
  schedule = find.item.offer.schedule
  schedule.price_on(try schedule.day_reaching(figure, sale.moving_day))
}
