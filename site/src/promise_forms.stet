// Making a promise, and withdrawing one.
import calls
import icons { Icon }
import time { Date }
import widgets/dialog
import ../../share/money { Price }
import ../../share/offers { Offer }
import ../../share/sale_heading { SaleHeading }
import ../../src/promises { OwnPromise }
import ./committing
import ./layout { Field }
import ./price_steps { PriceSteps }
import ./words

pub view PromiseForm(offer: Offer, sale: SaleHeading) {
  var figure: Price? = none
  live decision = calls.deciding_on(offer)
  live due_day = if @figure is some(typed) {
    offer.schedule.day_reaching(typed, sale.moving_day)
  } else {
    none
  }

  fn send(amount: Price, moving_day: Date) {
    await Server.promises.make(@decision.seen, moving_day, amount)
  }

  // A figure that's out of range needs no question, since the server refuses it and says why. The
  // form has to await that itself, or the reason wouldn't be shown at the field.
  fn submit() {
    amount = @figure else return
    match @due_day {
      some(day) if day > sale.today => ask(amount, day)
      else => await send(amount, sale.moving_day)
    }
  }

  action ask(amount: Price, day: Date) {
    skip if running

    question = "Promise to pay {words.price_and_day(offer.schedule.price_on(day), day, sale)}?"
    detail = "You can withdraw until that day begins. If you get it, you have to collect it by {words.collect_by(day, sale)}, and {sale.seller} is told your name and email."
    if await committing.confirm(sale, question, detail, "Promise") is some(moving_day) {
      await send(amount, moving_day)
    }
  }

  // The form stays while it's asking, or an earlier truck would take its question away unanswered.
  if offer.price == offer.schedule.price_on(sale.moving_day) and not ask.running {
    <h2>"This is as low as it goes"</h2>
    return
  }

  <hgroup><h2>"Or wait for your price"</h2><p>"Pick a day, or type a figure."</p></hgroup>
  <PriceSteps
    schedule={offer.schedule}
    sale={sale}
    marked={@due_day}
    can_pick={true}
    on.pick={@figure = value}
  />
  <form on.submit={await submit()}>
    <div class="figure-row">
      <Field
        label="I'll buy it when it falls to"
        name="figure"
        inputmode="decimal"
        value={edit @figure}
        required
      />
      <button><Icon name={icons.hourglass}/>"Make a promise"</button>
    </div>
    <p role="status">
      if @due_day is some(day) and day > sale.today {
        price = words.money(offer.schedule.price_on(day), sale.currency)
        <span>"That's reached {words.on_day(day, sale.today)}, when you'd pay {price}."</span>
        " You'd have to collect it by {words.collect_by(day, sale)}."
      }
    </p>
  </form>
}

pub view WaitingPromise(offer: Offer, sale: SaleHeading, figure: Price) {
  <hgroup>
    <h2>"You've promised to buy it at {words.money(figure, sale.currency)}"</h2>
    <p>{words.prospect(offer, sale, figure)}</p>
  </hgroup>
  <PriceSteps
    schedule={offer.schedule}
    sale={sale}
    marked={offer.schedule.day_reaching(figure, sale.moving_day)}
  />
  <div><WithdrawButton offer={offer} figure={figure}/></div>
}

pub view WithdrawButton(offer: Offer, figure: Price) {
  live decision = calls.deciding_on(OwnPromise { item_id: offer.id, figure })

  <button
    aria-label="Withdraw my promise on {offer.details.title}"
    on.click={
      detail = "If you promise again, anyone who has promised by then beats you in a tie."
      if await dialog.confirm("Withdraw your promise?", detail: detail, accept: "Withdraw it") {
        await Server.promises.withdraw(@decision.seen)
      }
    }
  >
    "Withdraw"
  </button>
}
