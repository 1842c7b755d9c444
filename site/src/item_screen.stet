// One item, and what the person who is looking can do about it.
import calls
import icons { Icon }
import ../../share/offers { Offer }
import ../../share/sale_heading { SaleHeading }
import ../../src/browsing { ItemPage }
import ../../src/buying
import ./committing
import ./item_picture { LargePicture }
import ./layout { Wide }
import ./photo_tools { PhotoTools }
import ./price_steps { PriceSteps }
import ./promise_forms { PromiseForm, WaitingPromise }
import ./seller_tools { SellerTools }
import ./sign_in { SignInButton }
import ./staff_tools { HideButton }
import ./words

view ItemScreen(id: Text) at "/items/{id}" in Wide {
  live page = await Server.browsing.item_page(id)
  live details = @page.item.offer.details

  <title>{@details.title}</title>
  <p>
    <a class="back" href="/sales/{@page.sale.id}">
      <Icon name={icons.arrow_left}/>{@page.sale.title}
    </a>
  </p>
  <div class="item">
    <hgroup>
      <h1>{@details.title}</h1>
      <p>"{@page.sale.seller} · {@page.sale.neighborhood} · {words.truck(@page.sale)}"</p>
    </hgroup>
    <div class="stack about">
      <LargePicture item={@page.item}/>
      if @page.viewer is :seller {
        <PhotoTools item={@page.item} may_edit={@page.may_edit}/>
      }
      if not @details.description.is_blank() { <p class="as-typed">{@details.description}</p> }
    </div>
    <div class="stack">
      if @page.item.outcome is :for_sale {
        <ForSale page={@page}/>
      } else {
        <Ending page={@page}/>
      }
      if @page.item.is_released {
        <p class="alert">
          "You were released from this, so you can't buy it or make a promise on it."
        </p>
      }
      if @page.item.is_hidden {
        <p class="alert warning">
          "Staff have hidden this, so it has no photo, and only its seller and any buyer can see it."
        </p>
      }
      <HideButton page={@page}/>
    </div>
  </div>
}

view ForSale(page: ItemPage) {
  (offer, sale) = (page.item.offer, page.sale)

  <div class="row today">
    <p><span class="price-tag">{words.money(offer.price, sale.currency)}</span> " today"</p>
    match page.viewer {
      :visitor => <SignInButton class="primary">"Sign in to shop"</SignInButton>
      :shopper if page.item.is_released => <span class="badge">"Released"</span>
      :shopper => <BuyButton offer={offer} sale={sale}/>
      :seller => <a class="button" href="/selling/{sale.id}">"Manage your sale"</a>
    }
  </div>
  <p class="muted">
    "Whoever buys it today has to collect it by {words.collect_by(sale.today, sale)}."
  </p>
  <div class="card stack">
    if page.item.my_figure is some(figure) {
      <WaitingPromise offer={offer} sale={sale} figure={figure}/>
    } else if page.viewer is :shopper and not page.item.is_released {
      <PromiseForm offer={offer} sale={sale}/>
    } else if offer.price == offer.schedule.price_on(sale.moving_day) {
      <h2>"This is as low as it goes"</h2>
    } else {
      <h2>"The price each day"</h2>
      <PriceSteps schedule={offer.schedule} sale={sale}/>
    }
    <small class="muted">
      "{words.drop_time(sale)}. Shoppers can't see each other's promises. "
      "The first one reached wins, and a tie goes to whoever promised first."
    </small>
  </div>
  if page.may_take_down { <SellerTools page={page}/> }
}

view BuyButton(offer: Offer, sale: SaleHeading) {
  live decision = calls.deciding_on(offer)
  live price = words.money(offer.price, sale.currency)

  <button
    class="primary"
    on.click={
      question = "Buy {offer.details.title} for {@price}?"
      detail = "You can't undo this, and have to collect it by {words.collect_by(sale.today, sale)}. {sale.seller} gets your name and email, and you pay at pickup."
      if await committing.confirm(sale, question, detail, "Buy it") is some(moving_day) {
        await Server.buying.buy(@decision.seen, moving_day)
      }
    }
  >
    "Buy it now for {@price}"
  </button>
}

view Ending(page: ItemPage) {
  <div class="card stack ending" class.won={page.item.outcome is :yours(_)}>
    match page.item.outcome {
      :yours(sold) => <h2>"It's yours for {words.money(sold.price, page.sale.currency)}"</h2>
      :sold(_) => <h2>"Sold"</h2>
      else => <h2>"No longer for sale"</h2>
    }
    if page.item.outcome is :yours(sold) and page.directions is some(directions) {
      <p>"Collect it by {words.collect_by(sold.day, page.sale)}."</p>
      <p>"Pay {page.sale.seller} when you pick it up. {words.truck(page.sale)}."</p>
      <p class="directions as-typed"><Icon name={icons.map_pin}/>{directions}</p>
    } else {
      <p>"{words.outlook(page.item, page.sale)}."</p>
    }
  </div>
}
