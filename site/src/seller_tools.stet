// What an item's page offers its seller while it's for sale. Staff get the button that takes it
// down.
import calls
import icons { Icon }
import router
import widgets/dialog
import ../../share/offers { Offer }
import ../../src/browsing { ItemPage }
import ../../src/listing
import ./words

pub view SellerTools(page: ItemPage) {
  if page.viewer is :seller and not page.may_edit {
    <p class="alert">
      if page.forecast is some(forecast) {
        "It's promised, and should go for {words.price_and_day(forecast.price, forecast.day, page.sale)}. "
      } else {
        "The truck now comes before any promise on it is reached. "
      }
      "Its wording and prices are fixed while anyone is waiting. "
      "Its photo can be removed, but not added or replaced."
    </p>
  }
  <div class="row">
    if page.may_edit {
      <a class="button" href="/items/{page.item.offer.id}/edit">
        <Icon name={icons.pencil}/>"Edit or reprice"
      </a>
    }
    <TakeDownButton page={page}/>
  </div>
}

view TakeDownButton(page: ItemPage) {
  // A new photo is no reason to stop, since it goes with the item.
  live decision = calls.deciding_on(Offer { ..page.item.offer, photo_version: none })

  <button
    class="ghost"
    on.click={
      question = "Take {page.item.offer.details.title} off the sale?"
      detail = "Any promises on it are canceled. This can't be undone."
      if await dialog.confirm(
        question,
        detail: detail,
        accept: "Take it down",
        is_destructive: true,
      ) {
        await Server.listing.take_down(@decision.seen)
        router.replace("/sales/{page.sale.id}")
      }
    }
  >
    <Icon name={icons.trash_2}/>"Take down"
  </button>
}
