// The forms for a seller's items.
import editing { Draft }
import router
import ../../share/categories { Category }
import ../../share/money { Price }
import ../../share/sale_heading { SaleHeading }
import ../../share/schedule { Schedule }
import ../../src/listing { Listing }
import ../../src/sales
import ./layout { Field, LongField, Narrow }
import ./photo_tools { PhotoChooser }
import ./price_steps { PriceSteps }
import ./words

view NewItem(sale_id: Text) at "/selling/{sale_id}/add" in Narrow {
  live sale = await Server.sales.heading_of(sale_id)
  var draft = Draft<Listing>.blank()
  var photo: File? = none

  <title>"List an item"</title>
  <hgroup><h1>"List an item"</h1><p>"{@sale.title} · {words.truck(@sale)}"</p></hgroup>
  <form
    class="card"
    edits={edit @draft}
    key={sale_id}
    on.submit={
      id = await Server.listing.add(sale_id, form)
      if @photo is some(file) { photo_tools.send_photo(id, file) }
      router.push("/selling/{sale_id}")
    }
  >
    <PhotoChooser photo={edit @photo}/>
    <ListingFields listing={edit @draft} sale={@sale}/>
    <footer>
      <button class="primary">"List it"</button>
      <button type="button" on.click={router.push("/selling/{sale_id}")}>"Cancel"</button>
    </footer>
  </form>
}

view EditItem(id: Text) at "/items/{id}/edit" in Narrow {
  live page = await Server.listing.to_edit(id)
  var draft = Draft.of(@page.listing)

  <title>"Edit an item"</title>
  <hgroup><h1>"Edit an item"</h1><p>"{@page.sale.title} · {words.truck(@page.sale)}"</p></hgroup>
  <form
    class="card"
    edits={edit @draft}
    key={id}
    on.submit={
      await Server.listing.change(id, form)
      router.push("/items/{id}")
    }
  >
    <ListingFields listing={edit @draft} sale={@page.sale}/>
    <footer>
      <button class="primary">"Save"</button>
      <button type="button" on.click={router.push("/items/{id}")}>"Cancel"</button>
    </footer>
  </form>
}

view ListingFields(edit listing: Draft<Listing>, sale: SaleHeading) {
  <div class="field-row">
    <Field label="What is it?" value={edit @listing.details.title} required autofocus/>
    <label>
      "Category"
      <select value={edit @listing.details.category}>
        for category in Category.all { <option value={category.name}>{category.label}</option> }
      </select>
    </label>
  </div>
  <LongField
    label="Description"
    hint="Optional. Give its size and its flaws, and say if it takes two to carry."
    value={edit @listing.details.description}
  />
  <div class="field-row">
    <Field label="Price today" inputmode="decimal" value={edit @listing.start} required/>
    <Field label="Daily drop" inputmode="decimal" value={edit @listing.drop} required/>
    <Field label="Lowest price" inputmode="decimal" value={edit @listing.lowest} required/>
  </div>
  if typed_schedule(@listing, sale) is some(schedule) {
    <PriceSteps schedule={schedule} sale={sale}/>
    <DropAdvice schedule={schedule} sale={sale} on.accept={@listing.drop.set(value)}/>
  }
}

fn typed_schedule(listing: Draft<Listing>, sale: SaleHeading) -> Schedule? {
  (start, drop, lowest) =
    (try listing.start.value(), try listing.drop.value(), try listing.lowest.value())
  if lowest <= start { Schedule { first_day: sale.today, start, drop, lowest } } else { none }
}

// Offers a steeper drop if the truck would come before the lowest price does.
view DropAdvice(schedule: Schedule, sale: SaleHeading, on.accept: Price) {
  last_price = schedule.price_on(sale.moving_day)

  if last_price > schedule.lowest and schedule.drop_to_finish_by(sale.moving_day) is some(drop) {
    <p class="muted">
      "It only gets down to {words.money(last_price, sale.currency)} before the truck comes. "
      <button type="button" class="link" on.click={on.accept(drop)}>
        "Drop it by {words.money(drop, sale.currency)} a day"
      </button>
    </p>
  }
}
