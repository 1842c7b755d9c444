// A seller's list of their sales, and the forms that start and change one.
import editing { Draft }
import icons { Icon }
import locale
import router
import text_search
import widgets/combobox { Option }
import ../../share/collecting { max_collect_days }
import ../../share/money { Currency }
import ../../share/zones
import ../../src/sales { SaleDetails }
import ./layout { Field, LongField, Narrow, Wide }
import ./sale_card { SaleCard }

view MySales() at "/selling" in Wide {
  live my_sales = await Server.sales.mine()

  <title>"Selling"</title>
  <header>
    <h1>"Your sales"</h1>
    <a class="button primary" href="/new-sale"><Icon name={icons.plus}/>"Start a sale"</a>
  </header>
  if @my_sales.is_empty() {
    <p class="empty">"Moving? Say when the truck comes, and list what isn't going with you."</p>
  }
  <ul class="sales">
    for preview in @my_sales key preview.sale.id {
      <SaleCard preview={preview} href="/selling/{preview.sale.id}"/>
    }
  </ul>
}

view NewSale() at "/new-sale" in Narrow {
  live zone_names = await Server.sales.zone_names()
  var draft = Draft<SaleDetails>.blank()

  <title>"Start a sale"</title>
  <h1>"Start a sale"</h1>
  <form
    class="card"
    edits={edit @draft}
    key={1}
    on.submit={
      id = await Server.sales.start(form)
      router.push("/selling/{id}")
    }
  >
    <SaleFields sale={edit @draft}/>
    <div class="field-row">
      <ZoneField names={@zone_names}/>
      <label>
        "Currency"
        <select name="currency">
          for currency in Currency.all { <option value={currency.name}>{currency.label}</option> }
        </select>
      </label>
    </div>
    <label>
      "Time to collect"
      <select name="collect_days" value="2">
        for days in 1..=max_collect_days {
          <option value="{days}">{days.with_noun("day", "days")}</option>
        }
        <option value="">"Until moving day"</option>
      </select>
    </label>
    <small class="muted">
      "Prices drop at midnight in that time zone. "
      "If a buyer hasn't come in time, you can release their deal. You can't change these three later."
    </small>
    <footer><button class="primary">"Start the sale"</button></footer>
  </form>
}

view EditSale(id: Text) at "/selling/{id}/edit" in Narrow {
  live details = await Server.sales.details_of(id)
  var draft = Draft.of(@details)

  <title>"Edit your sale"</title>
  <h1>"Edit your sale"</h1>
  <form
    class="card"
    edits={edit @draft}
    key={id}
    on.submit={
      await Server.sales.change(id, form)
      router.push("/selling/{id}")
    }
  >
    <SaleFields sale={edit @draft}/>
    if @draft.moving_day.value() is some(day) and day < @details.moving_day {
      <p class="alert warning">"Promises that aren't reached by the new day won't come due."</p>
    }
    <small class="muted">
      "A new moving day is mailed to whoever has a promise waiting, is standing by or has something to pick up. "
      "Those with something to pick up are told of a new address too."
    </small>
    <footer>
      <button class="primary">"Save"</button>
      <button type="button" on.click={router.push("/selling/{id}")}>"Cancel"</button>
    </footer>
  </form>
}

view SaleFields(edit sale: Draft<SaleDetails>) {
  <Field
    label="Name of the sale"
    value={edit @sale.title}
    placeholder="We're off to Lisbon"
    required
  />
  <div class="field-row">
    <Field label="Neighborhood or town" value={edit @sale.neighborhood} required/>
    <Field label="Moving day" type="date" value={edit @sale.moving_day} required/>
  </div>
  <LongField
    label="A word to shoppers"
    hint="Optional. Anyone can read this."
    value={edit @sale.description}
  />
  <LongField
    label="Pickup address and times"
    hint="Only people who have bought something see this. Say how to reach you and how to pay, too."
    value={edit @sale.directions}
    required
  />
}

view ZoneField(names: List<Text>) {
  var typed = ""
  live matches = names.map(zone_option).filter(zone => text_search.contains(zone.label, @typed))

  <div>
    <label>
      "Time zone"
      <combobox.SearchableSelect
        name="zone_name"
        options={@matches}
        initial={zone_option(locale.zone_name() else "UTC")}
        on.search={@typed = value}
      />
    </label>
  </div>
}

fn zone_option(name: Text) -> Option { Option { value: name, label: zones.label(name) } }
