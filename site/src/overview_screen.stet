// A sale as its seller sees it.
import browser
import icons { Icon }
import uploads
import widgets/tabs
import widgets/toasts
import ../../src/overview { Overview, Prospect }
import ../../src/pickups
import ./item_table { ItemTable }
import ./layout { Wide }
import ./pickup_list { PickupList }
import ./words

table Tab | label: Str {
  items   | "Items"
  pickups | "Pickups"
}

view OverviewScreen(id: Text, edit show: Tab = :items) at "/selling/{id}" in Wide {
  live page = await Server.overview.of_sale(id)
  live buyers = await Server.pickups.of_sale(id)

  <title>{@page.sale.title}</title>
  <header>
    <hgroup>
      <h1>{@page.sale.title}</h1>
      <p>"{words.truck(@page.sale)} · " <a href="/sales/{id}">"See what shoppers see"</a></p>
    </hgroup>
    <div class="row">
      <button class="ghost" on.click={await copy_link(id)}>
        <Icon name={icons.link}/>"Copy link"
      </button>
      <a class="button ghost" href="/selling/{id}/edit"><Icon name={icons.pencil}/>"Edit sale"</a>
      if not @page.sale.is_over() {
        <a class="button primary" href="/selling/{id}/add">
          <Icon name={icons.plus}/>"List an item"
        </a>
      }
    </div>
  </header>
  <uploads.UploadList/>
  if @page.lines.is_empty() {
    <p class="empty">
      "List the things that aren't going with you, and then send people the link."
    </p>
  } else {
    <div class="lists" class.at-the-door={@show is :pickups}>
      <Summary page={@page}/>
      <tabs.Tabs
        id="lists"
        aria-label="Lists"
        items={Tab.all}
        selected={@show}
        on.select={@show = value}
      >
        view label(choice) { {choice.label} }
      </tabs.Tabs>
      <tabs.Panel id="lists">
        match @show {
          :items => <ItemTable page={@page}/>
          :pickups => <PickupList buyers={@buyers} sale={@page.sale}/>
        }
      </tabs.Panel>
    </div>
  }
}

fn copy_link(sale_id: Str) {
  link: Text = "{window.location.origin}/sales/{sale_id}"
  if await Clipboard.write(link) {
    toasts.show("The link to your sale has been copied.", kind: :success)
  } else {
    toasts.show("Your sale is at {link}", duration: 0s)
  }
}

view Summary(page: Overview) {
  live spoken_for = page.lines.count(line => line.prospect != :may_remain)

  <div class="card stack summary">
    <h2>
      "{@spoken_for} of {page.lines.size.with_noun("thing", "things")} "
      if @spoken_for == 1 or page.lines.size == 1 { "is spoken for" } else { "are spoken for" }
    </h2>
    <div class="boxes" aria-hidden="true">
      for line in page.lines.sorted_by(it => -Int(it.prospect)) key line.id {
        <span class="box {line.prospect.name}" title={line.title}></span>
      }
    </div>
    <dl class="stats">
      <Total page={page} prospect={:sold} caption="in all"/>
      <Total page={page} prospect={:promised} caption="if promises hold"/>
      <Total page={page} prospect={:may_remain} caption="at moving day's prices"/>
    </dl>
  </div>
}

view Total(page: Overview, prospect: Prospect, caption: Str) {
  live lines = page.lines.filter(line => line.prospect == prospect)

  <div>
    <dt><span class="box {prospect.name}"></span>{item_table.label(prospect, page.sale)}</dt>
    <dd>"{@lines.size}"</dd>
    <dd>"{words.money(@lines.sum(line => line.price), page.sale.currency)} {caption}"</dd>
  </div>
}
