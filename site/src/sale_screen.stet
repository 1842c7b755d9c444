// A sale as shoppers see it.
import icons { Icon }
import locale
import text_search
import ../../share/categories { Category }
import ../../share/sale_heading { SaleHeading }
import ../../src/browsing { ShownItem }
import ./item_picture { ItemPicture }
import ./layout { Wide }
import ./staff_tools { HiddenBadge }
import ./words

view SaleScreen(
  id: Text,
  edit search: Text = "",
  edit category: Category? = none,
) at "/sales/{id}" in Wide {
  live page = await Server.browsing.sale_page(id)
  live categories =
    Category.all.filter(it => @page.items.any(item => item.offer.details.category == it))
  live shown = @page.items
    .filter(item => is_match(item, @search, @category))
    .sorted_by(item => item.outcome is not :for_sale)

  <title>{@page.sale.title}</title>
  <SaleBanner sale={@page.sale}>
    if @page.viewer is :seller {
      <p><a class="button" href="/selling/{id}">"Manage your sale"</a></p>
    }
  </SaleBanner>
  if @page.items.is_empty() {
    <p class="empty">"Nothing has been listed yet."</p>
  } else {
    <div class="filters">
      <input type="search" aria-label="Search" placeholder="Search this sale" value={edit @search}/>
      <div role="group" aria-label="Category">
        <button aria-pressed={@category is none} on.click={@category = none}>"All"</button>
        for choice in @categories key choice {
          <button aria-pressed={@category == choice} on.click={@category = choice}>
            {choice.label}
          </button>
        }
      </div>
    </div>
    if @shown.is_empty() { <p class="empty">"Nothing here matches that."</p> }
    <ul class="items">
      for item in @shown key item.offer.id { <ItemCard item={item} sale={@page.sale}/> }
    </ul>
  }
}

fn is_match(item: ShownItem, search: Str, category: Category?) -> Bool {
  details = item.offer.details
  (category is none or category == details.category)
    and text_search.contains("{details.title} {details.description}", search)
}

view SaleBanner(sale: SaleHeading, children: view()) {
  <div class="banner">
    <div class="stack">
      <hgroup><h1>{sale.title}</h1><p>"{sale.seller} · {sale.neighborhood}"</p></hgroup>
      if not sale.description.is_blank() { <p class="as-typed">{sale.description}</p> }
      children()
    </div>
    <div class="truck">
      <Icon name={icons.truck}/>
      <p>
        <strong>{words.truck(sale)}</strong>
        <small>{locale.date(sale.moving_day, :full)}</small>
        if sale.today < sale.moving_day { <small>{words.drop_time(sale)}</small> }
      </p>
    </div>
  </div>
}

view ItemCard(item: ShownItem, sale: SaleHeading) {
  <li class="tile" class.gone={item.outcome is :sold(_) | :unsold}>
    <ItemPicture item={item}/>
    match item.outcome {
      :for_sale => <span class="price-tag corner">
        {words.money(item.offer.price, sale.currency)}
      </span>
      :yours(_) => <span class="stamp yours corner">"Yours"</span>
      :sold(_) => <span class="stamp corner">"Sold"</span>
      :unsold | :taken_down => <span class="stamp corner">"Gone"</span>
    }
    <h3><a href="/items/{item.offer.id}">{item.offer.details.title}</a></h3>
    <small class="muted">{words.outlook(item, sale)}</small>
    if item.outcome is :for_sale and item.my_figure is some(figure) {
      <p><span class="badge primary">"You promised {words.money(figure, sale.currency)}"</span></p>
    }
    if item.is_hidden { <p><HiddenBadge/></p> }
  </li>
}
