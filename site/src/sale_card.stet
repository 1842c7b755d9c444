// A sale at a glance, for a list of them.
import icons { Icon }
import ../../src/browsing { SalePreview }
import ./item_picture { ItemPicture }
import ./words

pub view SaleCard(preview: SalePreview, href: Href) {
  sale = preview.sale

  <li class="card tile">
    <div class="samples">
      for item in preview.samples key item.offer.id { <ItemPicture item={item}/> }
    </div>
    <h3><a href={href}>{sale.title}</a></h3>
    <p class="muted">"{sale.seller} · {sale.neighborhood}"</p>
    <p>
      if preview.cheapest is some(price) {
        "{preview.left.with_noun("thing", "things")} left, from {words.money(price, sale.currency)}"
      } else {
        "Nothing for sale just now"
      }
    </p>
    <p class="deadline"><Icon name={icons.truck}/>{words.truck(sale)}</p>
  </li>
}
