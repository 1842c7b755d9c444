// Each buyer, with their things for the seller to tick off at the door.
import avatar { Avatar }
import locale
import ../../share/money { Currency }
import ../../src/browsing { SaleHeading }
import ../../src/pickups { Buyer, Parcel }
import ./words

pub view PickupList(buyers: List<Buyer>, sale: SaleHeading) {
  if buyers.is_empty() {
    <p class="empty">"When something sells, you'll see here who is coming for it."</p>
  } else {
    <p class="muted">"Tick each thing when it has been paid for and picked up."</p>
    <div class="buyers">
      for buyer in in_order(buyers) { <BuyerCard buyer={buyer} currency={sale.currency}/> }
    </div>
  }
}

// Those with something overdue are first, and otherwise they go by name.
fn in_order(take buyers: List<Buyer>) -> List<Buyer> {
  locale.sort_by(edit buyers, buyer => buyer.name)
  buyers.sort_by(buyer => not buyer.parcels.any(it => it.is_overdue))
  buyers
}

view BuyerCard(buyer: Buyer, currency: Currency) {
  live waiting = buyer.parcels.filter(parcel => not parcel.is_picked_up)

  <article class="card stack">
    <header class="row">
      <Avatar name={buyer.name}/>
      <div><h3>{buyer.name}</h3><a href="mailto:{buyer.email}">{buyer.email}</a></div>
      if @waiting.is_empty() {
        <span class="badge success end">"All picked up"</span>
      } else {
        <span class="badge warning end">
          "Owes {words.money(@waiting.sum(it => it.price), currency)}"
        </span>
      }
    </header>
    <ul class="list">
      for parcel in buyer.parcels {
        <ParcelRow parcel={parcel} buyer={buyer} currency={currency}/>
      }
    </ul>
  </article>
}

view ParcelRow(parcel: Parcel, buyer: Buyer, currency: Currency) {
  // The tick shows at once, and goes back if it can't be saved.
  live saving = Server.pickups.set_picked_up.pending_for(parcel.id)

  <li>
    <label>
      <input
        type="checkbox"
        checked={@saving?.is_picked_up else parcel.is_picked_up}
        on.change={Server.pickups.set_picked_up(parcel.id, buyer.id, checked)}
      />
      {parcel.title}
    </label>
    <span class="number end">{words.money(parcel.price, currency)}</span>
    if not parcel.is_picked_up {
      <small class="terms">
        if parcel.is_overdue { <strong class="danger">"Overdue"</strong> " · " }
        "Collect by {words.deadline(parcel.collect_by)}"
      </small>
    }
  </li>
}
