// Each buyer, with their things for the seller to tick off at the door, or to release.
import avatar { Avatar }
import calls
import locale
import widgets/dialog
import ../../share/sale_heading { SaleHeading }
import ../../src/pickups { Buyer, Parcel }
import ../../src/releasing { BuyersDeals }
import ./words

pub view PickupList(buyers: List<Buyer>, sale: SaleHeading) {
  if buyers.is_empty() {
    <p class="empty">"When something sells, you'll see here who is coming for it."</p>
  } else {
    <p class="muted">"Tick each thing when it has been paid for and picked up."</p>
    <div class="buyers">
      for buyer in in_order(buyers) { <BuyerCard buyer={buyer} sale={sale}/> }
    </div>
  }
}

// Those with something overdue are first, and otherwise they go by name.
fn in_order(take buyers: List<Buyer>) -> List<Buyer> {
  locale.sort_by(edit buyers, buyer => buyer.name)
  buyers.sort_by(buyer => not buyer.parcels.any(it => it.is_overdue))
  buyers
}

view BuyerCard(buyer: Buyer, sale: SaleHeading) {
  live waiting = buyer.parcels.filter(parcel => not parcel.is_picked_up)
  live releasable = buyer.parcels.filter(parcel => parcel.may_release)

  <article class="card stack">
    <header class="row">
      <Avatar name={buyer.name}/>
      <div><h3>{buyer.name}</h3><a href="mailto:{buyer.email}">{buyer.email}</a></div>
      if @waiting.is_empty() {
        <span class="badge success end">"All picked up"</span>
      } else {
        <span class="badge warning end">
          "Owes {words.money(@waiting.sum(it => it.price), sale.currency)}"
        </span>
      }
    </header>
    if buyer.is_disabled { <p class="muted">"Staff have disabled this account."</p> }
    if @releasable.size > 1 {
      <div>
        <ReleaseButton parcels={@releasable} buyer={buyer} sale={sale}>
          "Release all {@releasable.size} that qualify"
        </ReleaseButton>
      </div>
    }
    <ul class="list">
      for parcel in buyer.parcels { <ParcelRow parcel={parcel} buyer={buyer} sale={sale}/> }
    </ul>
  </article>
}

view ParcelRow(parcel: Parcel, buyer: Buyer, sale: SaleHeading) {
  // The tick shows at once, and goes back if it can't be saved.
  live saving = Server.pickups.set_picked_up.pending_for(parcel.id)

  <li>
    <label>
      <input
        type="checkbox"
        checked={@saving?.is_picked_up else parcel.is_picked_up}
        on.change={Server.pickups.set_picked_up(parcel.id, buyer.id, checked)}
      />
      {parcel.title}
    </label>
    <span class="number end">{words.money(parcel.price, sale.currency)}</span>
    if not parcel.is_picked_up {
      <div class="deal">
        <small class="terms">
          if parcel.is_overdue { <strong class="danger">"Overdue"</strong> " · " }
          if parcel.is_asking_out {
            <strong class="warning">"Asks to be released"</strong> " · "
          }
          "Collect by {words.deadline(parcel.collect_by)}"
        </small>
        if parcel.may_release {
          <ReleaseButton parcels={[parcel]} buyer={buyer} sale={sale}>"Release"</ReleaseButton>
        }
      </div>
    }
  </li>
}

view ReleaseButton(parcels: List<Parcel>, buyer: Buyer, sale: SaleHeading, children: view()) {
  live decision = calls.deciding_on(BuyersDeals {
    sale_id: sale.id,
    buyer_id: buyer.id,
    item_ids: parcels.map(it => it.id),
  })

  live things = if parcels is [only] { only.title } else { "{parcels.size} things" }

  <button
    class="small"
    aria-label={
      if parcels.size == 1 {
        "Release {buyer.name} from {@things}"
      } else {
        "Release all {parcels.size} that qualify from {buyer.name}"
      }
    }
    on.click={
      total = words.money(parcels.sum(it => it.price), sale.currency)
      fate = if sale.is_over() {
        "The sale is over, so what you release is left unsold."
      } else {
        "What you release goes back on sale at today's price, unless staff have hidden it. Someone who is standing by may get it at once."
      }

      detail =
        "They'll no longer owe you {total}, and are told by mail. {fate} This can't be undone."
      if await dialog.confirm(
        "Release {buyer.name} from {@things}?",
        detail: detail,
        accept: "Release for good",
        is_destructive: true,
      ) {
        await Server.releasing.release(@decision.seen)
      }
    }
  >
    children()
  </button>
}
