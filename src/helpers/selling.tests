// What a seller does in a scene, and what staff do to an item. A helper that returns an ExportCall
// only prepares it, so that a test can send it late, or as someone else.
import calls { Edit, ExportCall, Seen }
import codec
import test_tabs { BrowserTab, css }
import server/scenarios { TestClient, anonymous }
import ../../share/categories { Category }
import ../../share/collecting { CollectDays }
import ../../share/money { Currency, Money, Price }
import ../../share/wording { ItemDetails }
import ../hiding
import ../listing { Listing }
import ../overview
import ../photos
import ../pickups
import ../releasing { BuyersDeals, ItemIds }
import ../sales { SaleDetails }
import ./accounts { id_of, signed_in }
import ./calendar { march }
import ./shopping { look_at }

// ## Sales

pub fn sale_details(title: Str, day: Int) -> SaleDetails {
  SaleDetails {
    title,
    neighborhood: "Elmwood",
    description: "",
    moving_day: march(day),
    directions: "12 Elm Street",
  }
}

// Starts a sale, and returns its id. The truck comes on Friday, unless `day` says otherwise.
pub fn start_sale(
  seller: TestClient,
  title: Str = "Ann's sale",
  day: Int = 5,
  zone_name: Str = "UTC",
  collect_days: CollectDays? = none,
  currency: Currency = :usd,
) -> Text {
  seller.send(Server.sales.start(sale_details(title, day), zone_name, currency, collect_days))
}

// Opens the form that starts a sale, and fills in what it requires. The truck comes on Friday.
pub fn filled_sale_form(seller: TestClient) -> BrowserTab {
  tab = seller.open_tab("/new-sale")
  for field in ["Name of the sale", "Neighborhood or town", "Pickup address and times"] {
    tab.type(field, "Elmwood")
  }

  tab.type("Moving day", "2027-03-05")
  tab
}

// Types a zone in the form and takes its first match. Returns the sale's id, and all the matches.
pub fn start_sale_by_form(seller: TestClient, typed_zone: Str) -> (Text, List<Text>) {
  tab = filled_sale_form(seller)
  tab.type("Time zone", typed_zone)
  matches = tab.texts(css("[role=option]"))
  tab.click(css("[role=option]", text: matches[0]))
  tab.click("Start the sale")
  id = Text(tab.address().cut_last('/').1 else panic("it has gone to the new sale"))
  tab.close()
  (id, matches)
}

pub fn change_sale(seller: TestClient, sale: Str, changed: fn(SaleDetails) -> SaleDetails) {
  was = seller.send(Server.sales.details_of(sale))
  _ = seller.send(Server.sales.change(sale, Edit.of(was, changed(was))))
}

pub fn move_truck(seller: TestClient, sale: Str, day: Int) {
  change_sale(seller, sale, it => SaleDetails { ..it, moving_day: march(day) })
}

// ## Items

// Returns the new item's id. `prices` are its start, its drop and its lowest.
pub fn list_item(
  seller: TestClient,
  sale: Str,
  title: Str,
  prices: (Price, Price, Price) = (100, 15, 50),
  category: Category = :furniture,
) -> Text {
  (start, drop, lowest) = prices
  details = ItemDetails { title, description: "", category }
  seller.send(Server.listing.add(sale, Listing { details, start, drop, lowest }))
}

// The call that the seller's form would make, if it was opened just now and `change` was typed.
pub fn edit_of(seller: TestClient, id: Str, change: fn(edit Listing)) -> ExportCall<Listing> {
  was = seller.send(Server.listing.to_edit(id)).listing
  var listing = copy was
  change(edit listing)
  Server.listing.change(id, Edit.of(was, listing))
}

pub fn renaming_of(seller: TestClient, id: Str, title: Str) -> ExportCall<Listing> {
  edit_of(seller, id, listing => { listing.details.title = title })
}

pub fn take_down_of(id: Str) -> ExportCall<()> {
  Server.listing.take_down(Seen.of(look_at(anonymous(), id).offer))
}

// The call that a page which was opened just now would make.
pub fn hiding_of(id: Str) -> ExportCall<()> {
  Server.hiding.hide(Seen.of(look_at(anonymous(), id).offer.appearance()))
}

pub const new_look = "Its wording or photo has changed since you saw it. Take another look."

// ## Photos

// A GIF of one pixel.
pub fn tiny_picture() -> List<u8> {
  codec.from_base64("R0lGODlhAQABAIAAAAAAAP///yH5BAEAAAAALAAAAAABAAEAAAIBRAA7")
    else panic("that's base64")
}

pub fn upload_of(id: Str, bytes: [u8]) -> ExportCall<()> {
  Server.photos.set(id, calls.Upload {
    client_file_name: "a.gif",
    client_content_type: "image/gif",
    bytes,
  })
}

pub fn photo_for(id: Str) -> ExportCall<()> { upload_of(id, tiny_picture()) }

pub fn add_photo(seller: TestClient, id: Str) { seller.send(photo_for(id)) }

pub fn photo_address(id: Str) -> Text {
  "/photos/{id}/{look_at(anonymous(), id).offer.photo_version else panic("it has no photo")}"
}

// ## Deals

// The call that a pickup list which shows the item as that buyer's would make.
pub fn tick_of(id: Str, buyer: Str, is_picked_up: Bool = true) -> ExportCall<()> {
  Server.pickups.set_picked_up(id, id_of(signed_in("admin"), buyer), is_picked_up)
}

// The call that a pickup list which shows the items as that buyer's would make.
pub fn release_of(sale: Str, buyer: Str, item_ids: ItemIds) -> ExportCall<()> {
  buyer_id = id_of(signed_in("admin"), buyer)
  Server.releasing.release(Seen.of(BuyersDeals { sale_id: sale, buyer_id, item_ids }))
}

pub fn total_sold(seller: TestClient, sale: Str) -> Money {
  lines = seller.send(Server.overview.of_sale(sale)).lines
  lines.filter(line => line.prospect is :sold).sum(line => line.price)
}
