// What a shopper sees and does in a scene. A helper that returns an ExportCall only prepares it, as
// a page that was opened just now would, so that a test can send it late, or as someone else.
import calls { ExportCall, Seen }
import server/scenarios { TestClient, anonymous }
import ../../share/money { Price }
import ../browsing { ItemPage, ShownItem, ShownOutcome, Sold }
import ../buying
import ../promises { OwnPromise }
import ../releasing
import ../standing_by { MissedPromise }
import ./calendar { march }

pub fn look_at(shopper: TestClient, id: Str) -> ShownItem {
  shopper.send(Server.browsing.item_page(id)).item
}

pub fn yours(day: Int, price: Price) -> ShownOutcome { :yours(Sold { day: march(day), price }) }

fn public_page(id: Str) -> ItemPage { anonymous().send(Server.browsing.item_page(id)) }

pub fn purchase_of(id: Str) -> ExportCall<()> {
  page = public_page(id)
  Server.buying.buy(Seen.of(page.item.offer), page.sale.moving_day)
}

pub fn promise_on(id: Str, figure: Price) -> ExportCall<()> {
  page = public_page(id)
  Server.promises.make(Seen.of(page.item.offer), page.sale.moving_day, figure)
}

pub fn withdrawal_of(id: Str, figure: Price) -> ExportCall<()> {
  Server.promises.withdraw(Seen.of(OwnPromise { item_id: id, figure }))
}

pub fn standing_by_on(
  id: Str,
  figure: Price,
  is_standing_by: Bool = true,
  deal_number: Int = 0,
) -> ExportCall<()> {
  missed = MissedPromise { item_id: id, figure, deal_number }
  Server.standing_by.choose(Seen.of(missed), public_page(id).sale.moving_day, is_standing_by)
}

pub fn request_on(id: Str, is_asking: Bool = true) -> ExportCall<()> {
  Server.releasing.set_asking_out(id, is_asking)
}

pub const new_moving_day = "Moving day has changed since you saw it. Take another look."
