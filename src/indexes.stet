// The ways to find rows other than by their ids.
import time { Date }
import server/store
import ./deals { Promise }
import ./rows { Item, Sale }

pub data SaleIndexes { seller: store.Index<Text>, moving_day: store.Index<Date> }

pub SaleIndexes is store.Indexes<Text, Sale> {
  fn add_keys(edit self, _id: Text, sale: Sale) {
    @seller.add(sale.seller_id)
    @moving_day.add(sale.moving_day)
  }
}

pub data ItemIndexes {
  sale: store.Index<Text>,
  ever_in_sale: store.Index<Text>,
  public_in_sale: store.Index<Text>,
  buyer: store.Index<Text>,
}

pub ItemIndexes is store.Indexes<Text, Item> {
  fn add_keys(edit self, _id: Text, item: Item) {
    @ever_in_sale.add(item.sale_id)
    if item.status is not :taken_down { @sale.add(item.sale_id) }
    if item.status is not :taken_down and not item.is_hidden { @public_in_sale.add(item.sale_id) }
    if item.status is :bought(deal) { @buyer.add(deal.buyer_id) }
  }
}

pub data PromiseIndexes { shopper: store.Index<Text> }

pub PromiseIndexes is store.Indexes<Text, List<Promise>> {
  fn add_keys(edit self, _item_id: Text, line: List<Promise>) {
    claim every id: Text {
      @shopper.has(id)
        == ((old @shopper).has(id) or any promise in line { promise.shopper_id == id })
    }

    for promise in line { @shopper.add(promise.shopper_id) }
  }
}

pub data ReleaseIndexes { buyer: store.Index<Text> }

pub ReleaseIndexes is store.Indexes<Text, List<Text>> {
  fn add_keys(edit self, _item_id: Text, buyer_ids: List<Text>) {
    claim every id: Text {
      @buyer.has(id) == ((old @buyer).has(id) or buyer_ids.has(id))
    }

    for buyer_id in buyer_ids { @buyer.add(buyer_id) }
  }
}

pub data ReminderIndexes { due: store.Due }

pub ReminderIndexes is store.Indexes<(Text, Date), Moment> {
  fn add_keys(edit self, _key: (Text, Date), due: Moment) { @due.add(due) }
}

pub data EveningIndexes { due: store.Due }

pub EveningIndexes is store.Indexes<Text, Moment> {
  fn add_keys(edit self, _sale_id: Text, due: Moment) { @due.add(due) }
}
