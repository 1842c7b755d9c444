// Ending a deal that has fallen through.
import calls { Seen }
import server/backend { Tx, User }
import ../share/sale_size { max_items }
import ./release_mail
import ./state { State }

pub type ItemIds = List<Text> where 1 <= it.size <= max_items

// One or more of a buyer's deals at one sale.
pub data BuyersDeals { sale_id: Text, buyer_id: Text, item_ids: ItemIds }

// It releases just the deals that the seller confirmed, and either all of them or none.
export mutation release(user: User, edit db: State, edit tx: Tx, seen: Seen<BuyersDeals>) {
  lots = db.lots_to_release(user, tx.members, seen.value, tx.now)
  db.release_all(lots)
  release_mail.announce(db, edit tx, seen.value.sale_id, seen.value.buyer_id, lots)
}

// A buyer asks to be released, or takes that back. The deal stands either way.
export mutation set_asking_out(
  user: User,
  edit db: State,
  edit tx: Tx,
  item_id: Text,
  is_asking: Bool,
) {
  lot = db.lot_to_ask_out_of(user, item_id, is_asking, tx.now)
  is_first = db.set_request(user, lot, is_asking)
  if is_first { release_mail.announce_request(edit tx, user.id, lot) }
}
