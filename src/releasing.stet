// Ending a deal that has fallen through.
import calls { Seen }
import server/backend { Tx, User }
import ../share/sale_size { max_items }
import ./release_mail
import ./state { State }

pub type ItemIds = List<Text> where 1 <= it.size <= max_items

// One or more of a buyer's deals at one sale.
pub data BuyersDeals { sale_id: Text, buyer_id: Text, item_ids: ItemIds }

// It releases just the deals that the seller confirmed, and either all of them or none.
export mutation release(user: User, edit db: State, edit tx: Tx, seen: Seen<BuyersDeals>) {
  spec named = seen.value
  claim succeeds == (old db).can_release_all(user, old tx.members, named, tx.now)

  // Each that's named is released, and nothing happens to any other.
  claim if succeeds {
    every id: Text {
      if named.item_ids.has(id) {
        db.released_from(id) == (old db).released_from(id) + [named.buyer_id]
      } else {
        db.has_same_lot(old db, id)
      }
    }
  }

  lots = db.lots_to_release(user, tx.members, seen.value, tx.now)
  db.release_all(lots, tx.now)
  release_mail.announce(db, edit tx, seen.value.sale_id, seen.value.buyer_id, lots)
}

// A buyer asks to be released, or takes that back. The deal stands either way.
export mutation set_asking_out(
  user: User,
  edit db: State,
  edit tx: Tx,
  item_id: Text,
  is_asking: Bool,
) {
  claim succeeds
    == ((old db).find_lot(item_id, tx.now) is some(wanted)
      and wanted.outcome().deal()?.buyer_id == user.id
      and not wanted.has_released(user)
      and not (is_asking and wanted.item.is_picked_up))

  claim if succeeds { db.is_asking_out(item_id, user.id) == is_asking }
  claim every id: Text { db.has_same_lot(old db, id) }

  lot = db.lot_to_ask_out_of(user, item_id, is_asking, tx.now)
  is_first = db.set_request(user, lot, is_asking)
  if is_first { release_mail.announce_request(edit tx, user.id, lot) }
}
