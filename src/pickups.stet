// The seller's list of who is coming for what.
import time { Date }
import server/backend { Now, User }
import ../share/money { Money }
import ./account
import ./rows { Item }
import ./state { database, State }

pub data Parcel {
  key id: Text,
  title: Text,
  price: Money,
  collect_by: Date,
  is_picked_up: Bool,
  is_overdue: Bool,
}

pub data Buyer { key id: Text, email: Text, name: Text, parcels: List<Parcel> = [] }

// This doesn't take `db`, since it needs the accounts' addresses too.
export query of_sale(user: User, now: Now, id: Text) -> List<Buyer> {
  db = database.state()
  _ = db.own_sale(user, id)
  var buyers = Map<Text, Buyer>()
  for lot in db.lots_in(id, now) {
    :sold(deal) = lot.outcome() else continue
    edit buyer = buyers.get_or_insert(deal.buyer_id, Buyer(db, deal.buyer_id))
    buyer.parcels.push(Parcel {
      id: lot.id,
      title: lot.item.details.title,
      price: deal.price,
      collect_by: lot.collect_by(deal),
      is_picked_up: lot.item.is_picked_up,
      is_overdue: lot.is_overdue(deal),
    })
  }

  buyers.values()
}

fn Buyer.new(db: State, id: Str) -> Buyer {
  email = database.members().get(id)?.name else panic("a buyer's account is never removed")
  Buyer { id, email, name: account.name_of(db, id) }
}

export mutation set_picked_up(
  user: User,
  edit db: State,
  now: Now,
  id: Text,
  buyer_id: Text,
  is_picked_up: Bool,
) {
  lot = db.own_lot(user, id, now)
  _ = lot.deal_with(user, buyer_id)
  db.items.put(id, Item { ..lot.item, is_picked_up })
}
