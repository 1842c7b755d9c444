// The seller's list of who is coming for what.
import time { Date }
import server/backend { Now, User }
import server/members { Members }
import ../share/money { Money }
import ./account
import ./rows { Item }
import ./state { database, State }

pub data Parcel {
  key id: Text,
  title: Text,
  price: Money,
  collect_by: Date,
  is_picked_up: Bool,
  is_overdue: Bool,
  is_asking_out: Bool,
  may_release: Bool,
}

pub data Buyer {
  key id: Text,
  email: Text,
  name: Text,
  is_disabled: Bool,
  parcels: List<Parcel> = [],
}

// This doesn't take `db`, since it needs the accounts too.
export query of_sale(user: User, now: Now, id: Text) -> List<Buyer> {
  (db, accounts) = (database.state(), database.members())
  _ = db.own_sale(user, id)
  var buyers = Map<Text, Buyer>()
  for lot in db.lots_in(id, now) {
    :sold(deal) = lot.outcome() else continue
    edit buyer = buyers.get_or_insert(deal.buyer_id, Buyer(db, accounts, deal.buyer_id))
    buyer.parcels.push(Parcel {
      id: lot.id,
      title: lot.item.details.title,
      price: deal.price,
      collect_by: lot.collect_by(deal),
      is_picked_up: lot.item.is_picked_up,
      is_overdue: lot.is_overdue(deal),
      is_asking_out: db.has_request(user, lot),
      may_release: db.may_release(user, lot, accounts),
    })
  }

  buyers.values()
}

fn Buyer.new(db: State, accounts: Members, id: Str) -> Buyer {
  member = accounts.get(id) else panic("a buyer's account is never removed")
  Buyer { id, email: member.name, name: account.name_of(db, id), is_disabled: member.disabled }
}

export mutation set_picked_up(
  user: User,
  edit db: State,
  now: Now,
  id: Text,
  buyer_id: Text,
  is_picked_up: Bool,
) {
  claim succeeds
    == ((old db).find_lot(id, now) is some(wanted)
      and wanted.seller_id == user.id
      and wanted.outcome().deal()?.buyer_id == buyer_id)

  lot = db.own_lot(user, id, now)
  _ = lot.deal_with(user, buyer_id)
  db.items.put(id, Item { ..lot.item, is_picked_up })
}
