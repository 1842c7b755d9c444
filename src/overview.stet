// What a seller sees of their own sale: what's spoken for, and what may remain on moving day.
import fields
import time { Date }
import server/backend { Now, User }
import ../share/money { Money }
import ./account
import ./browsing { SaleHeading }
import ./state { Lot, State }

// An item is `promised` if a waiting promise will come due by moving day.
pub type Prospect = may_remain | promised | sold

// `day` and `price` are when it went or will go, and for how much. If it may remain, they're moving
// day and its price then. `buyer` is empty until it's sold.
pub data Line {
  id: Text,
  title: Text,
  prospect: Prospect,
  day: Date,
  price: Money,
  price_today: Money?,
  buyer: Text = "",
  promises: Int = 0,
}

pub Line is fields.Fields

pub data Overview { sale: SaleHeading, lines: List<Line> }

export query of_sale(user: User, db: State, now: Now, id: Text) -> Overview {
  Overview {
    sale: browsing.heading(db, id, db.own_sale(user, id), now),
    lines: db.lots_in(id, now).map(lot => line_for(db, user, lot)),
  }
}

fn line_for(db: State, user: User, lot: Lot) -> Line {
  line = Line {
    id: lot.id,
    title: lot.item.details.title,
    prospect: :may_remain,
    day: lot.moving_day,
    price: lot.last_price(),
    price_today: if lot.is_for_sale() { lot.price_today() } else { none },
  }

  if lot.outcome() is :sold(deal) {
    buyer = account.name_of(db, deal.buyer_id)
    return Line { ..line, prospect: :sold, day: deal.day, price: deal.price, buyer }
  }

  state.Forecast { day, price, promises } = lot.forecast(user) else return line
  Line { ..line, prospect: :promised, day, price, promises }
}
