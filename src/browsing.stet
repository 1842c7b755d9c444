// What anyone may look at, without signing in.
import time { Date }
import server/backend { Now }
import ../share/money { Currency }
import ./account
import ./rows { Sale }
import ./state { State }

const sales_per_page = 24

// `today` is the date where the sale is.
pub data SaleHeading {
  id: Text,
  title: Text,
  seller: Text,
  neighborhood: Text,
  description: Text,
  currency: Currency,
  zone_name: Text,
  today: Date,
  moving_day: Date,
}

// `next` is what to pass as `after` for the following page, if there is one.
pub data OpenSales { sales: List<SaleHeading>, next: Text? }

pub fn heading(db: State, id: Str, sale: Sale, now: Moment) -> SaleHeading {
  SaleHeading {
    id,
    title: sale.title,
    seller: account.name_of(db, sale.seller_id),
    neighborhood: sale.neighborhood,
    description: sale.description,
    currency: sale.currency,
    zone_name: sale.zone_name,
    today: sale.today(now),
    moving_day: sale.moving_day,
  }
}

// The sales whose truck comes soonest are first.
export query open_sales(db: State, now: Now, after: Text?) -> OpenSales by anyone {
  page = db.recent_sales(now).page(after else "", sales_per_page, (id, sale) => {
    if sale.today(now) <= sale.moving_day { some(heading(db, id, sale, now)) } else { none }
  })

  OpenSales { sales: page.items, next: page.next }
}
