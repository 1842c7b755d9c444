// Starting a sale, and changing one.
import calls { Edit }
import time { Date }
import tzdata
import server/backend { Now, Tx, User }
import ../share/collecting { CollectDays }
import ../share/money { Currency }
import ../share/sale_heading { SaleHeading }
import ../share/wording { Description, Title }
import ./browsing { SalePreview }
import ./plan_mail
import ./rows { Directions, Sale }
import ./state { max_sales_per_seller, State }

const max_days_ahead = 365

// What a seller may change.
pub data SaleDetails {
  title: Title,
  neighborhood: Title,
  description: Description,
  moving_day: Date,
  directions: Directions,
}

export query zone_names(_user: User) -> List<Text> { tzdata.names() }

// The latest moving day is first.
export query mine(user: User, db: State, now: Now) -> List<SalePreview> {
  previews = db.own_sales(user).map(((id, sale)) => browsing.preview(db, id, sale, now))
  previews.sorted_by(preview => preview.sale.moving_day).reversed()
}

export query heading_of(user: User, db: State, now: Now, id: Text) -> SaleHeading {
  browsing.heading(db, id, db.own_sale(user, id), now)
}

export query details_of(user: User, db: State, id: Text) -> SaleDetails {
  Sale { title, neighborhood, description, moving_day, .. } = db.own_sale(user, id)
  directions = db.own_directions(user, id)
  SaleDetails { title, neighborhood, description, moving_day, directions }
}

export mutation start(
  user: User,
  edit db: State,
  edit tx: Tx,
  details: SaleDetails,
  zone_name: Text,
  currency: Currency,
  collect_days: CollectDays?,
) -> Text {
  if db.sales.count_by(it => it.seller, user.id) >= max_sales_per_seller {
    fail calls.invalid("An account can start up to {max_sales_per_seller} sales.")
  }

  if tzdata.load(zone_name) is none {
    fail calls.invalid("Choose a time zone from the list.", field: "zone_name")
  }

  SaleDetails { title, neighborhood, description, moving_day, directions } = details
  sale = Sale {
    seller_id: user.id,
    title,
    neighborhood,
    description,
    moving_day,
    zone_name,
    currency,
    collect_days,
  }

  check_day_in_range(moving_day, sale.today(tx.now))
  id = tx.new_id()
  db.set_evening(id, sale, sale.today(tx.now))
  db.add_sale(id, sale, directions)
  id
}

export mutation change(
  user: User,
  edit db: State,
  edit tx: Tx,
  id: Text,
  edited: Edit<SaleDetails>,
) -> SaleDetails {
  sale = db.own_sale(user, id)
  was = details_of(user, db, id)
  details = edited.over(was)
  SaleDetails { title, neighborhood, description, moving_day, directions } = details
  if moving_day != sale.moving_day {
    if sale.is_over_on(sale.today(tx.now)) {
      fail calls.invalid("This sale is over, so its day can't change.", field: "moving_day")
    }

    check_day_in_range(moving_day, sale.today(tx.now))
  }

  plan_mail.announce(db, edit tx, id, moving_day, directions != was.directions)
  if moving_day > sale.moving_day { db.revive_promises(id, moving_day, tx.now) }
  db.put_sale(id, Sale { ..sale, title, neighborhood, description, moving_day }, directions)
  details
}

fn check_day_in_range(day: Date, today: Date) {
  if day < today {
    fail calls.invalid("That day has already passed.", field: "moving_day")
  }

  if time.days_between(today, day) > max_days_ahead {
    fail calls.invalid("Choose a day within the next year.", field: "moving_day")
  }
}
