// What a seller sees of their own sale: what's spoken for, and what may remain on moving day.
import fields
import time { Date }
import server/backend { Now, User }
import ../share/money { Money }
import ../share/sale_heading { SaleHeading }
import ./account
import ./browsing
import ./state { Lot, Outcome, State }

// An item is `promised` if a waiting promise will come due by moving day.
pub type Prospect = may_remain | promised | sold

// `day` and `price` are when it went or will go, and for how much. If it may remain, they're moving
// day and its price then. `buyer` is empty until it's sold.
pub data Line {
  id: Text,
  title: Text,
  prospect: Prospect,
  day: Date,
  price: Money,
  price_today: Money?,
  buyer: Text = "",
  promises: Int = 0,
  is_hidden: Bool,
}

pub Line is fields.Fields

pub data Overview { sale: SaleHeading, lines: List<Line> }

export query of_sale(user: User, db: State, now: Now, id: Text) -> Overview {
  claim succeeds == (db.sales.row(id)?.seller_id == user.id)
  claim if succeeds {
    every line in result.lines {
      db.find_lot(line.id, now) is some(lot) and lot.item.sale_id == id and comes_true(line, lot)
    }
  }

  // A line counts every promise that's waiting, whether or not it will be reached.
  claim if succeeds {
    every line in result.lines {
      db.find_lot(line.id, now) is some(lot)
        and line.promises == if lot.is_for_sale() { db.promises_on(line.id).size } else { 0 }
    }
  }

  // Nothing is left out or counted twice.
  claim if succeeds {
    every item_id: Text {
      if db.is_listed_in(item_id, id) {
        any line in result.lines { line.id == item_id }
      }
    }
  }

  claim if succeeds {
    every i, line in result.lines {
      every j in 0..i { result.lines[j].id != line.id }
    }
  }

  Overview {
    sale: browsing.heading(db, id, db.own_sale(user, id), now),
    lines: db.lots_in(id, now).map(lot => line_for(db, user, lot)),
  }
}

fn line_for(db: State, user: User, lot: Lot) -> Line {
  proved require lot.seller_id == user.id and lot.item.status is not :taken_down
  claim result.id == lot.id and comes_true(result, lot)
  claim result.promises == lot.waiting_count(user)

  line = Line {
    id: lot.id,
    title: lot.item.details.title,
    prospect: :may_remain,
    day: lot.moving_day,
    price: lot.last_price(),
    price_today: if lot.is_for_sale() { lot.price_today() } else { none },
    promises: lot.waiting_count(user),
    is_hidden: lot.item.is_hidden,
  }

  if lot.outcome() is :sold(deal) {
    buyer = account.name_of(db, deal.buyer_id)
    return Line { ..line, prospect: :sold, day: deal.day, price: deal.price, buyer }
  }

  state.Forecast { day, price } = lot.forecast(user) else return line
  Line { ..line, prospect: :promised, day, price }
}

// If nobody acts, the line is right about what has become of the item today and on every later day.
spec fn comes_true(line: Line, lot: Lot) -> Bool {
  has_right_dates = match line.prospect {
    :sold => true
    :promised => lot.today < line.day <= lot.moving_day
    :may_remain => line.day == lot.moving_day and line.price == lot.item.schedule.price_on(line.day)
  }

  has_right_dates
    and line.is_hidden == lot.item.is_hidden
    and every day: Date { day < lot.today or foretells(line, day, lot.outcome_on(day)) }
}

spec fn foretells(line: Line, day: Date, outcome: Outcome) -> Bool {
  went_as_shown = outcome is :sold(deal) and deal.day == line.day and deal.price == line.price
  match line.prospect {
    :sold => went_as_shown
    :promised => if day < line.day { outcome is :for_sale } else { went_as_shown }
    :may_remain => if day <= line.day and not line.is_hidden {
      outcome is :for_sale
    } else {
      outcome is :unsold
    }
  }
}
