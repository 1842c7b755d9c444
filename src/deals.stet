// Which promise wins an item. That's worked out from the promises and the date whenever someone
// looks, so it doesn't depend on the server's being up at midnight.
import time { Date }
import ../share/money { Price }
import ../share/schedule { Schedule }

pub data Promise { shopper_id: Text, figure: Price }

// Who gets an item, on which day and for how much.
pub data Deal { buyer_id: Text, day: Date, price: Price }

// The deal that `promises` make by the end of `last_day`. They're in the order they were made.
pub fn winning_deal(schedule: Schedule, promises: [Promise], last_day: Date) -> Deal? {
  claim (result is none) == (every promise in promises { not is_due(schedule, promise, last_day) })
  claim if result is some(deal) {
    deal.day <= last_day and deal.price == schedule.price_on(deal.day)
  }

  // The winner's promise is due that day, and none that was made before it is.
  claim if result is some(deal) {
    any place, promise in promises {
      promise.shopper_id == deal.buyer_id
        and is_due(schedule, promise, deal.day)
        and every ahead in 0..place { not is_due(schedule, promises[ahead], deal.day) }
    }
  }

  // No promise was due on an earlier day.
  claim if result is some(deal) {
    every promise in promises {
      every day: Date {
        if day < deal.day { not is_due(schedule, promise, day) }
      }
    }
  }

  // Nobody pays more than they promised, and the seller never gets less than their lowest price.
  claim if result is some(deal) {
    any promise in promises {
      promise.shopper_id == deal.buyer_id and schedule.lowest <= deal.price <= promise.figure
    }
  }

  var best: Deal? = none
  for promise in promises {
    day = schedule.day_reaching(promise.figure, last_day) else continue
    if best is some(leader) and leader.day <= day { continue }
    best = Deal { buyer_id: promise.shopper_id, day, price: schedule.price_on(day) }
  }

  best
}

// The deal that `promises` make as an item comes back on sale. All that are at or above today's
// price count as reached today, however long ago the price passed them.
pub fn deal_on_return(schedule: Schedule, promises: [Promise], today: Date) -> Deal? {
  spec price_today = schedule.price_on(today)
  claim (result is none) == (every promise in promises { promise.figure < price_today })
  claim if result is some(deal) {
    deal.day == today and deal.price == price_today and any place, promise in promises {
      promise.shopper_id == deal.buyer_id
        and deal.price <= promise.figure
        and every ahead in 0..place { promises[ahead].figure < price_today }
    }
  }

  price = schedule.price_on(today)
  first = try promises.first_where(promise => price <= promise.figure)
  Deal { buyer_id: first.shopper_id, day: today, price }
}

pub spec fn is_due(schedule: Schedule, promise: Promise, day: Date) -> Bool {
  schedule.first_day <= day and schedule.price_on(day) <= promise.figure
}

// However many days go by, a win stays with the same person, on the same day, at the same price.
pub proof fn a_win_lasts(schedule: Schedule, promises: [Promise], day: Date, later: Date) {
  claim if day <= later and winning_deal(schedule, promises, day) is some(deal) {
    winning_deal(schedule, promises, later) == deal
  }
}
