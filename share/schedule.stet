// How an item's price falls. The server decides by these functions, and the page draws by them.
import time { Date }
import ./money { Money, Price }

// The price is `start` on `first_day`, and falls by `drop` each day until it reaches `lowest`.
pub data Schedule { first_day: Date, start: Price, drop: Price, lowest: Price }
  where lowest <= start

pub fn Schedule.price_on(self, day: Date) -> Price {
  spec days_listed = max(0, day.day_number() - @first_day.day_number())
  claim result.units == max(@lowest.units, @start.units - days_listed * @drop.units)
  claim @lowest <= result <= @start

  drops = max(0, time.days_between(@first_day, day))
  Money.units(max(@lowest.units, @start.units - drops * @drop.units))
}

// The first day, up to `last_day`, on which the price is `figure` or less.
pub fn Schedule.day_reaching(self, figure: Price, last_day: Date) -> Date? {
  claim (result is none) == (last_day < @first_day or @price_on(last_day) > figure)
  claim if result is some(due) { @first_day <= due <= last_day and @price_on(due) <= figure }
  claim if result is some(due) {
    every day: Date {
      if @first_day <= day < due { @price_on(day) > figure }
    }
  }

  if last_day < @first_day or @price_on(last_day) > figure { return none }
  if @start <= figure { return @first_day }
  @first_day.plus_days((@start.units - figure.units).ceil_div(@drop.units))
}

// The day on which the price reaches what it will be on `last_day`.
pub fn Schedule.last_drop_day(self, last_day: Date) -> Date {
  @day_reaching(@price_on(last_day), last_day) else @first_day
}

// A daily drop that would reach the lowest price by `last_day`. From 1 up, it's a whole amount.
pub fn Schedule.drop_to_finish_by(self, last_day: Date) -> Price? {
  claim if result is some(drop) { Schedule { ..self, drop }.price_on(last_day) == @lowest }

  days = time.days_between(@first_day, last_day)
  if days <= 0 { return none }
  cents = (@start.units - @lowest.units).ceil_div(days)
  Money.units(if cents < 100 { cents } else { 100 * cents.ceil_div(100) })
}

pub proof fn waiting_never_costs_more(schedule: Schedule, day: Date, later: Date) {
  claim if day <= later { schedule.price_on(later) <= schedule.price_on(day) }
}
