// How days and amounts are written.
import locale
import time { Date }
import ../../share/collecting
import ../../share/money { Currency, Money, Price }
import ../../share/offers { Offer }
import ../../share/sale_heading { SaleHeading }
import ../../share/zones
import ../../src/browsing { ShownItem }

// Whole amounts have no cents, as on a tag.
pub fn money(amount: Money, currency: Currency) -> Text {
  locale.money(amount, currency.code, decimals: if amount.units % 100 == 0 { 0 } else { 2 })
}

// A day as it fits in a sentence: "today", "tomorrow", "on Friday" or "on Mar 12".
pub fn on_day(day: Date, today: Date) -> Text {
  match time.days_between(today, day) {
    -1 => "yesterday"
    0 => "today"
    1 => "tomorrow"
    2..=6 => "on {locale.date(day, :weekday)}"
    else => "on {locale.date(day, :month_and_day)}"
  }
}

// A deadline may be read again tomorrow, so it always names its day, as in "Tuesday, Mar 2".
pub fn deadline(day: Date) -> Text {
  "{locale.date(day, :weekday)}, {locale.date(day, :month_and_day)}"
}

// The deadline for something that's bought or won on `day`.
pub fn collect_by(day: Date, sale: SaleHeading) -> Text {
  deadline(collecting.collect_by(day, sale.collect_days, sale.moving_day))
}

// For a deal whose day isn't known yet.
pub fn time_to_collect(sale: SaleHeading) -> Text {
  by_moving_day: Text = "by {deadline(sale.moving_day)}"
  days = sale.collect_days else return by_moving_day
  "within {days.with_noun("day", "days")}, and {by_moving_day} at the latest"
}

pub fn truck(sale: SaleHeading) -> Text {
  verb = if sale.is_over() { "came" } else { "comes" }
  "The truck {verb} {on_day(sale.moving_day, sale.today)}"
}

pub fn drop_time(sale: SaleHeading) -> Text {
  label = zones.label(sale.zone_name)
  "Prices drop at midnight, {label.cut_last('/').1 else label} time"
}

// For example, "$50 on Friday".
pub fn price_and_day(price: Money, day: Date, sale: SaleHeading) -> Text {
  "{money(price, sale.currency)} {on_day(day, sale.today)}"
}

// Where an item's price goes from here, or else how it ended.
pub fn outlook(item: ShownItem, sale: SaleHeading) -> Text {
  match item.outcome {
    :for_sale => coming_prices(item, sale)
    :yours(sold) => "It's yours, bought for {price_and_day(sold.price, sold.day, sale)}"
    :sold(sold) => "Went for {price_and_day(sold.price, sold.day, sale)}"
    :unsold if sale.is_over() => "The sale ended before it went"
    :unsold => "It was left unsold"
    :taken_down => "It was taken off the sale"
  }
}

fn coming_prices(item: ShownItem, sale: SaleHeading) -> Text {
  schedule = item.offer.schedule
  last_drop = schedule.last_drop_day(sale.moving_day)
  if last_drop <= sale.today { return "As low as it goes" }

  tomorrow = sale.today.plus_days(1) else panic("the last drop is on a later day")
  days: List<Date> = if tomorrow == last_drop { [tomorrow] } else { [tomorrow, last_drop] }
  days.map(day => price_and_day(schedule.price_on(day), day, sale)).join(" · ")
}

// What will come of a promise that's waiting.
pub fn prospect(offer: Offer, sale: SaleHeading, figure: Price) -> Text {
  day = offer.schedule.day_reaching(figure, sale.moving_day)
    else return "The truck now comes before it gets that low."
  price = money(offer.schedule.price_on(day), sale.currency)
  "Your promise comes due {on_day(day, sale.today)}, at {price}, unless someone gets it first."
}
