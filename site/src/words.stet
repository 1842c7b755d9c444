// How days and amounts are written.
import locale
import time { Date }
import ../../src/browsing { SaleHeading }

// A day as it fits in a sentence: "today", "tomorrow", "on Friday" or "on Mar 12".
pub fn on_day(day: Date, today: Date) -> Text {
  match time.days_between(today, day) {
    -1 => "yesterday"
    0 => "today"
    1 => "tomorrow"
    2..=6 => "on {locale.date(day, :weekday)}"
    else => "on {locale.date(day, :month_and_day)}"
  }
}

pub fn truck(sale: SaleHeading) -> Text {
  verb = if sale.moving_day < sale.today { "came" } else { "comes" }
  "The truck {verb} {on_day(sale.moving_day, sale.today)}"
}
