// How long a buyer has to pick something up. The page shows this before they commit, and the server
// decides by it.
import time { Date }

pub const max_collect_days = 14

pub type CollectDays = Int where 1 <= it <= max_collect_days, "Give buyers 1 to 14 days."

// The last day to collect what's bought or won on `day`. With no `days`, it's moving day.
pub fn collect_by(day: Date, days: CollectDays?, moving_day: Date) -> Date {
  claim match days {
    some(count) => result.day_number() == min(day.day_number() + count, moving_day.day_number())
    none => result == moving_day
  }

  // Nobody is late on the day that they buy, or is told to come after the truck has gone.
  claim if day <= moving_day { day <= result <= moving_day }

  allowed = days else return moving_day
  if time.days_between(day, moving_day) <= allowed { return moving_day }
  day.plus_days(allowed) else panic("that's before moving day")
}
