// When a sale ends.
import time { Date }

// Moving day is itself a day of the sale. `today` is the date where the sale is.
pub fn is_over(moving_day: Date, today: Date) -> Bool { moving_day < today }
