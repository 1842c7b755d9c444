// Dates, and letting time go by. A scene starts on Monday, March 1, 2027, just after 09:00 UTC.
import time { Date }
import server/scenarios { checkpoint, move_clock, wait }

pub const monday = 1
pub const tuesday = 2
pub const wednesday = 3
pub const thursday = 4
pub const friday = 5

pub fn march(day: Int) -> Date { Date.of(2027, 3, day) else panic("March has no such day") }

pub fn pass_days(count: Int) { move_clock(24h * count) }

// Sets the clock to a time in UTC, and gives the server no time to notice.
pub fn jump_to(day: Int, time_of_day: Duration) {
  move_clock(Duration.from_ms((march(day).start_of_day() + time_of_day).ms() - checkpoint().at))
}

// Lets time go by until then, stopping at each hour for the server to do what's due.
pub fn run_until(day: Int, time_of_day: Duration) {
  until = (march(day).start_of_day() + time_of_day).ms()
  while checkpoint().at < until {
    now_ms = checkpoint().at
    move_clock(Duration.from_ms(min(until - now_ms, 1h.ms() - now_ms % 1h.ms())))
    wait(5s)
  }
}
