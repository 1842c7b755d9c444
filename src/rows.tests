// A scene starts on Monday, March 1, 2027, just after 09:00 UTC. So March 5 is a Friday.
pub fn march(day: Int) -> Date { Date.of(2027, 3, day) else panic("March has no such day") }

test "a day begins at midnight where the sale is, in winter and in summer" {
  expect local_date("America/New_York", march(2).start_of_day() + 5h - 1ms) == march(1)
  expect local_date("America/New_York", march(2).start_of_day() + 5h) == march(2)
  expect local_date("America/New_York", march(20).start_of_day() + 4h) == march(20)
  expect local_date("Asia/Tokyo", march(1).start_of_day() + 15h) == march(2)
}
