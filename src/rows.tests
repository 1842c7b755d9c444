import ./helpers/calendar { march }

test "a day begins at midnight where the sale is, in winter and in summer" {
  expect local_date("America/New_York", march(2).start_of_day() + 5h - 1ms) == march(1)
  expect local_date("America/New_York", march(2).start_of_day() + 5h) == march(2)
  expect local_date("America/New_York", march(20).start_of_day() + 4h) == march(20)
  expect local_date("Asia/Tokyo", march(1).start_of_day() + 15h) == march(2)
}

// A win lasts only if the date never goes back, and a reminder has to fall on its own day.
test "in every zone, a day starts when its reminder is due, and no clock change undoes that" {
  set_time_limit(2m)
  for name in tzdata.names() {
    rules = load_zone(name)
    for days in 0..366 {
      day = march(1).plus_days(days) else panic("that's within a year")
      start = rules.start_of_day(day)
      expect rules.to_local(start - 1ms).date < day
      for half_hours in 0..=6 { expect rules.to_local(start + 30m * half_hours).date == day }
    }
  }
}

// Where the clocks change in the evening, six o'clock isn't six hours before midnight.
test "in every zone, each evening begins at six by the local clock" {
  set_time_limit(2m)
  for name in tzdata.names() {
    rules = load_zone(name)
    for days in 0..366 {
      day = march(1).plus_days(days) else panic("that's within a year")
      local = rules.to_local(six_pm(rules, day))
      expect local.date == day and local.time.ms_since_midnight() == 18h.ms()
    }
  }
}
