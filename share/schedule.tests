fn february(day: Int) -> Date { Date.of(2028, 2, day) else panic("February has no such day") }

const sofa = Schedule { first_day: february(2), start: 100, drop: 15, lowest: 50 }

test "a price falls each day, and its last drop stops at the lowest price" {
  expect [1, 2, 3, 4, 5, 6, 7].map(day => sofa.price_on(february(day)))
    == [100, 100, 85, 70, 55, 50, 50]
  expect sofa.price_on(Date { year: 9999, month: 12, day: 31 }) == 50
}

test "a figure is reached on the first day that the price is at it or below" {
  expect sofa.day_reaching(70, february(29)) == february(4)
  expect sofa.day_reaching(69.99, february(29)) == february(5)
  expect sofa.day_reaching(50, february(6)) == february(6)
  expect sofa.day_reaching(50, february(5)) is none
  expect sofa.day_reaching(49.99, february(29)) is none
}

test "a price with no drop stays where it is" {
  expect Schedule { ..sofa, drop: 0 }.day_reaching(99, february(29)) is none
}

test "a suggested drop is rounded up, and there's none on the last day" {
  expect sofa.drop_to_finish_by(february(5)) == 17
  expect Schedule { ..sofa, start: 51 }.drop_to_finish_by(february(5)) == 0.34
  expect sofa.drop_to_finish_by(february(2)) is none
}

test "the day is the one that's found by marking the tag down each morning" (
  above_lowest: u8,
  drop: u8,
  lowest: u8,
  figure: u8,
) {
  var tag = Int(lowest) + above_lowest
  schedule = Schedule {
    first_day: february(1),
    start: Money.units(tag),
    drop: Money.units(drop),
    lowest: Money.units(lowest),
  }

  var expected: Date? = none
  for day in 1..=29 {
    if expected is none and tag <= figure { expected = february(day) }
    tag = max(tag - drop, Int(lowest))
  }

  expect schedule.day_reaching(Money.units(figure), february(29)) == expected
}
