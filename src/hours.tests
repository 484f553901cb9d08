test "hours read back as they're written" (hours: Hours) { expect Hours.read("{hours}") == hours }

test "what isn't a span of the clock is refused" {
  expect Hours.read(each("", "12:00", "9:00-12:00", "12:60-14:00", "12:00-24:00", "12:00-12:00"))
    is none
}

test "hours that end before they start run past midnight" {
  hours = Hours.read("23:00-01:00") else panic("those are hours")
  expect hours.on_day(-1) == Span { start: -60, end: 60 }
  expect hours.on_day(0) == Span { start: 1380, end: 1500 }
}
