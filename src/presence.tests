const office = [Span { start: 540, end: 750 }, Span { start: 810, end: 1020 }]

test "absences that overlap remove each minute once" {
  absent = [Span { start: 600, end: 720 }, Span { start: 540, end: 660 }]
  expect Presence { scheduled: office, absent }.minutes_worked(shift_window) == 420 - 180
}

test "an absence during a break removes nothing" {
  absent = [Span { start: 750, end: 810 }]
  expect Presence { scheduled: office, absent }.minutes_worked(shift_window) == 420
}

test "only the minutes that are asked about are counted" {
  presence = Presence { scheduled: office, absent: [] }
  expect presence.minutes_worked(Span { start: 720, end: 840 }) == 60
  expect presence.minutes_worked(Span { start: 840, end: 720 }) == 0
}
