import ./samples { may, schedules_header }

const no_end = time.Date { year: 9999, month: 12, day: 31 }

test "Python expands a schedule, with its holidays and night shifts" {
  schedules = Schedules.read(
    schedules_header + "E1,Ana,2027-01-01,,off,,,09:00-17:00,09:00-17:00,22:00-06:00,,\n"
  )
  expect schedules.expand("E1", may(5), may(8)) == [
    Plan { hours: [Span { start: 540, end: 1020 }], holiday: none },
    Plan { hours: [], holiday: "Ascension" },
    Plan { hours: [Span { start: 1320, end: 1800 }], holiday: none },
    Plan { hours: [], holiday: none },
  ]
}

test "an employee has the name and the end of their latest schedule" {
  rows = "E1,Zoé Roy,2027-06-01,,off,,,,,,,\nE1,Zoé Petit,2027-01-01,2027-05-31,off,,,,,,,\n"
  expect Schedules.read(schedules_header + rows).employees()
    == [Employee { id: "E1", name: "Zoé Roy", until: no_end }]
  expect Schedules.read(
    schedules_header + rows.replace("06-01,", "05-01,2027-05-09").replace("05-31", "04-30")
  ).employees()[0].until == may(9)
}

test "a mistake comes back with its line" {
  expect Schedules.read(schedules_header + "E1,Ana,soon,,off,,,,,,,\n") fails BadSchedule {
    line: 2,
    ..,
  }
}

test "a week isn't taken for its Monday" {
  expect Schedules.read(
    schedules_header + "E1,Ana,2027-01-01,2027-W06,off,,,,,,,\n"
  ) fails BadSchedule { .. }
}

test "schedules.csv takes just the dates that the other files do" {
  dash = each("-", "", "/")
  month = each("02", "2", "13", "W06")
  day = each("", "{dash}08", "{dash}1", "{dash}30")
  date = "2027{dash}{month}{day}{each("", "12", "T12:00")}"
  range = each("{date},", "2027-01-01,{date}")
  employees = Schedules.read(schedules_header + "E1,Ana,{range},off,,,,,,,\n").employees() catch _ {
    []
  }

  expect employees.is_empty() == (time.Date.read(date) is none)
}

test "a semicolon in an extra column's heading isn't taken for the separator" {
  text = schedules_header.replace("\n", ",team; site\n") + "E1,Ana,2027-01-01,,off,,,,,,,,Lyon\n"
  expect Schedules.read(text).employees() == [Employee { id: "E1", name: "Ana", until: no_end }]
}

test "the latest and longest shifts end before the second midnight" {
  hours = each("23:59-23:58", "23:59-00:00 00:01-23:58")
  schedules = Schedules.read(schedules_header + "E1,Ana,2027-01-01,,off,{hours},,,,,,\n")
  expect schedules.expand("E1", may(3), may(3))[0].hours.last()?.end == 2878
}

fn clock(minute: Int) -> Text {
  "{(minute / 60 % 24).zero_pad(2)}:{(minute % 60).zero_pad(2)}"
}

// Types these periods as a Monday's hours, and returns what's read, or none if they're refused.
fn read_back(periods: [Span]) -> List<Span>? {
  hours = periods.map(span => "{clock(span.start)}-{clock(span.end)}").join(" ")
  schedules = Schedules.read(schedules_header + "E1,Ana,2027-01-01,,off,{hours},,,,,,\n") catch e {
    expect e.line == 2 and e.message.contains("seem out of order")
    return none
  }

  schedules.expand("E1", may(3), may(3))[0].hours
}

test "a shift is read as it's worked, unless it resumes on the next date after over six hours" {
  var start = each(0, 300, 1019, 1020, 1200, 1410)
  var periods: List<Span> = [Span { start, end: start + 60 }], is_plausible = true
  for pause in [each(0, 360, 361, 840), each(0, 60, 360, 361)] {
    start += 60 + pause
    periods.push(Span { start, end: start + 60 })
    if start >= 24 * 60 and pause > 6 * 60 { is_plausible = false }
  }

  expect read_back(periods) == if is_plausible { some(periods) } else { none }
}

type DayHour = Int where 5 <= it < 22

test "daytime hours in any order are refused, or read as the hours that were meant" (
  hours: List<DayHour>,
) {
  typed = Set.of(hours).keys().map(hour => Span { start: hour * 60, end: hour * 60 + 60 })
  meant = typed.sorted_by(span => span.start)
  expect read_back(typed) == if typed == meant { some(meant) } else { none }
}

// A row for a few days of May.
data Row { from: RowStart, more_days: RowLength }
type RowStart = Int where 1 <= it <= 25
type RowLength = Int where 0 <= it <= 6

fn Row.has(self, day: Int) -> Bool { @from <= day <= @from + @more_days }
fn Row.meets(self, other: Row) -> Bool { @has(other.from) or other.has(@from) }

// A row's shifts start at the minute of its first day, which tells them from any other's.
fn Row.text(self) -> Text {
  "E1,Ana,{may(@from)},{may(@from + @more_days)},worked{",{clock(@from)}-08:00".repeat(7)}\n"
}

test "the line that's refused is the first that's wrong, or meets an earlier one" (
  rows: List<Row>,
) {
  lines = rows.map(row => row.text() + row.text().replace("E1", "E2"))
  text = schedules_header
    + "E2,Luc,2027-06-01,,off,,,,,,,\n"
    + lines.join("")
    + "E1,Ana,soon,,off,,,,,,,\n"
  var good = 0
  while good < rows.size and not rows[..good].any(row => row.meets(rows[good])) { good += 1 }
  expect Schedules.read(text) fails BadSchedule(found)
    and found.line == 3 + 2 * good
    and found.message.starts_with(
      if good < rows.size { "E1 already has" } else { "expected a date" }
    )
}

test "each day has the hours of its own row, however the rows are sorted" (
  drawn: List<Row>,
  asked: Row,
) {
  var rows = List<Row>()
  for row in drawn {
    if not rows.any(other => other.meets(row)) { rows.push(row) }
  }

  text = schedules_header + "E1,Ana,2027-06-01,,off,,,,,,,\n" + rows.map(row => row.text()).join("")
  plans = Schedules.read(text).expand("E1", may(asked.from), may(asked.from + asked.more_days))
  for index, plan in plans {
    own = rows.filter(row => row.has(asked.from + index))
    expect plan.hours == own.map(row => Span { start: row.from, end: 480 })
  }
}
