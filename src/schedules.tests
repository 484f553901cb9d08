const header = "employee,name,from,until,holidays,mon,tue,wed,thu,fri,sat,sun\n"

fn may(day: time.Day) -> time.Date { time.Date { year: 2027, month: 5, day } }

test "Python expands a schedule, with its holidays and night shifts" {
  schedules =
    Schedules.read(header + "E1,Ana,2027-01-01,,off,,,09:00-17:00,09:00-17:00,22:00-06:00,,\n")
  expect schedules.expand("E1", may(5), may(8)) == [
    Plan { hours: [Span { start: 540, end: 1020 }], holiday: none },
    Plan { hours: [], holiday: "Ascension" },
    Plan { hours: [Span { start: 1320, end: 1800 }], holiday: none },
    Plan { hours: [], holiday: none },
  ]
}

test "an employee has the name on their latest schedule" {
  rows = "E1,Zoé Roy,2027-06-01,,off,,,,,,,\nE1,Zoé Petit,2027-01-01,2027-05-31,off,,,,,,,\n"
  expect Schedules.read(header + rows).employees() == [Employee { id: "E1", name: "Zoé Roy" }]
}

test "a mistake comes back with its line" {
  expect Schedules.read(header + "E1,Ana,soon,,off,,,,,,,\n") fails BadSchedule { line: 2, .. }
}

test "a week isn't taken for its Monday" {
  expect Schedules.read(header + "E1,Ana,2027-01-01,2027-W06,off,,,,,,,\n") fails BadSchedule { .. }
}

test "schedules.csv takes just the dates that the other files do" {
  dash = each("-", "", "/")
  month = each("02", "2", "13", "W06")
  day = each("", "{dash}08", "{dash}1", "{dash}30")
  date = "2027{dash}{month}{day}{each("", "12", "T12:00")}"
  range = each("{date},", "2027-01-01,{date}")
  employees = Schedules.read(header + "E1,Ana,{range},off,,,,,,,\n").employees() catch _ { [] }
  expect employees.is_empty() == (time.Date.read(date) is none)
}

test "a semicolon in an extra column's heading isn't taken for the separator" {
  text = header.replace("\n", ",team; site\n") + "E1,Ana,2027-01-01,,off,,,,,,,,Lyon\n"
  expect Schedules.read(text).employees() == [Employee { id: "E1", name: "Ana" }]
}

test "the latest and longest shifts end before the second midnight" {
  hours = each("23:59-23:58", "23:59-00:00 00:01-23:58")
  schedules = Schedules.read(header + "E1,Ana,2027-01-01,,off,{hours},,,,,,\n")
  expect schedules.expand("E1", may(3), may(3))[0].hours.last()?.end == 2878
}
