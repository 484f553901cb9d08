import ./samples { absences_header, meals_header, read_records }

const midday = ClockTime { minute: 780 }
const off = Plan { hours: [], holiday: none }
const office = Plan { hours: [Span { start: 540, end: 1020 }], holiday: none }
const night = Plan { hours: [Span { start: 1320, end: 1800 }], holiday: none }

fn january(day: time.Day) -> time.Date { time.Date { year: 2027, month: 1, day } }

fn minutes_left(row: Str, day: time.Day, plan: Plan) -> Int {
  read_records(absences_header + row)
    .facts(january(day), off, plan, midday).presence
    .minutes_worked(shift_window)
}

test "an absence covers its first and last dates, and no others" {
  left = [4, 5, 6, 7].map(day => minutes_left("E1,2027-01-05,2027-01-06,day,", day, office))
  expect left == [480, 0, 0, 480]
}

test "half days end and begin at midday" {
  expect minutes_left("E1,2027-01-05,2027-01-05,morning,", 5, office) == 240
  expect minutes_left("E1,2027-01-05,2027-01-05,afternoon,", 6, office) == 480
  expect minutes_left("E1,2027-01-05,2027-01-05,afternoon,", 5, night) == 0
}

test "a day off takes the whole night that starts on it, and hours go by the clock" {
  expect minutes_left("E1,2027-01-05,2027-01-05,day,", 5, night) == 0
  expect minutes_left("E1,2027-01-06,2027-01-06,day,", 5, night) == 480
  expect minutes_left("E1,2027-01-06,2027-01-06,02:00-06:00,", 5, night) == 240
  expect minutes_left("E1,2027-01-04,2027-01-04,23:00-10:00,", 5, office) == 420
}

test "a note gives each reason once, and only if it took scheduled time" {
  rows = """
    E1,2027-01-05,2027-01-05,day,sick leave
    E1,2027-01-01,2027-01-09,day,sick leave
    E1,2027-01-05,2027-01-05,morning,RTT
    E1,2027-01-05,2027-01-05,18:00-19:00,dentist
    """
  expect read_records(absences_header + rows).note_with_absences(january(5), office, midday)
    == "sick leave, RTT morning"
}

test "a French spreadsheet's meals are read" {
  records = read_records(
    absences_header,
    "\u{feff}employee;date;note\r\nE1; 2027-01-05 ;client, Lyon\r\n;;\r\n",
  )
  expect records.facts(january(5), off, office, midday).is_reimbursed
  expect not records.facts(january(6), off, office, midday).is_reimbursed
  expect records.note_with_meals(january(5), off, office) == "client, Lyon"
}

test "the rows after a blank one still count, each on its own date" {
  records =
    read_records(absences_header, meals_header + "E1,2027-01-05,Lyon\n,,\n\nE1,2027-01-06,Lille\n")
  expect records.note_with_meals(january(5), off, office) == "Lyon"
  expect records.note_with_meals(january(6), off, office) == "Lille"
}
