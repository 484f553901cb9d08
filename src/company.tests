import ./samples

const two_rules = `
  {"first_month": "2027-05", "rules": [
  {"from": "2027-05-01", "meal_breaks": ["12:30-13:30"], "minutes_each_side": 30,
   "midday": "13:00", "half_days": "no_voucher", "half_day_minutes": 180},
  {"from": "2027-05-04", "meal_breaks": ["12:30-13:30"], "minutes_each_side": 30,
   "midday": "13:00", "half_days": "voucher", "half_day_minutes": 180}]}
  `

const office = """
  employee,name,from,until,holidays,mon,tue,wed,thu,fri,sat,sun
  E1,Ana,2027-01-01,,off,09:00-17:00,09:00-17:00,09:00-17:00,09:00-17:00,09:00-17:00,,
  """

fn may(day: time.Day) -> time.Date { time.Date { year: 2027, month: 5, day } }

test "each day is judged by the rules of its date, and says why" {
  var company = Company.new(Policy.read(two_rules), Schedules.read(office))
  company.add_absences("employee,from,until,part,reason\nE1,2027-05-03,2027-05-04,morning,RTT")
  company.add_meals("employee,date,note\nE1,2027-05-05,client lunch")

  expect company.days("E1", may(2), may(7)) == [
    Day { date: may(2), outcome: :not_scheduled },
    Day { date: may(3), outcome: :half_day, note: "RTT morning" },
    Day { date: may(4), outcome: :half_day_earned, note: "RTT morning" },
    Day { date: may(5), outcome: :reimbursed, note: "client lunch" },
    Day { date: may(6), outcome: :holiday, note: "Ascension" },
    Day { date: may(7), outcome: :around_meal_break },
  ]
}

test "every row reaches its own employee" {
  schedules = Schedules.read(office + "\nE2,Luc,2027-01-01,,off,09:00-17:00,,,,,,")
  var company = Company.new(Policy.read(two_rules), schedules)
  company.add_absences("employee,from,until,part,reason\nE2,2027-05-03,2027-05-03,day,RTT")
  company.add_meals("employee,date,note\nE1,2027-05-04,a\nE2,2027-05-04,b\nE1,2027-05-03,c")

  expect company.records_of("E1").absences.is_empty()
  expect company.records_of("E2").absences.map(row => row.reason) == ["RTT"]
  expect company.records_of("E1").meals.map(row => row.note) == ["a", "c"]
  expect company.records_of("E2").meals.map(row => row.note) == ["b"]
}

// What a person may type as a name, a reason or a note.
table Typed      | cell: Str         | is_stray: Bool {
  nothing        | ""                | false
  plain          | "Lyon"            | false
  with_separator | `"Lyon, Lille"`   | false
  with_quotes    | `"the ""Lion"""`  | false
  on_two_lines   | "\"Lyon\nLille\"" | false
  ditto          | `"`               | true
  never_closed   | `"Lyon`           | true
  never_opened   | `Lyon"`           | true
}

type Sheet = schedules | absences | meals

fn Sheet.header(self) -> Text {
  match self {
    :schedules => samples.schedules_header
    :absences => samples.absences_header
    :meals => samples.meals_header
  }
}

fn Sheet.row(self, number: Int, cell: Str) -> Text {
  match self {
    :schedules => "E{number},{cell},2027-01-01,,off,09:00-17:00,,,,,,\n"
    :absences => "E1,2027-05-03,2027-05-03,day,{cell}\n"
    :meals => "E1,2027-05-03,{cell}\n"
  }
}

// Writes a file with a row for each cell, and counts those that are read, or none if it's refused.
fn rows_read(sheet: Sheet, cells: [Typed], separator: Str, line_ending: Str) -> Int? {
  var text = sheet.header()
  for index, typed in cells { text.add(sheet.row(index, typed.cell)) }
  count_rows(sheet, text.replace(",", separator).replace("\n", line_ending)) catch _ { none }
}

fn count_rows(sheet: Sheet, text: Str) -> Int {
  if sheet == :schedules { return Schedules.read(text).employees().size }

  var company = samples.company(samples.ana)
  if sheet == :absences { company.add_absences(text) } else { company.add_meals(text) }
  company.records_of("E1").absences.size + company.records_of("E1").meals.size
}

test "every row is read, unless the file has a stray quote and is refused" (cells: [Typed; 3]) {
  match rows_read(each(Sheet.all), cells, each(",", ";"), each("\n", "\r\n")) {
    some(count) => expect count == cells.size
    none => expect cells.any(typed => typed.is_stray)
  }
}

test "a file is read with either separator, whatever is in an extra column" {
  sheet = each(Sheet.all)
  separator = each(",", ";")
  other = each(",", ";", "|", "\t").replace(separator, " ")
  extra = "a{other}".repeat(each(1, 20))
  text = (sheet.header() + sheet.row(1, "Lyon")).replace(",", separator)
  expect count_rows(sheet, text.replace("\n", "{separator}{extra}\n")) == 1
}
