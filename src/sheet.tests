// schedules.csv is read by Python. Some of these tests see that it's read like the other files.
import ./company { UnknownEmployee }
import ./hours { ClockTime }
import ./samples {
  absences_header, extra_shifts_header, meals_header, read_records, receipts_header,
  schedules_header,
}
import ./schedules { Schedules }

test "a stray quote or a lost line ending can't hide a reimbursed meal" {
  first = each("E1,2027-01-05,\"Lyon\n", "E1,2027-01-05,Lyon", "E1,2027-01-05,Lyon\r")
  expect read_records(
    absences_header,
    meals_header + "{first}E1,2027-01-06,Lille\n",
  ) fails csv.ParseError { line: 2, .. }
}

test "a stray quote in the header can't hide the first row" {
  meals = "employee,date,note,\"town\nE1,2027-01-05,client,Lyon\"\n"
  expect read_records(absences_header, meals) fails SwallowedRows { line: 1 }
}

test "mistakes are refused" {
  expect read_records(each("", "E1,2027-01-05,2027-01-06,day,\n")) fails BadHeader { .. }
  expect read_records("E1,2027-01-05,2027-01-05,day,\n") fails csv.ParseError { line: 1, .. }
  expect read_records(absences_header + "E2,2027-01-05,2027-01-05,day,") fails UnknownEmployee {
    line: 2,
    ..,
  }

  expect read_records(absences_header + "E1,2027-01-05,2027-01-04,day,") fails csv.RecordError {
    line: 2,
    ..,
  }

  expect read_records(absences_header + "E1,2027-01-05,,day,") fails csv.RecordError {
    column: "until",
    ..,
  }

  expect read_records(absences_header + "E1,2027-01-05,2027-01-05,noon,") fails csv.RecordError {
    column: "part",
    ..,
  }
}

test "a meal's time may be left blank, and its column is the only one that may be left out" {
  meals = receipts_header + "E1,2027-01-05,{each("", " ", `""`)},\nE1,2027-01-05, 00:00 ,"
  expect read_records(absences_header, meals).meals.map(meal => meal.time)
    == [none, ClockTime { minute: 0 }]
  expect read_records(absences_header, "employee,date,time\n") fails BadHeader {
    columns: ["employee", "date", "note"],
  }
}

// What a person may type as a name, a reason or a note.
table Typed      | cell: Str         | is_stray: Bool {
  nothing        | ""                | false
  plain          | "Lyon"            | false
  with_separator | `"Lyon, Lille"`   | false
  with_quotes    | `"the ""Lion"""`  | false
  on_two_lines   | "\"Lyon\nLille\"" | false
  ditto          | `"`               | true
  never_closed   | `"Lyon`           | true
  never_opened   | `Lyon"`           | true
}

type Sheet = schedules | absences | meals | extra_shifts

fn Sheet.header(self) -> Text {
  match self {
    :schedules => schedules_header
    :absences => absences_header
    :meals => meals_header
    :extra_shifts => extra_shifts_header
  }
}

fn Sheet.row(self, number: Int, cell: Str) -> Text {
  match self {
    :schedules => "E{number},{cell},2027-01-01,,off,09:00-17:00,,,,,,\n"
    :absences => "E1,2027-05-03,2027-05-03,day,{cell}\n"
    :meals => "E1,2027-05-03,{cell}\n"
    :extra_shifts => "E1,2027-05-03,09:00-17:00,{cell}\n"
  }
}

// Writes a file with a row for each cell, and counts those that are read, or none if it's refused.
fn rows_read(sheet: Sheet, cells: [Typed], separator: Str, line_ending: Str) -> Int? {
  var text = sheet.header()
  for index, typed in cells { text.add(sheet.row(index, typed.cell)) }
  count_rows(sheet, text.replace(",", separator).replace("\n", line_ending)) catch _ { none }
}

fn count_rows(sheet: Sheet, text: Str) -> Int {
  if sheet == :schedules { return Schedules.read(text).employees().size }

  var company = samples.company(samples.ana)
  match sheet {
    :absences => company.add_absences(text)
    :meals => company.add_meals(text)
    else => company.add_extra_shifts(text)
  }

  rows = company.records_of("E1")
  rows.absences.size + rows.meals.size + rows.extra_shifts.size
}

test "every row is read, unless the file has a stray quote and is refused" (cells: [Typed; 3]) {
  match rows_read(each(Sheet.all), cells, each(",", ";"), each("\n", "\r\n")) {
    some(count) => expect count == cells.size
    none => expect cells.any(typed => typed.is_stray)
  }
}

test "a file is read with either separator, whatever is in an extra column" {
  sheet = each(Sheet.all)
  separator = each(",", ";")
  other = each(",", ";", "|", "\t").replace(separator, " ")
  extra = "a{other}".repeat(each(1, 20))
  text = (sheet.header() + sheet.row(1, "Lyon")).replace(",", separator)
  expect count_rows(sheet, text.replace("\n", "{separator}{extra}\n")) == 1
}

test "whatever character is around an id, the same cell is the same employee in every file" {
  var schedules = "", absences = "", meals = "", extra_shifts = ""

  // Unicode's last space is U+3000. U+FEFF only looks like one.
  codes = List.filled_by(0x3002, code => u32(code)) + [0xfeff]
  for code in codes {
    padding = "{Char.of(code) else panic("it's a character")}".replace(`"`, `""`)
    cell = "\"{padding} {padding}E{code}{padding}\""
    schedules.add("{cell},{code},2027-01-01,,off,,,,,,,\n")
    absences.add("{cell},2027-05-03,2027-05-03,day,{code}\n")
    meals.add("{cell},2027-05-03,{code}\n")
    extra_shifts.add("{cell},2027-05-03,09:00-17:00,{code}\n")
  }

  var company = samples.company(schedules, absences, meals)
  company.add_extra_shifts(extra_shifts_header + extra_shifts)
  expect company.employees.size == codes.size
  for employee in company.employees {
    expect company.records_of(employee.id).absences.map(row => row.reason) == [employee.name]
    expect company.records_of(employee.id).meals.map(row => row.note) == [employee.name]
    expect company.records_of(employee.id).extra_shifts.map(row => row.note) == [employee.name]
  }
}

test "every file ignores the same spaces around its headings" {
  space = each(" ", "\u{a0}", "\u{202f}", "\u{1f}")
  separator = each(",", ";")
  sheet = each(Sheet.all)
  header = sheet.header().trim().split(',').map(name => "{space}{name}{space}").join(",")
  expect count_rows(sheet, "{header}\n{sheet.row(1, "Lyon")}".replace(",", separator)) == 1
}

test "a space after the heading `time` doesn't make it an extra column" {
  var company = samples.company(samples.ana)
  company.add_meals("employee,date,time\u{a0},note\nE1,2027-05-03,01:15,depot")
  expect company.records_of("E1").meals[0].time is not none
}

test "however `time` is capitalized, a receipt keeps its time or the file is refused" {
  heading = "{each("t", "T")}{each("i", "I")}{each("m", "M")}{each("e", "E")}"
  cell = each("{heading}", " {heading}\u{a0}", "\"{heading}\"")
  blank_lines = each(0, 2)
  text = "\n".repeat(blank_lines) + each(
    "employee,date,{cell},note\nE1,2027-05-03,01:15,depot",
    "{cell};employee;date;note\n01:15;E1;2027-05-03;depot",
  )

  var company = samples.company(samples.ana)
  company.add_meals(text) catch e {
    expect heading != "time"
    expect "{e}" == "line {blank_lines + 1}: the heading {heading} has capitals, so write time"
    return
  }

  expect company.records_of("E1").meals.map(meal => meal.time?.minute) == [75]
}

test "other extra columns are ignored, and so is `Time` in the other files" {
  sheet = each(Sheet.all)
  heading = each("Times", "Time paid", "Note", "Employee", "Time")
  text =
    sheet.header().replace("\n", ",time,{heading}\n") + sheet.row(1, "Lyon").replace("\n", ",,x\n")
  count: Int? = count_rows(sheet, text) catch _ { none }
  expect count == if sheet == :meals and heading == "Time" { none } else { some(1) }
}
