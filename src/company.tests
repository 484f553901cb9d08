import ./samples {
  RulesEntry, absences_header, extra_shifts_header, luc, may, meals_header, receipts_header,
  schedules_header,
}

// A half day earns a voucher from 4 May.
const two_rules = samples.rules_file("2027-05", [
  RulesEntry { from: "2027-05-01" },
  RulesEntry { from: "2027-05-04", half_days: "voucher" },
])

const office = "E1,Ana,2027-01-01,,off" + ",09:00-17:00".repeat(5) + ",,\n"

test "each day is judged by the rules of its date, and says why" {
  company = samples.company(
    office,
    absences: "E1,2027-05-03,2027-05-04,morning,RTT",
    meals: "E1,2027-05-05,client lunch",
    rules_json: two_rules,
  )

  expect company.days("E1", may(2), may(7)) == [
    Day { date: may(2), outcome: :not_scheduled },
    Day { date: may(3), outcome: :half_day, note: "RTT morning" },
    Day { date: may(4), outcome: :half_day_earned, note: "RTT morning" },
    Day { date: may(5), outcome: :reimbursed, note: "client lunch" },
    Day { date: may(6), outcome: :holiday, note: "Ascension" },
    Day { date: may(7), outcome: :around_meal_break },
  ]
}

test "every row reaches its own employee" {
  company = samples.company(
    office + luc,
    absences: "E2,2027-05-03,2027-05-03,day,RTT",
    meals: "E1,2027-05-04,a\nE2,2027-05-04,b\nE1,2027-05-03,c",
  )

  expect company.records_of("E1").absences.is_empty()
  expect company.records_of("E2").absences.map(row => row.reason) == ["RTT"]
  expect company.records_of("E1").meals.map(row => row.note) == ["a", "c"]
  expect company.records_of("E2").meals.map(row => row.note) == ["b"]
}

// What a person may type as a name, a reason or a note.
table Typed      | cell: Str         | is_stray: Bool {
  nothing        | ""                | false
  plain          | "Lyon"            | false
  with_separator | `"Lyon, Lille"`   | false
  with_quotes    | `"the ""Lion"""`  | false
  on_two_lines   | "\"Lyon\nLille\"" | false
  ditto          | `"`               | true
  never_closed   | `"Lyon`           | true
  never_opened   | `Lyon"`           | true
}

type Sheet = schedules | absences | meals | extra_shifts

fn Sheet.header(self) -> Text {
  match self {
    :schedules => schedules_header
    :absences => absences_header
    :meals => meals_header
    :extra_shifts => extra_shifts_header
  }
}

fn Sheet.row(self, number: Int, cell: Str) -> Text {
  match self {
    :schedules => "E{number},{cell},2027-01-01,,off,09:00-17:00,,,,,,\n"
    :absences => "E1,2027-05-03,2027-05-03,day,{cell}\n"
    :meals => "E1,2027-05-03,{cell}\n"
    :extra_shifts => "E1,2027-05-03,09:00-17:00,{cell}\n"
  }
}

// Writes a file with a row for each cell, and counts those that are read, or none if it's refused.
fn rows_read(sheet: Sheet, cells: [Typed], separator: Str, line_ending: Str) -> Int? {
  var text = sheet.header()
  for index, typed in cells { text.add(sheet.row(index, typed.cell)) }
  count_rows(sheet, text.replace(",", separator).replace("\n", line_ending)) catch _ { none }
}

fn count_rows(sheet: Sheet, text: Str) -> Int {
  if sheet == :schedules { return Schedules.read(text).employees().size }

  var company = samples.company(samples.ana)
  match sheet {
    :absences => company.add_absences(text)
    :meals => company.add_meals(text)
    else => company.add_extra_shifts(text)
  }

  rows = company.records_of("E1")
  rows.absences.size + rows.meals.size + rows.extra_shifts.size
}

test "every row is read, unless the file has a stray quote and is refused" (cells: [Typed; 3]) {
  match rows_read(each(Sheet.all), cells, each(",", ";"), each("\n", "\r\n")) {
    some(count) => expect count == cells.size
    none => expect cells.any(typed => typed.is_stray)
  }
}

test "a file is read with either separator, whatever is in an extra column" {
  sheet = each(Sheet.all)
  separator = each(",", ";")
  other = each(",", ";", "|", "\t").replace(separator, " ")
  extra = "a{other}".repeat(each(1, 20))
  text = (sheet.header() + sheet.row(1, "Lyon")).replace(",", separator)
  expect count_rows(sheet, text.replace("\n", "{separator}{extra}\n")) == 1
}

// Each lasts from the hour `start` to the hour `end`, pauses and all, and earns a voucher from 4
// May.
table Shift   | text: Str                 | start: Int | end: Int {
  off         | "off"                     | 0          | 0
  small_hours | "00:00-06:00"             | 0          | 6
  morning     | "06:00-14:00"             | 6          | 14
  evening     | "18:00-00:00"             | 18         | 24
  split_night | "21:00-01:00 02:00-06:00" | 21         | 30
}

// Which of Monday 10 and Tuesday 11 May earn a voucher. The shifts are Sunday's, and theirs.
fn vouchers_after(shifts: [Shift; 3], receipts: Str) -> List<Bool> {
  row = "E1,Ana,2027-01-01,,off,{shifts[1].text},{shifts[2].text},,,,,{shifts[0].text}"
  var company = samples.company(row, rules_json: two_rules)
  company.add_meals(receipts_header + receipts)
  company.days("E1", may(10), may(11)).map(day => day.outcome.earns)
}

test "a receipt costs the voucher of the shift that it falls in, and never two" {
  shifts = [each(Shift.all), each(Shift.all), each(Shift.all)]
  if shifts[2] != :off and 24 + shifts[2].start < shifts[1].end {
    expect vouchers_after(shifts, "") fails OverlappingShifts(_)
    return
  }

  due = vouchers_after(shifts, "").count(earns => earns)
  for day in 0..3 {
    for minute in [0, 90, 359, 360, 839, 1260, 1439] {
      receipt = "E1,{may(10 + day)},{(minute / 60).zero_pad(2)}:{(minute % 60).zero_pad(2)},depot"
      vouchers = vouchers_after(shifts, receipt)
      expect vouchers.count(earns => earns) >= due - 1
      for counted, shift in shifts[1..] {
        is_during = shift.start * 60 <= (day - counted) * 24 * 60 + minute < shift.end * 60
        if is_during { expect not vouchers[counted] }
      }
    }
  }
}

test "whatever character is around an id, the same cell is the same employee in every file" {
  var schedules = "", absences = "", meals = "", extra_shifts = ""

  // Unicode's last space is U+3000. U+FEFF only looks like one.
  codes = List.filled_by(0x3002, code => u32(code)) + [0xfeff]
  for code in codes {
    padding = "{Char.of(code) else panic("it's a character")}".replace(`"`, `""`)
    cell = "\"{padding} {padding}E{code}{padding}\""
    schedules.add("{cell},{code},2027-01-01,,off,,,,,,,\n")
    absences.add("{cell},2027-05-03,2027-05-03,day,{code}\n")
    meals.add("{cell},2027-05-03,{code}\n")
    extra_shifts.add("{cell},2027-05-03,09:00-17:00,{code}\n")
  }

  var company = samples.company(schedules, absences, meals)
  company.add_extra_shifts(extra_shifts_header + extra_shifts)
  expect company.employees.size == codes.size
  for employee in company.employees {
    expect company.records_of(employee.id).absences.map(row => row.reason) == [employee.name]
    expect company.records_of(employee.id).meals.map(row => row.note) == [employee.name]
    expect company.records_of(employee.id).extra_shifts.map(row => row.note) == [employee.name]
  }
}

test "every file ignores the same spaces around its headings" {
  space = each(" ", "\u{a0}", "\u{202f}", "\u{1f}")
  separator = each(",", ";")
  sheet = each(Sheet.all)
  header = sheet.header().trim().split(',').map(name => "{space}{name}{space}").join(",")
  expect count_rows(sheet, "{header}\n{sheet.row(1, "Lyon")}".replace(",", separator)) == 1
}

test "a space after the heading `time` doesn't make it an extra column" {
  var company = samples.company(samples.ana)
  company.add_meals("employee,date,time\u{a0},note\nE1,2027-05-03,01:15,depot")
  expect company.records_of("E1").meals[0].time is not none
}

// A shift on Monday 10 or Tuesday 11 May, and an extra one that repeats it under the other date.
table Repeat      | usual: Str                 | extra: Str {
  after_midnight  | "22:00-06:00,"             | "2027-05-11,00:00-06:00"
  after_the_pause | "21:00-01:00 02:00-06:00," | "2027-05-11,02:00-06:00"
  with_more_work  | "22:00-06:00,"             | "2027-05-11,05:59-14:00"
  small_hours     | ",00:00-06:00"             | "2027-05-10,23:59-06:00"
  morning         | ",06:00-14:00"             | "2027-05-10,22:00-14:00"
}

test "a shift that a meal cancelled doesn't regain its voucher by being repeated" {
  repeat = each(Repeat.all)
  var company = samples.company("E1,Ana,2027-01-01,,off,{repeat.usual},,,,,", rules_json: two_rules)
  clock = each("", "00:00", "01:30", "05:59", "06:00", "12:00", "23:00", "23:59")
  company.add_meals(receipts_header + "E1,{may(each(10, 11))},{clock},depot")
  is_cancelled = company.days("E1", may(10), may(11)).all(day => not day.outcome.earns)
  if not is_cancelled { return }

  company.add_extra_shifts(extra_shifts_header + "E1,{repeat.extra},cover")
  expect company.days("E1", may(10), may(11)) fails OverlappingShifts { clash: some(_), .. }
}

test "however `time` is capitalized, a receipt keeps its time or the file is refused" {
  heading = "{each("t", "T")}{each("i", "I")}{each("m", "M")}{each("e", "E")}"
  cell = each("{heading}", " {heading}\u{a0}", "\"{heading}\"")
  blank_lines = each(0, 2)
  text = "\n".repeat(blank_lines) + each(
    "employee,date,{cell},note\nE1,2027-05-03,01:15,depot",
    "{cell};employee;date;note\n01:15;E1;2027-05-03;depot",
  )

  var company = samples.company(samples.ana)
  company.add_meals(text) catch e {
    expect heading != "time"
    expect "{e}" == "line {blank_lines + 1}: the heading {heading} has capitals, so write time"
    return
  }

  expect company.records_of("E1").meals.map(meal => meal.time?.minute) == [75]
}

test "other extra columns are ignored, and so is `Time` in the other files" {
  sheet = each(Sheet.all)
  heading = each("Times", "Time paid", "Note", "Employee", "Time")
  text =
    sheet.header().replace("\n", ",time,{heading}\n") + sheet.row(1, "Lyon").replace("\n", ",,x\n")
  count: Int? = count_rows(sheet, text) catch _ { none }
  expect count == if sheet == :meals and heading == "Time" { none } else { some(1) }
}
