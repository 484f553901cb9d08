import ./samples { RulesEntry, extra_shifts_header, luc, may, receipts_header }

// A half day earns a voucher from 4 May.
const two_rules = samples.rules_file("2027-05", [
  RulesEntry { from: "2027-05-01" },
  RulesEntry { from: "2027-05-04", half_days: "voucher" },
])

const office = "E1,Ana,2027-01-01,,off" + ",09:00-17:00".repeat(5) + ",,\n"

test "each day is judged by the rules of its date, and says why" {
  company = samples.company(
    office,
    absences: "E1,2027-05-03,2027-05-04,morning,RTT",
    meals: "E1,2027-05-05,client lunch",
    rules_json: two_rules,
  )

  expect company.days("E1", may(2), may(7)) == [
    Day { date: may(2), outcome: :not_scheduled },
    Day { date: may(3), outcome: :half_day, note: "RTT morning" },
    Day { date: may(4), outcome: :half_day_earned, note: "RTT morning" },
    Day { date: may(5), outcome: :reimbursed, note: "client lunch" },
    Day { date: may(6), outcome: :holiday, note: "Ascension" },
    Day { date: may(7), outcome: :around_meal_break },
  ]
}

test "every row reaches its own employee" {
  company = samples.company(
    office + luc,
    absences: "E2,2027-05-03,2027-05-03,day,RTT",
    meals: "E1,2027-05-04,a\nE2,2027-05-04,b\nE1,2027-05-03,c",
  )

  expect company.records_of("E1").absences.is_empty()
  expect company.records_of("E2").absences.map(row => row.reason) == ["RTT"]
  expect company.records_of("E1").meals.map(row => row.note) == ["a", "c"]
  expect company.records_of("E2").meals.map(row => row.note) == ["b"]
}

// Each lasts from the hour `start` to the hour `end`, pauses and all, and earns a voucher from 4
// May.
table SampleShift | text: Str                 | start: Int | end: Int {
  off             | "off"                     | 0          | 0
  small_hours     | "00:00-06:00"             | 0          | 6
  morning         | "06:00-14:00"             | 6          | 14
  evening         | "18:00-00:00"             | 18         | 24
  split_night     | "21:00-01:00 02:00-06:00" | 21         | 30
}

// Which of Monday 10 and Tuesday 11 May earn a voucher. The shifts are Sunday's, and theirs.
fn vouchers_after(shifts: [SampleShift; 3], receipts: Str) -> List<Bool> {
  row = "E1,Ana,2027-01-01,,off,{shifts[1].text},{shifts[2].text},,,,,{shifts[0].text}"
  var company = samples.company(row, rules_json: two_rules)
  company.add_meals(receipts_header + receipts)
  company.days("E1", may(10), may(11)).map(day => day.outcome.earns)
}

test "a receipt costs the voucher of the shift that it falls in, and never two" {
  shifts = [each(SampleShift.all), each(SampleShift.all), each(SampleShift.all)]
  if shifts[2] != :off and 24 + shifts[2].start < shifts[1].end {
    expect vouchers_after(shifts, "") fails OverlappingShifts(_)
    return
  }

  due = vouchers_after(shifts, "").count(earns => earns)
  for day in 0..3 {
    for minute in [0, 90, 359, 360, 839, 1260, 1439] {
      receipt = "E1,{may(10 + day)},{(minute / 60).zero_pad(2)}:{(minute % 60).zero_pad(2)},depot"
      vouchers = vouchers_after(shifts, receipt)
      expect vouchers.count(earns => earns) >= due - 1
      for counted, shift in shifts[1..] {
        is_during = shift.start * 60 <= (day - counted) * 24 * 60 + minute < shift.end * 60
        if is_during { expect not vouchers[counted] }
      }
    }
  }
}

// A shift on Monday 10 or Tuesday 11 May, and an extra one that repeats it under the other date.
table Repeat      | usual: Str                 | extra: Str {
  after_midnight  | "22:00-06:00,"             | "2027-05-11,00:00-06:00"
  after_the_pause | "21:00-01:00 02:00-06:00," | "2027-05-11,02:00-06:00"
  with_more_work  | "22:00-06:00,"             | "2027-05-11,05:59-14:00"
  small_hours     | ",00:00-06:00"             | "2027-05-10,23:59-06:00"
  morning         | ",06:00-14:00"             | "2027-05-10,22:00-14:00"
}

test "a shift that a meal cancelled doesn't regain its voucher by being repeated" {
  repeat = each(Repeat.all)
  var company = samples.company("E1,Ana,2027-01-01,,off,{repeat.usual},,,,,", rules_json: two_rules)
  clock = each("", "00:00", "01:30", "05:59", "06:00", "12:00", "23:00", "23:59")
  company.add_meals(receipts_header + "E1,{may(each(10, 11))},{clock},depot")
  is_cancelled = company.days("E1", may(10), may(11)).all(day => not day.outcome.earns)
  if not is_cancelled { return }

  company.add_extra_shifts(extra_shifts_header + "E1,{repeat.extra},cover")
  expect company.days("E1", may(10), may(11)) fails OverlappingShifts { cause: :extra(_), .. }
}
