// The files of a small company, for all the tests. February and March 2027 both start on a Monday.
import json { Json }
import time
import ./company { Company }
import ./policy { Policy }
import ./records { Records }
import ./schedules { Schedules }

pub fn month(number: time.Month) -> time.YearMonth { time.YearMonth { year: 2027, month: number } }
pub fn may(day: time.Day) -> time.Date { time.Date { year: 2027, month: 5, day } }

// An entry for `rules`, as it's typed, so that it can hold a mistake.
pub data RulesEntry {
  from: Text = "2027-01-01",
  meal_breaks: List<Text> = ["12:30-13:30"],
  minutes_each_side: Int = 30,
  midday: Text = "13:00",
  half_days: Text = "no_voucher",
  half_day_minutes: Int = 180,
}

RulesEntry is Json

pub fn rules_file(first_month: Str, entries: [RulesEntry]) -> Text {
  listed = entries.map(entry => json.encode(entry)).join(", ")
  "\{\"first_month\": \"{first_month}\", \"rules\": [{listed}]}"
}

pub const rules = rules_file("2027-02", [RulesEntry {}])

// The rules of example/, which have a meal break at night too.
pub const example_entry = RulesEntry {
  meal_breaks: ["12:30-13:30", "01:00-02:00"],
  midday: "12:30",
  half_days: "if_into_meal_break",
}

pub const example_rules = rules_file("2027-02", [example_entry])

// An entry for `prices`.
pub fn price(from: Str, value: Str, employer: Str) -> Text {
  "\{\"from\": \"{from}\", \"value\": \"{value}\", \"employer\": \"{employer}\"}"
}

pub const ten_euros = price("2027-02", "10.00", "6.00")

// The same first month and rules, with these prices in place of any that the file had.
pub fn with_prices(rules_json: Str, prices: [Text]) -> Text {
  (before, some(after)) = rules_json.cut_text(`"rules":`) else panic("the file has rules")
  (first_month, _) = before.cut_text(`"prices":`)
  "{first_month}\"prices\": [{prices.join(", ")}], \"rules\":{after}"
}

pub const schedules_header = "employee,name,from,until,holidays,mon,tue,wed,thu,fri,sat,sun\n"
pub const absences_header = "employee,from,until,part,reason\n"
pub const meals_header = "employee,date,note\n"
pub const receipts_header = "employee,date,time,note\n"  // for a meals.csv that has times
pub const extra_shifts_header = "employee,date,hours,note\n"

// Ana works from Monday to Friday, and Luc on Mondays.
pub const ana = "E1,Ana,2027-01-01,,off" + ",09:00-12:30 13:30-17:00".repeat(5) + ",,\n"
pub const luc = "E2,Luc,2027-01-01,,off,09:00-17:00,,,,,,\n"

// The people of example/. Karim works every other Friday, and Zoé three nights a week.
pub const amelie = "E1,Amélie Roux,2024-09-02,,off" + ",09:00-12:30 13:30-17:00".repeat(5) + ",,\n"

pub const karim = "E2,Karim Benali,2026-01-05,,off,"
  + "09:00-17:00,09:00-17:00,08:00-12:00,09:00-17:00,08:00-13:00/off,,\n"

pub const zoe = "E3,Zoé Martin,2025-03-03,,worked,22:00-06:00,22:00-06:00,22:00-06:00,,,,\n"

// The rows are given without their headers.
pub fn company(
  schedules: Str,
  absences: Str = "",
  meals: Str = "",
  rules_json: Str = rules,
) -> Company {
  var made = Company.new(Policy.read(rules_json), Schedules.read(schedules_header + schedules))
  made.add_absences(absences_header + absences)
  made.add_meals(meals_header + meals)
  made
}

// The rows of E1 in these two files, which are given with their headers.
pub fn read_records(absences: Str, meals: Str = meals_header) -> Records {
  var made = company(ana)
  made.add_absences(absences)
  made.add_meals(meals)
  made.records_of("E1")
}
