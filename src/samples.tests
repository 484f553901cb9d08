// A small company for the tests. February and March 2027 both start on a Monday.
import time
import ./company { Company }
import ./policy { Policy }
import ./schedules { Schedules }

pub const rules = `
  {"first_month": "2027-02", "rules": [
    {"from": "2027-01-01", "meal_breaks": ["12:30-13:30"], "minutes_each_side": 30,
     "midday": "13:00", "half_days": "no_voucher", "half_day_minutes": 180}]}
  `

// An entry for `prices`.
pub fn price(from: Str, value: Str, employer: Str) -> Text {
  "\{\"from\": \"{from}\", \"value\": \"{value}\", \"employer\": \"{employer}\"}"
}

pub fn with_prices(rules_json: Str, prices: [Text]) -> Text {
  rules_json.replace(`"rules":`, "\"prices\": [{prices.join(", ")}], \"rules\":")
}

pub const schedules_header = "employee,name,from,until,holidays,mon,tue,wed,thu,fri,sat,sun\n"
pub const absences_header = "employee,from,until,part,reason\n"
pub const meals_header = "employee,date,note\n"
pub const extra_shifts_header = "employee,date,hours,note\n"

// Ana works from Monday to Friday, and Luc on Mondays.
pub const ana = "E1,Ana,2027-01-01,,off" + ",09:00-12:30 13:30-17:00".repeat(5) + ",,\n"
pub const luc = "E2,Luc,2027-01-01,,off,09:00-17:00,,,,,,\n"

pub fn month(number: time.Month) -> time.YearMonth { time.YearMonth { year: 2027, month: number } }

pub fn company(
  schedules: Str,
  absences: Str = "",
  meals: Str = "",
  rules_json: Str = rules,
) -> Company {
  var made = Company.new(Policy.read(rules_json), Schedules.read(schedules_header + schedules))
  made.add_absences(absences_header + absences)
  made.add_meals(meals_header + meals)
  made
}
