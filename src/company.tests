const two_rules = `
  {"first_month": "2027-05", "rules": [
  {"from": "2027-05-01", "meal_breaks": ["12:30-13:30"], "minutes_each_side": 30,
   "midday": "13:00", "half_days": "no_voucher", "half_day_minutes": 180},
  {"from": "2027-05-04", "meal_breaks": ["12:30-13:30"], "minutes_each_side": 30,
   "midday": "13:00", "half_days": "voucher", "half_day_minutes": 180}]}
  `

const office = """
  employee,name,from,until,holidays,mon,tue,wed,thu,fri,sat,sun
  E1,Ana,2027-01-01,,off,09:00-17:00,09:00-17:00,09:00-17:00,09:00-17:00,09:00-17:00,,
  """

fn may(day: time.Day) -> time.Date { time.Date { year: 2027, month: 5, day } }

test "each day is judged by the rules of its date, and says why" {
  var company = Company.new(Policy.read(two_rules), Schedules.read(office))
  records.add_absences(
    edit company.records,
    "employee,from,until,part,reason\nE1,2027-05-03,2027-05-04,morning,RTT",
  )
  records.add_meals(edit company.records, "employee,date,note\nE1,2027-05-05,client lunch")

  expect company.days("E1", may(2), may(7)) == [
    Day { date: may(2), outcome: :not_scheduled },
    Day { date: may(3), outcome: :half_day, note: "RTT morning" },
    Day { date: may(4), outcome: :half_day_earned, note: "RTT morning" },
    Day { date: may(5), outcome: :reimbursed, note: "client lunch" },
    Day { date: may(6), outcome: :holiday, note: "Ascension" },
    Day { date: may(7), outcome: :around_meal_break },
  ]
}
