fn hours_of(text: Str) -> List<Hours> {
  text.words().map(word => Hours.read(word) else panic("the test has bad hours"))
}

fn company(half_days: HalfDays = :no_voucher, meal_breaks: Str = "12:30-13:30") -> Rules {
  Rules {
    from: time.Date { year: 2027, month: 1, day: 1 },
    meal_breaks: hours_of(meal_breaks),
    minutes_each_side: 30,
    midday: ClockTime { minute: 780 },
    half_days,
    half_day_minutes: 180,
  }
}

fn day(scheduled: Str, absent: Str = "") -> Facts {
  presence = Presence {
    scheduled: hours_of(scheduled).map(hours => hours.on_day(0)),
    absent: hours_of(absent).map(hours => hours.on_day(0)),
  }

  Facts { presence }
}

test "a day earns a voucher with enough work on each side of the break" {
  expect company().judge(day("09:00-12:30 13:30-17:00")) == :around_meal_break
  expect company().judge(day("12:00-14:00")) == :around_meal_break
  expect company().judge(day(each("12:01-17:00", "09:00-13:59"))) == :half_day
}

test "an absence costs the voucher only if it leaves too little on one side" {
  expect company().judge(day("09:00-17:00", absent: "09:30-16:30")) == :around_meal_break
  expect company().judge(day("09:00-17:00", absent: "09:29-16:30")) == :half_day
  expect company().judge(day("09:00-17:00", absent: "08:00-14:00 13:00-18:00")) == :absent
}

test "half days follow the company's choice" {
  expect company(:no_voucher).judge(day("08:00-13:00")) == :half_day
  expect company(:if_into_meal_break).judge(day("08:00-12:31")) == :half_day_earned
  expect company(:if_into_meal_break).judge(day(each("08:00-12:30", "13:30-18:00"))) == :half_day
  expect company(:voucher).judge(day("08:00-11:00")) == :half_day_earned
  expect company(:voucher).judge(day("08:00-10:59")) == :half_day
}

test "a night shift meets the next day's meal break" {
  expect company(meal_breaks: "01:00-02:00").judge(day("22:00-06:00")) == :around_meal_break
  expect company().judge(day("22:00-06:00")) == :half_day
}

test "a reimbursed meal earns nothing, even on a day that spans two breaks" {
  facts = Facts { ..day("08:00-23:00"), is_reimbursed: true }
  expect company(each(HalfDays.all), "12:30-13:30 19:00-20:00").judge(facts) == :reimbursed
}

test "a day with no hours says why" {
  expect company(:voucher).judge(day("")) == :not_scheduled
  expect company(:voucher).judge(Facts { ..day(""), is_holiday: true }) == :holiday
}

test "a day without work isn't put down to a reimbursed meal" {
  expect company().judge(Facts { ..day(""), is_reimbursed: true }) == :not_scheduled
  away = day("09:00-17:00", absent: "09:00-17:00")
  expect company().judge(Facts { ..away, is_reimbursed: true }) == :absent
}
