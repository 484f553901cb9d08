fn policy(first_month: Str, dates: [Str]) -> Text {
  rules = dates.map(date => """
    \{"from": "{date}", "meal_breaks": ["12:30-13:30"], "minutes_each_side": 30,
    "midday": "13:00", "half_days": "no_voucher", "half_day_minutes": 180}
    """)
  "\{\"first_month\": \"{first_month}\", \"rules\": [{rules.join(",")}]}"
}

test "the latest rules that have begun apply" {
  read = Policy.read(policy("2027-01", ["2027-01-01", "2027-03-15"]))
  expect read.rules_on(time.Date { year: 2026, month: 12, day: 31 }) is none
  expect read.rules_on(time.Date { year: 2027, month: 3, day: 14 }) == read.rules[0]
  expect read.rules_on(time.Date { year: 2027, month: 3, day: 15 }) == read.rules[1]
}

test "rules that leave a day uncovered, or cover one twice, are refused" {
  expect Policy.read(policy("2027-01", [])) fails json.Error { .. }
  expect Policy.read(policy("2027-01", ["2027-01-02"])) fails json.Error { .. }
  expect Policy.read(policy("2027-01", ["2027-01-01", "2027-01-01"])) fails json.Error { .. }
  expect Policy.read(policy("0000-01", ["0000-01-01"])) fails json.Error { .. }
}

test "a misspelled or impossible rule is refused" {
  good = policy("2027-01", ["2027-01-01"])
  (right, wrong) = each(("midday", "noon"), ("no_voucher", "no"), ("180", "0"), ("13:30", "12:30"))
  expect Policy.read(good.replace(right, wrong)) fails json.Error { .. }
}
