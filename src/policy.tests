import ./samples { RulesEntry, month, with_prices }

fn policy(first_month: Str, dates: [Str]) -> Text {
  samples.rules_file(first_month, dates.map(from => RulesEntry { from }))
}

test "the latest rules that have begun apply" {
  read = Policy.read(policy("2027-01", ["2027-01-01", "2027-03-15"]))
  expect read.rules_on(time.Date { year: 2026, month: 12, day: 31 }) is none
  expect read.rules_on(time.Date { year: 2027, month: 3, day: 14 }) == read.rules[0]
  expect read.rules_on(time.Date { year: 2027, month: 3, day: 15 }) == read.rules[1]
}

test "rules that leave a day uncovered, or cover one twice, are refused" {
  expect Policy.read(policy("2027-01", [])) fails json.Error { .. }
  expect Policy.read(policy("2027-01", ["2027-01-02"])) fails json.Error { .. }
  expect Policy.read(policy("2027-01", ["2027-01-01", "2027-01-01"])) fails json.Error { .. }
  expect Policy.read(policy("0000-01", ["0000-01-01"])) fails json.Error { .. }
}

test "a misspelled or impossible rule is refused" {
  good = policy("2027-01", ["2027-01-01"])
  (right, wrong) = each(("midday", "noon"), ("no_voucher", "no"), ("180", "0"), ("13:30", "12:30"))
  expect Policy.read(good.replace(right, wrong)) fails json.Error { .. }
}

fn priced(prices: [Text]) -> Policy { Policy.read(with_prices(samples.rules, prices)) }

test "each price applies from its month until the next one's" {
  read =
    priced([samples.price("2027-03", "10.00", "6.00"), samples.price("2027-05", "9.50", "4.75")])
  expect read.price_in(month(2)) is none
  expect read.price_in(month(each(3, 4))) == Price { value: 10, employer: 6 }
  expect read.price_in(month(each(5, 12))) == Price { value: 9.50, employer: 4.75 }
  expect each(priced([]), Policy.read(samples.rules)).price_in(month(3)) is none
}

test "a price's limits are exact to the cent" {
  (value, employer, is_good) = each(
    ("0.00", "0.00", false),
    ("0.01", "0.00", false),
    ("0.01", "0.01", false),
    ("0.02", "0.01", true),
    ("9.99", "4.99", false),
    ("9.99", "5.00", true),
    ("9.99", "5.99", true),
    ("9.99", "6.00", false),
    ("100.00", "50.00", true),
    ("100.00", "60.00", true),
    ("100.01", "55.00", false),
    ("10.00", "92233720368547758.07", false),
    ("92233720368547758.07", "50000000000000000.00", false),
  )
  found = priced([samples.price("2027-02", value, employer)]).prices.size catch _ { 0 }
  expect found == Int(is_good)
}

test "an amount is digits, a dot and two more digits, in quotes" {
  good = samples.price("2027-02", "1.00", "0.50")
  wrong = each("0.5", "0.500", ".50", "0,50", "+0.50", "-0.50", " 0.50", "0.50 ", "5.e-1", "", "1")
  expect priced([good.replace("0.50", wrong)]) fails json.Error { path: "prices[0].employer", .. }
  expect priced([
    good.replace(`"1.00"`, each("1.00", "null", "\"{"9".repeat(30)}.00\"")),
  ]) fails json.Error { path: "prices[0].value", .. }
}

test "prices that are out of order, misspelled or not a list are refused" {
  march = samples.price("2027-03", "10.00", "6.00")
  second = march.replace("2027-03", each("2027-03", "2027-02", "2027-4", "2027-04-01"))
  expect priced([march, second]) fails json.Error { .. }
  expect priced([march.replace("employer", "employee")]) fails json.Error { .. }
  expect Policy.read(
    with_prices(samples.rules, []).replace("[]", each("null", march))
  ) fails json.Error { .. }
}
