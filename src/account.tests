// Makes a day of January for each character: x earns a voucher, and a dot doesn't.
fn days(pattern: Str) -> List<Day> {
  List.filled_by(pattern.size, index => Day {
    date: time.Date { year: 2027, month: 1, day: index + 1 },
    outcome: if pattern[index] == 'x' { :around_meal_break } else { :absent },
  })
}

fn Account.order(edit self, pattern: Str) -> (Int, Int) {
  settlement = @settle(days(pattern))
  (settlement.vouchers, settlement.carried_out)
}

test "a late absence is taken from the next order, once" {
  var account = Account.new()
  expect account.order("xxx") == (3, 0)
  expect account.order("x.xxxx") == (2, 0)
  expect account.order("x.xxxxxxx") == (3, 0)
}

test "an excess is carried until it has all been recovered" {
  var account = Account.new()
  expect account.order("xxxxx") == (5, 0)
  expect account.order(".....x") == (0, 4)
  expect account.order(".....x..") == (0, 4)
  expect account.order(".....x..xxx") == (0, 1)
  expect account.order(".....x..xxxxxx") == (2, 0)
}

test "an absence that's withdrawn gives the voucher back" {
  var account = Account.new()
  expect account.order("xx") == (2, 0)
  expect account.order("..") == (0, 2)
  expect account.order("xxx") == (1, 0)
}

test "days that offset each other are both listed" {
  var account = Account.new()
  _ = account.order("x.x")
  settlement = account.settle(days(".xx"))
  expect settlement.vouchers == 0 and settlement.changes == days(".x")
}
