// Makes a day of January for each character: x earns a voucher, and a dot doesn't.
fn days(pattern: Str) -> List<Day> {
  List.filled_by(pattern.size, index => Day {
    date: time.Date { year: 2027, month: 1, day: index + 1 },
    outcome: if pattern[index] == 'x' { :around_meal_break } else { :absent },
  })
}

fn Account.order(edit self, pattern: Str) -> (Int, Int) {
  settlement = @settle(days(pattern), :staying, terms: none)
  (settlement.vouchers, settlement.carried_out)
}

test "a late absence is taken from the next order, once" {
  var account = Account.new()
  expect account.order("xxx") == (3, 0)
  expect account.order("x.xxxx") == (2, 0)
  expect account.order("x.xxxxxxx") == (3, 0)
}

test "an excess is carried until it has all been recovered" {
  var account = Account.new()
  expect account.order("xxxxx") == (5, 0)
  expect account.order(".....x") == (0, 4)
  expect account.order(".....x..") == (0, 4)
  expect account.order(".....x..xxx") == (0, 1)
  expect account.order(".....x..xxxxxx") == (2, 0)
}

test "an absence that's withdrawn gives the voucher back" {
  var account = Account.new()
  expect account.order("xx") == (2, 0)
  expect account.order("..") == (0, 2)
  expect account.order("xxx") == (1, 0)
}

test "days that offset each other are both listed" {
  var account = Account.new()
  _ = account.order("x.x")
  settlement = account.settle(days(".xx"), :staying, terms: none)
  expect settlement.vouchers == 0 and settlement.changes == days(".x")
}

// The vouchers ordered and settled, and the repayment, when the employer pays `share` of each. The
// first price's share was 1.00. In an order for February, the days that are granted are given back.
fn Account.order_at(
  edit self,
  share: Euros,
  has_left: Bool,
  pattern: Str,
  month: time.Month = 1,
) -> (Int, Int, Euros) {
  standing: Standing = if has_left { :left } else { :staying }
  price = Price { value: share * 2, employer: share }
  terms = Terms {
    month: time.YearMonth { year: 2027, month },
    price,
    first_price: Price { value: 2, employer: 1 },
  }

  settlement = @settle(days(pattern), standing, terms)
  (settlement.vouchers, settlement.settled, settlement.repayment)
}

test "a leaver repays their latest vouchers once, each at its own price" {
  var account = Account.new()
  expect account.order("xx") == (2, 0)
  expect account.order_at(5, has_left: false, "xxxx") == (2, 0, 0)
  expect account.order_at(6, has_left: false, "xxxxx") == (1, 0, 0)
  expect account.order_at(7, has_left: false, "xxx..") == (0, 0, 0)
  expect account.order_at(8, has_left: true, "x....") == (0, 4, 6 + 5 + 5 + 1)
  expect account.order_at(9, has_left: true, "x....") == (0, 0, 0)
}

test "a leaver is refunded their earliest vouchers, and only the rest is ordered" {
  var account = Account.new()
  _ = account.order_at(5, has_left: false, "xx")
  _ = account.order_at(6, has_left: false, "xxx")
  expect account.order_at(7, has_left: true, "...") == (0, 3, 16)
  expect account.order_at(7, has_left: true, "x..") == (0, -1, -5)
  expect account.order_at(8, has_left: true, "xxxx") == (1, -2, -11)
  expect account.order_at(9, has_left: true, "xx..") == (0, 2, 8 + 6)
}

test "a return's own days undo nothing that was settled, and it isn't repaid on leaving again" {
  var account = Account.new()
  _ = account.order_at(4, has_left: false, "x")
  _ = account.order_at(5, has_left: false, "xxx")
  expect account.order_at(6, has_left: true, "x..") == (0, 2, 10)
  expect account.order_at(7, has_left: false, "xx.x") == (2, 0, 0)
  expect account.order_at(8, has_left: true, "xx..") == (0, 1, 7)
  expect account.order_at(8, has_left: true, "xxx.") == (0, -1, -5)
  expect account.order_at(9, has_left: true, "....") == (0, 3, 7 + 5 + 4)
}

test "days that are given back refund the earliest vouchers, once any excess is recovered" {
  var account = Account.new()
  _ = account.order_at(4, has_left: false, "xxx")
  _ = account.order_at(5, has_left: false, "xxxxx")
  expect account.order_at(6, has_left: true, "xx...") == (0, 3, 5 + 5 + 4)
  expect account.order_at(7, has_left: false, "..x..", month: 2) == (0, 0, 0)
  expect account.order_at(7, has_left: false, "..xxx", month: 2) == (0, -1, -4)
  expect account.order_at(7, has_left: false, "xxxxxx", month: 2) == (1, -2, -10)
}
