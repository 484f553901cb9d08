// Why a draft can be posted, leaves every account square, and sells nobody a voucher too many.
part of ledger

proof fn posting_squares_an_account(
  before: Ledger,
  after: Ledger,
  order: Order,
  employee: Employee,
  days: List<Day>,
) {
  require before.is_next(order.month), order.leads(before, after)
  require are_all_dates(days, before.first_month.first_day(), order.month.last_day())
  require are_right_for(order.lines, employee, before, days, order.month, order.price)
  claim after.account(employee.id).is_square_with(days)

  was = before.account(employee.id)
  now = after.account(employee.id)

  // The recount covers every day that had a voucher, so none is left over from before.
  prove every date in was.granted { days.any(day => day.date == date) }
  if order.lines.first_where(line => line.employee == employee.id) is some(line) {
    standing = standing_of(employee, order.month)
    terms = before.terms(order.month, order.price)
    settling_squares_an_account(line.settlement, was, now, days, standing, terms)
  } else {
    one_voucher_for_each_day(now, days)
  }
}

proof fn settling_squares_an_account(
  settlement: Settlement,
  was: Account,
  now: Account,
  days: [Day],
  standing: Standing,
  terms: Terms?,
) {
  require days.all_distinct(day => day.date)
  require every date in was.granted { days.any(day => day.date == date) }
  require settlement.is_due(was, days, standing, terms), settlement.leads(was, now, terms)
  claim now.is_square_with(days)

  one_voucher_for_each_day(now, days)
}

proof fn one_voucher_for_each_day(account: Account, days: [Day]) {
  require days.all_distinct(day => day.date)
  require every day in days { account.granted.has(day.date) == day.outcome.earns }
  require every date in account.granted { days.any(day => day.date == date) }
  claim account.is_square_with(days)

  // There are no more days that earn than vouchers, and no more vouchers than days that earn.
  earned = days.filter(day => day.outcome.earns)
  pigeonhole(earned, day => day.date, account.granted.keys())
  pigeonhole(account.granted.keys(), date => date, earned.map(day => day.date))
}

proof fn refunds_come_before_vouchers(
  line: Line,
  was: Account,
  days: [Day],
  standing: Standing,
  terms: Terms,
) {
  require line.settlement.is_due(was, days, standing, terms)
  claim line.refunds_first(was, terms.month)

  // Only the days that are given back can raise an order above its own month's.
  changes = line.settlement.changes
  prove changes.sum(day => day.change())
    <= count_given_back(changes, terms.month) + line.earned(terms.month).size
}
