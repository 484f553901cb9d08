// One employee's vouchers, from order to order.
import time
import ./entitlement { Outcome }
import ./price { Euros, Price }
import ./voucher {
  Voucher, cents_settled, count_settled, refund_earliest, settle_latest, vouchers_at,
}

// The note is what the company's files say about the day, such as the reason for an absence.
pub data Day { date: time.Date, outcome: Outcome, note: Text = "" }

// What a day is worth as a change: it's either granted or taken back.
pub fn Day.change(self) -> Int {
  if @outcome.earns { 1 } else { -1 }
}

// One employee's part of one order.
pub data Settlement {
  changes: List<Day>,    // the days that are granted or taken back
  carried_in: Size,      // still to be recovered before this order
  vouchers: Size,        // to be ordered
  carried_out: Size,     // still to be recovered after it
  settled: Int = 0,      // settled on the payslip, or if negative, refunded there
  repayment: Euros = 0,  // for those, and negative for a refund
}

// How many of these changes grant a day from before the order's month.
pub fn count_given_back(changes: [Day], month: time.YearMonth) -> Int {
  changes.count(day => day.date < month.first_day() and day.outcome.earns)
}

// Which rule an employee's payslip follows.
pub type Standing =
  | left                            // they settle what they owe, or are refunded what they're due
  | staying(month: time.YearMonth)  // they're refunded for the days that this month gives back
  | off_payslip                     // a saved line that neither settles nor refunds

// What an order that has a price means for one employee.
pub data Terms {
  price: Price,
  first_price: Price,  // at which the vouchers from orders with no price count
  standing: Standing,
}

pub type Account {
  pub readonly granted: Set<time.Date> = Set(),
  pub readonly ordered: Size = 0,
  pub readonly to_recover: Size = 0,
  pub readonly settled: Size = 0,
  pub readonly repaid: Euros = 0,  // all the repayments, less the refunds

  // Each voucher that was ordered. It's empty until the employee is on an order that has a price.
  pub readonly priced: List<Voucher> = [],
}
  // All that was ever ordered, less what's still owed and what stands settled, is one voucher for
  // each day that's granted.
  claim @ordered - @to_recover - @settled == @granted.size

  // The repayments less the refunds are the employer's share of the vouchers that stand settled.
  claim @repaid.units == cents_settled(@priced) and @settled == count_settled(@priced)
  claim @priced.size <= @ordered

  // So nobody gets back more than they paid.
  claim @priced.all(each => each.employer_share > 0) and @repaid >= 0

pub fn Account.new() -> Account { Account {} }

pub fn is_in_order(days: [Day]) -> Bool {
  every i in 1..days.size { days[i - 1].date < days[i].date }
}

// There's one day for each date from `first` to `last`, in order.
pub spec fn are_all_dates(days: [Day], first: time.Date, last: time.Date) -> Bool {
  (every i in 1..days.size { days[i - 1].date < days[i].date })
    and every date: time.Date { days.any(day => day.date == date) == (first <= date <= last) }
}

// There's a voucher for each of these days that earns one, and for nothing else.
pub spec fn Account.is_square_with(self, days: [Day]) -> Bool {
  @ordered - @to_recover - @settled == days.count(day => day.outcome.earns)
    and days.all(day => @granted.has(day.date) == day.outcome.earns)
}

// All the vouchers so far, once `settled` more have been settled, or refunded if that's negative.
spec fn Account.after_payslip(self, first_price: Price, settled: Int) -> [Voucher] {
  all = @priced + vouchers_at(first_price, @ordered - @priced.size)
  if settled > 0 { return voucher.with_latest_settled(all, settled) }
  if settled < 0 { voucher.with_earliest_undone(all, -settled) } else { all }
}

// A leaver carries nothing out, and is ordered nothing while a voucher stands settled. Nobody else
// settles, and their refund is the least of their days given back, what they would otherwise be
// ordered, and what stands settled.
spec fn Settlement.is_right_payslip(self, account: Account, terms: Terms?) -> Bool {
  known = terms else return @settled == 0 and @repayment == 0
  is_right_number = match known.standing {
    :left => @carried_out == 0
      and account.settled + @settled >= 0
      and (@vouchers == 0 or account.settled + @settled == 0)
    :staying(month) => {
      given_back = @changes.count(day => day.date < month.first_day() and day.outcome.earns)
      otherwise = max(@changes.sum(day => day.change()) - @carried_in, 0)
      @settled == -min(min(given_back, otherwise), account.settled)
    }
    :off_payslip => return @settled == 0 and @repayment == 0
  }

  is_right_number
    and account.repaid.units + @repayment.units
      == cents_settled(account.after_payslip(known.first_price, @settled))
}

// The settlement is what these days and terms call for, from this account.
pub spec fn Settlement.is_due(self, account: Account, days: [Day], terms: Terms?) -> Bool {
  @changes == days.filter(day => day.outcome.earns != account.granted.has(day.date))
    and @carried_in == account.to_recover
    and @vouchers - @carried_out - @settled == @changes.sum(day => day.change()) - @carried_in
    and (@vouchers == 0 or @carried_out == 0)
    and @is_right_payslip(account, terms)
}

// The account has moved by this settlement, and by nothing else.
pub spec fn Settlement.leads(self, from: Account, to: Account, terms: Terms?) -> Bool {
  to.ordered == from.ordered + @vouchers
    and to.to_recover == @carried_out
    and to.settled == from.settled + @settled
    and to.repaid.units == from.repaid.units + @repayment.units
    and to.priced == match terms {
      some(known) =>
        from.after_payslip(known.first_price, @settled) + vouchers_at(known.price, @vouchers)
      none => from.priced
    }
    and @changes.all(day => to.granted.has(day.date) == day.outcome.earns)
    and every date: time.Date {
      @changes.any(day => day.date == date) or to.granted.has(date) == from.granted.has(date)
    }
}

// Brings the account into line with what's now known about these days. An order with no price has
// no terms.
pub fn Account.settle(edit self, days: [Day], terms: Terms? = none) -> Settlement {
  require is_in_order(days)

  // Each of these days now has a voucher if it earns one, and no other day is touched.
  claim every day in days { @granted.has(day.date) == day.outcome.earns }
  claim every date: time.Date {
    days.any(day => day.date == date) or @granted.has(date) == (old @granted).has(date)
  }

  // The changes are exactly the days that differ, and they explain the number.
  claim result.changes == days.filter(day => day.outcome.earns != (old @granted).has(day.date))
  claim is_in_order(result.changes)
  claim result.vouchers - result.carried_out - result.settled
    == result.changes.sum(day => day.change()) - result.carried_in

  // Nothing is ordered while something is owed, and nothing is carried that could be recovered now.
  claim result.vouchers == 0 or result.carried_out == 0
  claim result.carried_in == old @to_recover and result.carried_out == @to_recover
  claim @ordered == old @ordered + result.vouchers

  // The same, in the words that the ledger's claims use.
  claim result.is_due(old self, days, terms), result.leads(old self, self, terms)

  var changes = List<Day>()
  for at, day in days {
    invariant every done in days[..at] { @granted.has(done.date) == done.outcome.earns }
    invariant every date: time.Date {
      days[..at].any(done => done.date == date) or @granted.has(date) == (old @granted).has(date)
    }

    invariant changes
      == days[..at].filter(done => done.outcome.earns != (old @granted).has(done.date))
    invariant is_in_order(changes)
    invariant @granted.size == (old @granted).size + changes.sum(done => done.change())

    prove every done in days[..at] { done.date < day.date }
    is_changed = if day.outcome.earns {
      @granted.add(day.date)
    } else {
      @granted.swap_remove(day.date)
    }

    if is_changed { changes.push(day) }
  }

  carried_in = @to_recover
  due = @granted.size - @ordered + @settled

  settled = match terms?.standing {
    some(:left) => max(-due, -@settled)
    some(:staying(month)) => -min(min(count_given_back(changes, month), max(due, 0)), @settled)
    some(:off_payslip) | none => 0
  }

  balance = due + settled
  vouchers = max(balance, 0)

  var repayment: Euros = 0
  if terms is some(known) {
    voucher.add(edit @priced, known.first_price, @ordered - @priced.size)
    if settled > 0 { repayment = settle_latest(edit @priced, settled) }
    if settled < 0 { repayment = -refund_earliest(edit @priced, -settled) }
    voucher.add(edit @priced, known.price, vouchers)
  }

  @ordered += vouchers
  @to_recover = max(-balance, 0)
  @settled += settled
  @repaid += repayment
  Settlement { changes, carried_in, vouchers, carried_out: @to_recover, settled, repayment }
}
