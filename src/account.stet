// One employee's vouchers, from order to order.
import time
import ./entitlement { Outcome }
import ./payslip { Balance, Standing, Terms }
import ./price { Euros, Price }
import ./voucher { Voucher, cents_settled, count_settled, vouchers_at }

// The note is what the company's files say about the day, such as the reason for an absence.
pub data Day { date: time.Date, outcome: Outcome, note: Text = "" }

// What a day is worth as a change: it's either granted or taken back.
pub fn Day.change(self) -> Int {
  if @outcome.earns { 1 } else { -1 }
}

// One employee's part of one order.
pub data Settlement {
  changes: List<Day>,    // the days that are granted or taken back
  carried_in: Size,      // still to be recovered before this order
  vouchers: Size,        // to be ordered
  carried_out: Size,     // still to be recovered after it
  settled: Int = 0,      // settled on the payslip, or if negative, refunded there
  repayment: Euros = 0,  // for those, and negative for a refund
}

// How many of these changes grant a day from before the order's month.
pub fn count_given_back(changes: [Day], month: time.YearMonth) -> Int {
  changes.count(day => day.date < month.first_day() and day.outcome.earns)
}

pub type Account {
  pub readonly granted: Set<time.Date> = Set(),
  pub readonly ordered: Size = 0,
  pub readonly to_recover: Size = 0,
  pub readonly settled: Size = 0,
  pub readonly repaid: Euros = 0,  // all the repayments, less the refunds

  // Each voucher that was ordered. It's empty until the employee is on an order that has a price.
  pub readonly priced: List<Voucher> = [],
}
  // All that was ever ordered, less what's still owed and what stands settled, is one voucher for
  // each day that's granted.
  claim @ordered - @to_recover - @settled == @granted.size

  // The repayments less the refunds are the employer's share of the vouchers that stand settled.
  claim @repaid.units == cents_settled(@priced) and @settled == count_settled(@priced)
  claim @priced.size <= @ordered

  // So nobody gets back more than they paid.
  claim @priced.all(each => each.employer_share > 0) and @repaid >= 0

pub fn Account.new() -> Account { Account {} }

pub fn is_in_order(days: [Day]) -> Bool {
  every i in 1..days.size { days[i - 1].date < days[i].date }
}

// There's one day for each date from `first` to `last`, in order.
pub spec fn are_all_dates(days: [Day], first: time.Date, last: time.Date) -> Bool {
  (every i in 1..days.size { days[i - 1].date < days[i].date })
    and every date: time.Date { days.any(day => day.date == date) == (first <= date <= last) }
}

// There's a voucher for each of these days that earns one, and for nothing else.
pub spec fn Account.is_square_with(self, days: [Day]) -> Bool {
  @ordered - @to_recover - @settled == days.count(day => day.outcome.earns)
    and days.all(day => @granted.has(day.date) == day.outcome.earns)
}

// All the vouchers so far, once `settled` more have been settled, or refunded if that's negative.
spec fn Account.after_payslip(self, first_price: Price, settled: Int) -> [Voucher] {
  all = @priced + vouchers_at(first_price, @ordered - @priced.size)
  if settled > 0 { return voucher.with_latest_settled(all, settled) }
  if settled < 0 { voucher.with_earliest_undone(all, -settled) } else { all }
}

// A leaver carries nothing out, and is ordered nothing while a voucher stands settled. Nobody else
// settles, and their refund is the least of their days given back, what they would otherwise be
// ordered, and what stands settled.
spec fn Settlement.obeys(
  self,
  standing: Standing,
  account: Account,
  month: time.YearMonth,
) -> Bool {
  match standing {
    :left => @carried_out == 0
      and account.settled + @settled >= 0
      and (@vouchers == 0 or account.settled + @settled == 0)
    :staying => {
      given_back = @changes.count(day => day.date < month.first_day() and day.outcome.earns)
      otherwise = max(@changes.sum(day => day.change()) - @carried_in, 0)
      @settled == -min(min(given_back, otherwise), account.settled)
    }
  }
}

// The changes explain the numbers. Nothing is ordered while something is owed, and the repayment is
// for just the vouchers that are settled or refunded.
spec fn Settlement.adds_up(self, account: Account, terms: Terms?) -> Bool {
  @carried_in == account.to_recover
    and @vouchers - @carried_out - @settled == @changes.sum(day => day.change()) - @carried_in
    and (@vouchers == 0 or @carried_out == 0)
    and match terms {
      some(known) => account.repaid.units + @repayment.units
        == cents_settled(account.after_payslip(known.first_price, @settled))
      none => @settled == 0 and @repayment == 0
    }
}

// The settlement is what a new order calls for, given these days and this account.
pub spec fn Settlement.is_due(
  self,
  account: Account,
  days: [Day],
  standing: Standing,
  terms: Terms?,
) -> Bool {
  @changes == days.filter(day => day.outcome.earns != account.granted.has(day.date))
    and @adds_up(account, terms)
    and if terms is some(known) { @obeys(standing, account, known.month) }
}

// The settlement may stand in a saved order. Each of its days is a real change, it adds up, and it
// obeys one of the two rules if it settles or refunds anything.
pub spec fn Settlement.follows(self, account: Account, terms: Terms?) -> Bool {
  @changes.all(day => day.outcome.earns != account.granted.has(day.date))
    and @adds_up(account, terms)
    and if terms is some(known) and @settled != 0 {
      @obeys(:left, account, known.month) or @obeys(:staying, account, known.month)
    }
}

// The account has moved by this settlement, and by nothing else.
pub spec fn Settlement.leads(self, from: Account, to: Account, terms: Terms?) -> Bool {
  to.ordered == from.ordered + @vouchers
    and to.to_recover == @carried_out
    and to.settled == from.settled + @settled
    and to.repaid.units == from.repaid.units + @repayment.units
    and to.priced == match terms {
      some(known) =>
        from.after_payslip(known.first_price, @settled) + vouchers_at(known.price, @vouchers)
      none => from.priced
    }
    and @changes.all(day => to.granted.has(day.date) == day.outcome.earns)
    and every date: time.Date {
      @changes.any(day => day.date == date) or to.granted.has(date) == from.granted.has(date)
    }
}

// Brings the account into line with what's now known about these days, for a new order. An order
// with no price has no terms.
pub fn Account.settle(edit self, days: [Day], standing: Standing, terms: Terms?) -> Settlement {
  require is_in_order(days)
  claim result.is_due(old self, days, standing, terms), result.leads(old self, self, terms)

  // Each of these days now has a voucher if it earns one.
  claim every day in days { @granted.has(day.date) == day.outcome.earns }

  // Once it's saved, it will be accepted.
  claim is_in_order(result.changes), result.follows(old self, terms)

  changes = days.filter(day => @is_change(day))
  prove every day in days {
    changes.any(change => change.date == day.date) == @is_change(day)
  }

  settled = terms.map(known => @balance(changes, known.month).to_settle(standing)) else 0
  @apply(changes, settled, terms)
}

// Repeats a saved settlement, and says whether it follows. If it doesn't, drop the account.
pub fn Account.replay(edit self, saved: Settlement, terms: Terms?) -> Bool {
  proved require is_in_order(saved.changes)
  claim result == saved.follows(old self, terms)
  claim if result { saved.leads(old self, self, terms) }

  if not saved.changes.all(day => @is_change(day)) { return false }
  is_allowed = match terms {
    some(known) => @balance(saved.changes, known.month).allows(saved.settled)
    none => saved.settled == 0
  }

  is_allowed and @apply(saved.changes, saved.settled, terms) == saved
}

// The day earns a voucher that it doesn't have, or has one that it doesn't earn.
fn Account.is_change(self, day: Day) -> Bool { day.outcome.earns != @granted.has(day.date) }

fn Account.balance(self, changes: [Day], month: time.YearMonth) -> Balance {
  Balance {
    due: changes.sum(day => day.change()) - @to_recover,
    given_back: count_given_back(changes, month),
    refundable: @settled,
  }
}

// Makes these changes, settles this many vouchers, and orders or carries out the rest.
fn Account.apply(edit self, take changes: List<Day>, settled: Int, terms: Terms?) -> Settlement {
  proved require is_in_order(changes), changes.all(day => @is_change(day))

  // Nobody is refunded more than stands settled, or settles more than they owe.
  proved require -@settled <= settled <= max(@to_recover - changes.sum(day => day.change()), 0)
  proved require terms is not none or settled == 0
  claim result.changes == old changes and result.settled == settled
  claim result.adds_up(old self, terms), result.leads(old self, self, terms)

  carried_in = @to_recover
  rest = regrant(edit @granted, changes) - carried_in + settled
  vouchers = max(rest, 0)

  var repayment: Euros = 0
  if terms is some(known) {
    voucher.add(edit @priced, known.first_price, @ordered - @priced.size)
    repayment = payslip.charge(edit @priced, settled)
    voucher.add(edit @priced, known.price, vouchers)
  }

  @ordered += vouchers
  @to_recover = max(-rest, 0)
  @settled += settled
  @repaid += repayment
  Settlement { changes, carried_in, vouchers, carried_out: @to_recover, settled, repayment }
}

// Grants or takes back each of these days, and returns the number of vouchers that's gained.
fn regrant(edit granted: Set<time.Date>, changes: [Day]) -> Int {
  proved require is_in_order(changes),
    changes.all(day => day.outcome.earns != granted.has(day.date))
  claim every day in changes { granted.has(day.date) == day.outcome.earns }
  claim every date: time.Date {
    changes.any(day => day.date == date) or granted.has(date) == (old granted).has(date)
  }

  claim result == changes.sum(day => day.change()) and granted.size == (old granted).size + result

  size_before = granted.size
  for at, day in changes {
    invariant every done in changes[..at] { granted.has(done.date) == done.outcome.earns }
    invariant every date: time.Date {
      changes[..at].any(done => done.date == date) or granted.has(date) == (old granted).has(date)
    }

    invariant granted.size == size_before + changes[..at].sum(done => done.change())

    prove every done in changes[..at] { done.date < day.date }
    _ = if day.outcome.earns { granted.add(day.date) } else { granted.swap_remove(day.date) }
  }

  granted.size - size_before
}
