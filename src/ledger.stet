// The orders so far, and the next one. An order is made by counting every day since the first month
// afresh, and comparing that with what earlier orders granted. So it doesn't matter when an absence
// was reported, or how often.
part proofs/ledger

import json { Json }
import time
import ./account { Account, Day, Settlement, are_all_dates, count_given_back, is_in_order }
import ./company { Company, OverlappingShifts }
import ./payslip { Standing, Terms }
import ./price { Price }
import ./schedules { Employee }

pub data Order {
  month: time.YearMonth,
  price: Price? = none,
  lines: List<Line>,
  had_extra_shifts: Bool = false,  // extra-shifts.csv had a row, for any date
}

pub Order is Json { is_saved = true }

pub data Line {
  employee: Text,
  name: Text,
  settlement: Settlement,
  missed: List<Day>,  // the working days and holidays of the order's month that earn nothing
}

// The changes to months that had already been ordered.
pub fn Line.corrections(self, month: time.YearMonth) -> List<Day> {
  @settlement.changes.filter(day => day.date < month.first_day())
}

// The days of the order's own month that earn a voucher.
pub fn Line.earned(self, month: time.YearMonth) -> List<Day> {
  @settlement.changes.filter(day => day.date >= month.first_day())
}

fn Line.is_idle(self) -> Bool {
  @settlement.changes.is_empty() and @settlement.carried_in == 0 and @missed.is_empty()
}

pub type Ledger {
  pub readonly first_month: time.YearMonth,
  pub readonly months_ordered: Size = 0,
  pub readonly first_price: Price? = none,      // of the first order that had one
  pub readonly had_extra_shifts: Bool = false,  // at the latest order
  accounts: Map<Text, Account> = Map(),
  refusals: Map<(Text, time.Date), Day> = Map(),
}
  // Every voucher is for a day that the next order will count again.
  claim every _, account in @accounts {
    every date in account.granted {
      0 <= @first_month.months_until(date.year_month()) <= @months_ordered
    }
  }

pub fn Ledger.new(first_month: time.YearMonth) -> Ledger { Ledger { first_month } }

pub fn Ledger.is_next(self, month: time.YearMonth) -> Bool {
  @first_month.months_until(month) == @months_ordered
}

spec fn Ledger.account(self, id: Str) -> Account { @accounts.get(id) else Account.new() }

// The terms of the next order, if it has this price.
fn Ledger.terms(self, month: time.YearMonth, price: Price?) -> Terms? {
  claim result?.price == price
  claim if result is some(terms) {
    terms.month == month and terms.first_price == (@first_price else terms.price)
  }

  price.map(known => Terms { month, price: known, first_price: @first_price else known })
}

// What an order last said when it gave this day no voucher.
pub fn Ledger.last_refusal(self, employee: Str, date: time.Date) -> Day {
  @refusals.get((copy employee, date)) else Day { date, outcome: :not_scheduled }
}

pub data MissingEmployee { id: Text }
pub data MissingPrice {}

// Once an order has had a price, every later one needs one.
fn Ledger.lacks_price(self, price: Price?) -> Bool { @first_price is not none and price is none }

// The line is what these days and terms call for, from this account.
spec fn Line.is_due(
  self,
  account: Account,
  days: [Day],
  month: time.YearMonth,
  standing: Standing,
  terms: Terms?,
) -> Bool {
  opaque
  @settlement.is_due(account, days, standing, terms)
    and @missed == days.filter(day => {
      day.date >= month.first_day() and not day.outcome.earns and day.outcome != :not_scheduled
    })
}

// It leaves none of this account's vouchers settled, or else orders no more than its month earns.
spec fn Line.refunds_first(self, account: Account, month: time.YearMonth) -> Bool {
  account.settled + @settlement.settled == 0 or @settlement.vouchers <= @earned(month).size
}

spec fn has_nothing_to_tell(account: Account, days: [Day], month: time.YearMonth) -> Bool {
  opaque
  account.to_recover == 0 and every day in days {
    day.outcome.earns == account.granted.has(day.date)
      and (day.date < month.first_day() or day.outcome.earns or day.outcome == :not_scheduled)
  }
}

spec fn standing_of(employee: Employee, month: time.YearMonth) -> Standing {
  if employee.until < month.first_day() { :left } else { :staying }
}

// The employee has the line that their days call for, or else there's nothing to tell them.
spec fn are_right_for(
  lines: [Line],
  employee: Employee,
  ledger: Ledger,
  days: [Day],
  month: time.YearMonth,
  price: Price?,
) -> Bool {
  account = ledger.account(employee.id)
  terms = ledger.terms(month, price)
  is_idle = has_nothing_to_tell(account, days, month)
  (is_idle or lines.any(line => line.employee == employee.id)) and every line in lines {
    if line.employee == employee.id {
      line.name == employee.name
        and line.is_due(account, days, month, standing_of(employee, month), terms)
    }
  }
}

// Works out the next order, without posting it.
pub fn Ledger.draft(self, company: Company, month: time.YearMonth) -> Order {
  require @is_next(month)
  claim (fails MissingEmployee(_))
    == any id, account in @accounts { account.ordered > 0 and not company.records.has(id) }

  claim if not fails MissingEmployee(_) {
    (fails MissingPrice(_)) == (@first_price is not none and company.policy.price_in(month) is none)
  }

  // The only other refusal is of two shifts that do overlap or clash.
  claim if fails and not fails MissingEmployee(_) and not fails MissingPrice(_) {
    fails OverlappingShifts(overlap)
      and overlap.is_real(company, @first_month.first_day(), month.last_day())
  }

  // `post` will accept it, and its lines are all for employees who have something to be told.
  claim if succeeds { result.month == month and result.follows(self) }
  claim if succeeds { result.price == company.policy.price_in(month) }
  claim if succeeds {
    result.had_extra_shifts == any _, records in company.records { records.extra_shifts.size > 0 }
  }

  claim if succeeds {
    result.lines.all(line => company.records.has(line.employee) and not line.is_idle())
  }

  // Each employee's line comes from their own days since the first month, and their own account.
  claim if succeeds {
    every employee in company.employees {
      any days: List<Day> {
        company.is_count(days, employee.id, @first_month.first_day(), month.last_day())
          and are_right_for(result.lines, employee, self, days, month, result.price)
      }
    }
  }

  claim if succeeds and result.price is not none {
    every line in result.lines { line.refunds_first(@account(line.employee), month) }
  }

  // Someone who still owes stays on the order, with all that they owe.
  claim if succeeds {
    every id, account in @accounts {
      account.to_recover == 0 or any line in result.lines {
        line.employee == id and line.settlement.carried_in == account.to_recover
      }
    }
  }

  // A row that was deleted by mistake would otherwise drop a debt, or go unnoticed.
  for id, account in @accounts {
    if account.ordered > 0 and not company.records.has(id) { fail MissingEmployee { id } }
  }

  price = company.policy.price_in(month)
  if @lacks_price(price) { fail MissingPrice {} }

  var lines = List<Line>()
  for at, employee in company.employees {
    // Nobody has two lines, since each is for an employee who is already done.
    invariant lines.all_distinct(line => line.employee)
    invariant every line in lines {
      company.employees[..at].any(done => done.id == line.employee) and not line.is_idle()
    }

    // `post` will accept each line so far.
    invariant every line in lines { line.follows(self, month, price) }
    invariant every done in company.employees[..at] {
      @account(done.id).to_recover == 0 or lines.any(line => line.employee == done.id)
    }

    invariant every done in company.employees[..at] {
      any counted: List<Day> {
        company.is_count(counted, done.id, @first_month.first_day(), month.last_day())
          and are_right_for(lines, done, self, counted, month, price)
      }
    }

    days = company.days(employee.id, @first_month.first_day(), month.last_day())
    line = @draft_line(employee, days, month, price)
    if not line.is_idle() { lines.push(line) }
    prove are_right_for(lines, employee, self, days, month, price)
  }

  had_extra_shifts = company.records.any((_, records) => not records.extra_shifts.is_empty())
  Order { month, price, lines, had_extra_shifts }
}

fn Ledger.draft_line(
  self,
  employee: Employee,
  days: [Day],
  month: time.YearMonth,
  price: Price?,
) -> Line {
  claim result.employee == employee.id and result.name == employee.name
  claim result.is_due(
    @account(employee.id),
    days,
    month,
    standing_of(employee, month),
    @terms(month, price),
  )
  claim price is none or result.refunds_first(@account(employee.id), month)
  claim if result.is_idle() { has_nothing_to_tell(@account(employee.id), days, month) }
  claim if days.all(day => @first_month <= day.date.year_month() <= month) {
    result.follows(self, month, price)
  }

  var account = copy (@accounts.get(employee.id) else Account.new())
  missed = days.filter(day => {
    day.date >= month.first_day() and not day.outcome.earns and day.outcome != :not_scheduled
  })

  standing: Standing = if employee.has_left_before(month) { :left } else { :staying }
  settlement = account.settle(days, standing, @terms(month, price))
  line = Line { employee: employee.id, name: employee.name, settlement, missed }
  proof if @terms(month, price) is some(terms) {
    refunds_come_before_vouchers(line, @account(employee.id), days, standing, terms)
  }

  line
}

pub type Mismatch = wrong_month | no_price | wrong_line(employee: Text)

// The line's days are in order and in range, each is a real change, and its numbers add up.
spec fn Line.follows(self, ledger: Ledger, month: time.YearMonth, price: Price?) -> Bool {
  changes = @settlement.changes
  is_in_order(changes)
    and changes.all(day => ledger.first_month <= day.date.year_month() <= month)
    and @missed.all(day => day.date.year_month() == month)
    and @settlement.follows(ledger.account(@employee), ledger.terms(month, price))
}

spec fn Line.leads(self, from: Ledger, to: Ledger, month: time.YearMonth, price: Price?) -> Bool {
  @settlement.leads(from.account(@employee), to.account(@employee), from.terms(month, price))
}

spec fn Order.lists(self, id: Str) -> Bool { @lines.any(line => line.employee == id) }

// It's for the next month, has a price if an earlier order had one, lists nobody twice, and leaves
// out nobody who owes.
spec fn Order.follows(self, ledger: Ledger) -> Bool {
  ledger.is_next(@month)
    and (@price is not none or ledger.first_price is none)
    and @lines.all_distinct(line => line.employee)
    and @lines.all(line => line.follows(ledger, @month, @price))
    and every id, account in ledger.accounts { account.to_recover == 0 or @lists(id) }
}

// Each line moves its own employee's account, and no other account moves.
spec fn Order.leads(self, from: Ledger, to: Ledger) -> Bool {
  @lines.all(line => line.leads(from, to, @month, @price)) and every id: Text {
    @lists(id) or identical(to.accounts.get(id), from.accounts.get(id))
  }
}

// Adds an order, if it follows from the ones before it. After a failure, drop the ledger.
pub fn Ledger.post(edit self, order: Order) {
  claim succeeds == order.follows(old self)
  claim @first_month == old @first_month
  claim if succeeds { @months_ordered == old @months_ordered + 1 }
  claim if succeeds { @first_price == (old @first_price else order.price) }
  claim if succeeds { @had_extra_shifts == order.had_extra_shifts }
  claim if succeeds { order.leads(old self, self) }

  if not @is_next(order.month) { fail Mismatch.wrong_month }
  if @lacks_price(order.price) { fail Mismatch.no_price }

  var listed = Set<Text>()
  for at, line in order.lines {
    invariant every id: Text {
      listed.has(id) == order.lines[..at].any(done => done.employee == id)
    }

    invariant order.lines[..at].all_distinct(done => done.employee)
    invariant every id: Text {
      listed.has(id) or identical(@accounts.get(id), (old @accounts).get(id))
    }

    invariant every done in order.lines[..at] { done.follows(old self, order.month, order.price) }
    invariant every done in order.lines[..at] {
      done.leads(old self, self, order.month, order.price)
    }

    if not listed.add(line.employee) or not @post_line(line, order.month, order.price) {
      fail Mismatch.wrong_line(line.employee)
    }
  }

  for id, account in @accounts {
    if account.to_recover > 0 and not listed.has(id) { fail Mismatch.wrong_line(id) }
  }

  @first_price = @first_price else order.price
  @had_extra_shifts = order.had_extra_shifts
  @months_ordered += 1
}

// Returns false if the line grants a day that already has a voucher, takes back one that has none,
// or has a wrong date or number.
fn Ledger.post_line(edit self, line: Line, month: time.YearMonth, price: Price?) -> Bool {
  require @is_next(month)
  claim result == line.follows(old self, month, price)
  claim if result { line.leads(old self, self, month, price) }
  claim every id: Text {
    id == line.employee or identical(@accounts.get(id), (old @accounts).get(id))
  }

  changes = line.settlement.changes
  if not is_in_order(changes) { return false }
  if not changes.all(day => @first_month <= day.date.year_month() <= month) { return false }
  if not line.missed.all(day => day.date.year_month() == month) { return false }

  for day in changes {
    if not day.outcome.earns { @refusals[(copy line.employee, day.date)] = day }
  }

  for day in line.missed { @refusals[(copy line.employee, day.date)] = day }

  terms = @terms(month, price)
  @accounts.get_or_insert(line.employee, Account.new()).replay(line.settlement, terms)
}

// Drafts the next order, and posts it.
pub fn Ledger.order_next(edit self, company: Company, month: time.YearMonth) -> Order {
  require @is_next(month)
  claim Ledger.post never failed
  claim if fails { Ledger.draft failed }
  claim if succeeds { result.leads(old self, self) }
  claim if succeeds {
    last Ledger.draft returned drafted and result == drafted and result.month == month
  }

  // All that I was ever ordered, less what I still owe and what stands settled, is the number of
  // days that I earned.
  claim if succeeds {
    every employee in company.employees {
      any days: List<Day> {
        company.is_count(days, employee.id, @first_month.first_day(), month.last_day())
          and @account(employee.id).is_square_with(days)
      }
    }
  }

  // While vouchers of mine stand settled, I'm sold no more than the month itself earns.
  claim if succeeds and result.price is not none {
    every line in result.lines {
      @account(line.employee).settled == 0 or line.settlement.vouchers <= line.earned(month).size
    }
  }

  order = @draft(company, month)
  spec before = self
  @post(order) catch _ { panic("a draft follows from the orders before it") }
  prove every employee in company.employees {
    every days: List<Day> {
      if company.is_count(days, employee.id, @first_month.first_day(), month.last_day())
          and are_right_for(order.lines, employee, before, days, month, order.price) {
        @account(employee.id).is_square_with(days)
      }
    }
  } by {
    posting_squares_an_account(before, self, order, employee, days)
  }

  order
}
