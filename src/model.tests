// Orders four months for three people while the files change, and compares each order with a slow
// model of README.md's rules. The model paints hours on a timeline, and calls none of the program's
// code. It's compared first with the ledger alone, and then with the whole command.
import time
import server/scenarios { CommandResult, read_file, run_command, write_file }
import ./company { Company, Overlap, OverlappingShifts }
import ./ledger { Ledger, MissingPrice }
import ./main
import ./policy { Policy }
import ./samples { absences_header, month, schedules_header }
import ./schedules { Schedules }

// An end of 24 or more is on the next day. `pause` is an hour in the middle that isn't worked.
table Shift   | text: Str                 | start: Int | end: Int | pause: Int? {
  off         | "off"                     | 0          | 0        | none
  office      | "09:00-17:00"             | 9          | 17       | none
  early       | "08:00-12:00"             | 8          | 12       | none
  lunchtime   | "10:00-13:00"             | 10         | 13       | none
  long        | "08:00-22:00"             | 8          | 22       | none
  night       | "22:00-06:00"             | 22         | 30       | none
  split       | "09:00-12:00 13:00-15:00" | 9          | 15       | 12
  split_night | "21:00-01:00 02:00-05:00" | 21         | 29       | 25
  dawn        | "06:00-14:00"             | 6          | 14       | none
  before_dawn | "05:00-13:00"             | 5          | 13       | none
}

// The hours and the note of a row in extra-shifts.csv.
table Cover   | text: Str     | start: Int | end: Int | note: Str {
  office      | "09:00-17:00" | 9          | 17       | "fair"
  afternoon   | "14:00-17:00" | 14         | 17       | "fair"
  night       | "22:00-06:00" | 22         | 30       | ""
  long_night  | "23:00-10:00" | 23         | 34       | "leave"
  small_hours | "00:00-06:00" | 0          | 6        | "alarm"
  night_pause | "01:00-02:00" | 1          | 2        | "client"
  before_dawn | "05:00-13:00" | 5          | 13       | "alarm"
}

// A start or an end of none is at midday.
table Away    | text: Str     | start: Int? | end: Int? | is_by_the_clock: Bool {
  day         | "day"         | 0           | 48        | false
  morning     | "morning"     | 0           | none      | false
  afternoon   | "afternoon"   | none        | 48        | false
  late_start  | "08:00-11:00" | 8           | 11        | true
  small_hours | "03:00-06:00" | 3           | 6         | true
  overnight   | "23:00-12:00" | 23          | 36        | true
}

// When a meal was eaten, in hours from the start of a day. With none, its row has no time.
table Receipt  | hour: Int? {
  untimed      | none
  small_hours  | 1
  noon         | 12
  late         | 23
  in_the_pause | 25
  before_dawn  | 29
  dawn         | 30
}

type HalfDays = no_voucher | if_into_meal_break | voucher
type FewHours = Int where 1 <= it <= 4
type Noon = Int where 12 <= it <= 14

// The meal breaks are the hours that start at 02:00 and at `lunch`.
data Rules {
  lunch: Noon,
  midday: Noon,
  each_side: FewHours,
  half_days: HalfDays,
  half_day: FewHours,
}

// Days are counted from Monday 1 February. There are few to choose from, so that absences overlap.
table When   | day: Int {
  first      | 0
  second     | 1
  month_end  | 27
  next_month | 28
  easter     | 56
  april      | 60
}

const new_year = -31

table holiday(day: Int) -> Str? {
  56   => "Lundi de Pâques"
  89   => "Fête du Travail"
  94   => "Ascension"
  96   => "Victoire 1945"
  105  => "Lundi de Pentecôte"
  else => none
}

// They're in the order of their ids, and one id begins with another.
table Person | id: Str {
  zoe        | "E1"
  ana        | "E10"
  luc        | "E2"
}

// If there's a `second_week`, it's worked on every day of every other week.
data Schedule { week: [Shift; 7], second_week: Shift?, works_holidays: Bool }
data Absence { from: When, until: When, away: Away }
data Meal { when: When, receipt: Receipt }
data Extra { when: When, cover: Cover }

data Employee {
  schedules: Map<Int, Schedule?>,  // by the day that each begins, with none for leaving
  absences: List<Absence> = [],
  meals: List<Meal> = [],
  extras: List<Extra> = [],
}

// In cents.
table Tariff | value: Int | employer: Int {
  low        | 802        | 401
  usual      | 1000       | 600
  odd        | 1133       | 607
  high       | 10000      | 5555
}

// Months are counted from February.
type MonthIndex = Int where 0 <= it <= 3

data World { rules: Map<Int, Rules>, employees: List<Employee>, prices: Map<Int, Tariff> = Map() }

type Edit =
  | absence(Person, Absence)
  | meal(Person, Meal)
  | withdraw_absence(Person)
  | withdraw_meal(Person)
  | extra(Person, Extra)
  | withdraw_extra(Person)
  | new_schedule(Person, When, Schedule)
  | leave(Person, When)
  | new_rules(When, Rules)
  | new_price(MonthIndex, Tariff)
  | withdraw_prices

fn World.new(rules: Rules, schedules: [Schedule]) -> World {
  employees = schedules.map(each => Employee { schedules: Map.of_pairs([(new_year, some(each))]) })
  World { rules: Map.of_pairs([(new_year, rules)]), employees }
}

fn World.apply(edit self, change: Edit) {
  match change {
    :absence(who, absence) => @employees[Int(who)].absences.push(absence)
    :meal(who, meal) => @employees[Int(who)].meals.push(meal)
    :withdraw_absence(who) => _ = @employees[Int(who)].absences.pop()
    :withdraw_meal(who) => _ = @employees[Int(who)].meals.pop()
    :extra(who, extra) => @employees[Int(who)].extras.push(extra)
    :withdraw_extra(who) => _ = @employees[Int(who)].extras.pop()
    :new_schedule(who, when, schedule) => @employees[Int(who)].schedules[when.day] = schedule
    :leave(who, when) => @employees[Int(who)].schedules[when.day] = none
    :new_rules(when, rules) => @rules[when.day] = rules
    :new_price(index, tariff) => @prices[index] = tariff
    :withdraw_prices => @prices.clear()
  }
}

fn date(day: Int) -> time.Date {
  month(2).first_day().plus_days(day) else panic("it's in 2027")
}

fn latest(starts: [Int], day: Int) -> Int {
  starts.filter(start => start <= day).max() else panic("one begins with the year")
}

fn Absence.first(self) -> Int { min(@from.day, @until.day) }
fn Absence.last(self) -> Int { max(@from.day, @until.day) }

fn Absence.takes(self, day: Int, hour: Int, midday: Int) -> Bool {
  start = @away.start else midday
  end = @away.end else midday
  for away_day in @first()..=@last() {
    if away_day != day and not @away.is_by_the_clock { continue }
    if start <= (day - away_day) * 24 + hour < end { return true }
  }

  false
}

// What an employee is told about a day.
data Verdict { earns: Bool = false, reason: Text = "not scheduled to work", note: Text = "" }

// The day's shift, and the holiday if one has cancelled it.
fn Employee.shift(self, day: Int) -> (Shift, Str?) {
  since = latest(@schedules.keys(), day)
  schedule = @schedules[since] else return (:off, none)
  is_second_week = (day.floor_div(7) - since.floor_div(7)) % 2 == 1
  usual = schedule.week[day.floor_mod(7)]
  shift = if is_second_week { schedule.second_week else usual } else { usual }
  is_cancelled = shift != :off and not schedule.works_holidays and holiday(day) is not none
  if is_cancelled { (:off, holiday(day)) } else { (shift, none) }
}

fn Employee.covers(self, day: Int) -> List<Cover> {
  @extras.filter(extra => extra.when.day == day).map(extra => extra.cover)
}

// The hours of the day's shift and of its extra ones, each once and in order.
fn Employee.hours(self, day: Int) -> List<Int> {
  (shift, _) = @shift(day)
  covers = @covers(day)
  List.filled_by(48, hour => Int(hour)).filter(hour => {
    (shift.start <= hour < shift.end and hour != shift.pause)
      or covers.any(cover => cover.start <= hour < cover.end)
  })
}

// A meal cancels the day that it belongs to, and any in whose shift it was eaten.
fn Employee.is_cancelled_by(self, meal: Meal, day: Int) -> Bool {
  hour = meal.receipt.hour else return meal.when.day == day
  (date_eaten, clock) = (meal.when.day + hour / 24, hour % 24)
  if date_eaten != day and date_eaten != day + 1 { return false }

  is_from_the_night = @hours(date_eaten - 1).any(each => each >= 24 + clock)
  if date_eaten != day { return is_from_the_night }
  own = @hours(day)
  not is_from_the_night or (own.any(each => each <= clock) and own.any(each => each >= clock))
}

// Why a day can't be counted together with the one before.
table Fault | file: Str          | ending: Str {
  schedules | "schedules.csv"    | ""
  same_work | "extra-shifts.csv" | ", and the same work would count for two vouchers"
  same_meal | "extra-shifts.csv" | ", and one meal in meals.csv would cancel both"
}

// The first shift in these days that's scheduled to start before the one of the day before has
// ended, or that shares a voucher's work or a meal with it.
fn World.first_overlap(self, days: Int) -> (Person, Int, Fault)? {
  for who in Person.all {
    for day in 1..days {
      (earlier, _) = @employees[Int(who)].shift(day - 1)
      (later, _) = @employees[Int(who)].shift(day)
      if later != :off and 24 + later.start < earlier.end { return (who, day, :schedules) }
    }

    for day in 1..days {
      if @harm(who, day) is some(fault) { return (who, day, fault) }
    }
  }

  none
}

fn World.harm(self, who: Person, day: Int) -> Fault? {
  employee = @employees[Int(who)]
  both = [day - 1, day]
  if both.all(each => employee.covers(each).is_empty()) { return none }
  if not both.all(each => @rules_on(each).verdict(@worked(who, each)).earns) { return none }

  shares_a_meal = employee.meals.any(meal => both.all(each => employee.is_cancelled_by(meal, each)))
  if shares_a_meal { return :same_meal }

  night = @worked(who, day - 1)
  if @worked(who, day).any(hour => night.has(24 + hour)) { :same_work } else { none }
}

// After a refusal, the company mends that day's schedule or drops an extra shift, so that the
// history can go on.
fn World.mend_overlap(edit self, who: Person, day: Int, fault: Fault) {
  if fault != :schedules {
    edit extras = @employees[Int(who)].extras
    at = extras.find_last_where(extra => day - 1 <= extra.when.day <= day)
    _ = extras.remove(at else panic("one of the days has an extra shift"))
    return
  }

  edit schedules = @employees[Int(who)].schedules
  since = latest(schedules.keys(), day)
  edit schedule = schedules[since] else panic("the day has a shift")
  for edit shift in schedule.week {
    if shift == :before_dawn { shift = :dawn }
  }

  if schedule.second_week == :before_dawn { schedule.second_week = :dawn }
}

fn World.rules_on(self, day: Int) -> Rules { @rules[latest(@rules.keys(), day)] }

fn World.worked(self, who: Person, day: Int) -> List<Int> {
  employee = @employees[Int(who)]
  midday = @rules_on(day).midday
  employee.hours(day)
    .filter(hour => not employee.absences.any(each => each.takes(day, hour, midday)))
}

fn each_once(notes: [Text]) -> Text { Set.of(notes).keys().filter(note => note != "").join(", ") }

fn World.verdict(self, who: Person, day: Int) -> Verdict {
  employee = @employees[Int(who)]
  rules = @rules_on(day)
  hours = employee.hours(day)
  if hours.is_empty() {
    name = employee.shift(day).1 else return Verdict {}
    return Verdict { reason: "public holiday", note: name }
  }

  absences =
    employee.absences.filter(each => hours.any(hour => each.takes(day, hour, rules.midday)))
  worked = @worked(who, day)
  first_notes = employee.covers(day).map(cover => "{cover.note}")
  note = each_once(first_notes + absences.map(each => "leave {each.away.text}".replace(" day", "")))
  if worked.is_empty() { return Verdict { reason: "absent", note } }
  if employee.meals.any(meal => employee.is_cancelled_by(meal, day)) {
    return Verdict { reason: "meal already reimbursed", note: each_once(first_notes + ["client"]) }
  }

  Verdict { ..rules.verdict(worked), note }
}

fn Rules.verdict(self, worked: [Int]) -> Verdict {
  breaks: List<Int> = [2, @lunch, 26, 24 + @lunch]
  if breaks.any(
    at => min(worked.count(hour => hour < at), worked.count(hour => hour > at)) >= @each_side
  ) {
    return Verdict { earns: true, reason: "worked before and after a meal break" }
  }

  earns = worked.size >= @half_day and match @half_days {
    :no_voucher => false
    :if_into_meal_break => breaks.any(at => worked.has(at))
    :voucher => true
  }

  if earns {
    return Verdict { earns, reason: "half day that earns a voucher" }
  }

  Verdict { reason: "did not work enough before and after a meal break" }
}

fn World.price(self, index: Int) -> Tariff? {
  @prices[try @prices.keys().filter(from => from <= index).max()]
}

fn Employee.has_left(self, day: Int) -> Bool {
  @schedules.all((from, schedule) => {
    schedule is none or @schedules.keys().any(next => from < next <= day)
  })
}

fn euros(cents: Int) -> Text {
  "{if cents < 0 { "-" } else { "" }}{cents.abs() / 100}.{(cents.abs() % 100).zero_pad(2)}"
}

fn World.rules_json(self) -> Text {
  entries = @rules.keys().sorted().map(day => {
    rules = @rules[day]
    samples.RulesEntry {
      from: "{date(day)}",
      meal_breaks: ["{rules.lunch}:00-{rules.lunch + 1}:00", "02:00-03:00"],
      minutes_each_side: rules.each_side * 60,
      midday: "{rules.midday}:00",
      half_days: rules.half_days.name,
      half_day_minutes: rules.half_day * 60,
    }
  })

  prices = @prices.keys().sorted().map(index => {
    samples.price("{month(2 + index)}", euros(@prices[index].value), euros(@prices[index].employer))
  })

  text = samples.rules_file("2027-02", entries)
  if prices.is_empty() { text } else { samples.with_prices(text, prices) }
}

fn World.schedules_csv(self) -> Text {
  var text = copy schedules_header
  for who in reverse Person.all {
    schedules = @employees[Int(who)].schedules
    for from, entry in schedules {
      schedule = entry else continue
      next = schedules.keys().filter(day => day > from).min()
      until = next.map(day => "{date(day - 1)}") else ""
      holidays = if schedule.works_holidays { "worked" } else { "off" }
      second = schedule.second_week.map(shift => "/{shift.text}") else ""
      cells = schedule.week.map(shift => "{shift.text}{second}").join(",")
      text.add("{who.id},{who.name},{date(from)},{until},{holidays},{cells}\n")
    }
  }

  text
}

fn World.absences_csv(self) -> Text {
  rows = Person.all.flat_map(who => @employees[Int(who)].absences.map(each => {
    "{who.id},{date(each.first())},{date(each.last())},{each.away.text},leave\n"
  }))

  absences_header + rows.join("")
}

fn World.meals_csv(self) -> Text {
  rows = Person.all.flat_map(who => {
    @employees[Int(who)].meals.map(meal => {
      hour = meal.receipt.hour else return "{who.id},{date(meal.when.day)},,client\n"
      "{who.id},{date(meal.when.day + hour / 24)},{(hour % 24).zero_pad(2)}:00,client\n"
    })
  })

  samples.receipts_header + rows.join("")
}

fn World.extra_shifts_csv(self) -> Text {
  rows = Person.all.flat_map(who => @employees[Int(who)].extras.map(extra => {
    "{who.id},{date(extra.when.day)},{extra.cover.text},{extra.cover.note}\n"
  }))

  samples.extra_shifts_header + rows.join("")
}

fn World.company(self) -> Company {
  var made = Company.new(Policy.read(@rules_json()), Schedules.read(@schedules_csv()))
  made.add_absences(@absences_csv())
  made.add_meals(@meals_csv())
  made.add_extra_shifts(@extra_shifts_csv())
  made
}

// What one employee has been given so far. Each voucher is the index of the order that it came in.
data Books {
  had: List<Bool> = [],
  prices: List<Tariff?> = [],  // of each order
  held: List<Int> = [],
  settled: List<(Int, Int)> = [],  // with the cents that were repaid for it
}

fn Books.first_price(self) -> Tariff? { @prices.filter_map(price => price).first() }

// What one order should hold for them. `changed` is the days that gain or lose their voucher.
data Statement {
  verdicts: List<Verdict>,
  changed: List<Int>,
  carried_in: Int,
  vouchers: Int,
  carried_out: Int,
  price: Tariff?,
  settled: Int = 0,
  repayment: Int = 0,
}

// The first days of February to June.
const month_starts = [0, 28, 59, 89, 120]

fn Books.recount(edit self, world: World, who: Person, index: Int) -> Statement {
  days = month_starts[index + 1]
  verdicts = List.filled_by(days, day => world.verdict(who, day))
  @had.grow_to(days, false)
  balance = verdicts.count(verdict => verdict.earns) - @held.size
  var statement = Statement {
    verdicts,
    changed: List.filled_by(days, day => Int(day)).filter(day => verdicts[day].earns != @had[day]),
    carried_in: @held.size - @had.count(had => had),
    vouchers: max(balance, 0),
    carried_out: max(-balance, 0),
    price: world.price(index),
  }

  @prices.push(statement.price)
  if statement.price is not none and world.employees[Int(who)].has_left(month_starts[index]) {
    @settle(edit statement)
    @refund(edit statement, at_most: @settled.size)
  } else if statement.price is not none {
    given_back = statement.changed.count(day => day < month_starts[index] and verdicts[day].earns)
    @refund(edit statement, at_most: given_back)
  }

  @held.grow_by(statement.vouchers, index)
  @had = verdicts.map(verdict => verdict.earns)
  statement
}

fn Books.settle(edit self, edit statement: Statement) {
  while statement.carried_out > 0 {
    @held.sort()
    latest_order = @held.pop() else panic("nobody owes more than they hold")
    price = @prices[latest_order] else @first_price() else panic("this order has a price")
    @settled.push((latest_order, price.employer))
    statement.carried_out -= 1
    statement.settled += 1
    statement.repayment += price.employer
  }
}

fn Books.refund(edit self, edit statement: Statement, at_most: Int) {
  while -statement.settled < at_most and statement.vouchers > 0 and not @settled.is_empty() {
    @settled.sort()
    (earliest_order, repaid) = @settled.remove(0)
    @held.push(earliest_order)
    statement.vouchers -= 1
    statement.settled -= 1
    statement.repayment -= repaid
  }
}

fn check_ledger(take world: World, edits: [List<Edit>]) {
  var books = List.filled(3, Books {})
  var ledger = Ledger.new(month(2)), standing = [0; 3]
  for index, changes in edits {
    for change in changes { world.apply(change) }
    if books[0].first_price() is not none and world.price(index) is none {
      expect ledger.order_next(world.company(), month(2 + index)) fails MissingPrice {}
      world.prices[index] = :odd
    }

    while world.first_overlap(month_starts[index + 1]) is some((who, day, fault)) {
      cause: Overlap = match fault {
        :schedules => :scheduled
        :same_work => :extra(:same_work)
        :same_meal => :extra(:same_meal)
      }

      overlap = OverlappingShifts { id: who.id, earlier: date(day - 1), later: date(day), cause }
      expect ledger.order_next(world.company(), month(2 + index)) fails OverlappingShifts(found)
        and found == overlap
      world.mend_overlap(who, day, fault)
    }

    order = ledger.order_next(world.company(), month(2 + index))
    for who in Person.all {
      expected = books[Int(who)].recount(world, who, index)
      settlements = order.lines.filter(line => line.employee == who.id).map(line => line.settlement)
      days = settlements.flat_map(each => each.changes)
      expect days.map(day => day.date) == expected.changed.map(day => date(day))
      expect days.map(day => Verdict {
        earns: day.outcome.earns,
        reason: day.outcome.reason,
        note: day.note,
      }) == expected.changed.map(day => expected.verdicts[day])

      expect settlements.sum(each => Int(each.carried_in)) == expected.carried_in
      expect settlements.sum(each => Int(each.vouchers)) == expected.vouchers
      expect settlements.sum(each => Int(each.carried_out)) == expected.carried_out
      expect settlements.sum(each => each.settled) == expected.settled
      expect settlements.sum(each => each.repayment).units == expected.repayment

      // Whatever the model says, nobody is sold an earlier month's day while some stand settled.
      standing[Int(who)] += settlements.sum(each => each.settled)
      earned = expected.verdicts[month_starts[index]..].count(verdict => verdict.earns)
      expect standing[Int(who)] == 0 or settlements.all(each => each.vouchers <= earned)
    }
  }
}

test "orders agree with a plain model" (
  rules: Rules,
  schedules: [Schedule; 3],
  edits: [List<Edit>; 4],
) {
  check_ledger(World.new(rules, schedules), edits)
}

const plain_rules = Rules {
  lunch: 12,
  midday: 13,
  each_side: 2,
  half_days: :no_voucher,
  half_day: 3,
}

const office = Schedule { week: [:office; 7], second_week: none, works_holidays: false }

// Histories of any edits seldom refund a leaver. So here every order has a new price, and a new
// story of when one person leaves and when they were ill.
data Story { leaves: When?, ill_from: When, ill_until: When }

fn Story.as_edits(self) -> List<Edit> {
  var edits: List<Edit> = [
    :withdraw_absence(:zoe),
    :absence(:zoe, Absence { from: @ill_from, until: @ill_until, away: :day }),
  ]

  for when in When.all {
    is_gone = @leaves is some(leaves) and leaves.day <= when.day
    edits.push(if is_gone { :leave(:zoe, when) } else { :new_schedule(:zoe, when, office) })
  }

  edits
}

test "they agree for someone who leaves and comes back while prices change" (
  stories: [Story; 4],
  first_priced: MonthIndex,
) {
  var world = World.new(plain_rules, [office, office, office])
  for index in first_priced..4 { world.prices[index] = Tariff.all[index] }
  check_ledger(world, stories.map(story => story.as_edits()))
}

// Histories of any edits seldom bring extra shifts, a meal and an absence to the same night.
test "they agree on a night that has extra shifts on both of its dates" (
  rules: Rules,
  usual: [Shift; 2],
  covers: [Cover?; 4],
  away: Away?,
) {
  var week = [Shift.off; 7]
  week[0] = usual[0]
  week[1] = usual[1]
  var edits: List<Edit> = [:meal(:zoe, Meal { when: :first, receipt: each(Receipt.all) })]
  for index, cover in covers {
    if cover is some(known) {
      edits.push(:extra(:zoe, Extra { when: When.all[index % 2], cover: known }))
    }
  }

  if away is some(known) {
    edits.push(:absence(:zoe, Absence { from: :second, until: :second, away: known }))
  }

  schedule = Schedule { ..office, week }
  check_ledger(World.new(rules, [schedule, office, office]), [edits, [:withdraw_meal(:zoe)]])
}

// What the command should print for one employee: a row of CSV, and the calendar's sum and reasons.
data Printout { row: Text = "", sum: List<Int> = [], reasons: List<Text> = [] }

fn Verdict.text(self) -> Text {
  if @note == "" { copy @reason } else { "{@reason} ({@note})" }
}

fn reason_line(sign: Str, day: Int, reason: Str) -> Text {
  weekday = ["Mon", "Tue", "Wed", "Thu", "Fri", "Sat", "Sun"][day % 7]
  month_name = ["Feb", "Mar", "Apr", "May"][date(day).month - 2]
  "  {sign} {weekday} {"{date(day).day}".pad_start(2)} {month_name}: {reason}"
}

// `refused` has the reason that they were last given for each day that had no voucher.
fn Statement.printout(self, who: Person, index: Int, edit refused: Map<Int, Text>) -> Printout {
  var reasons = List<Text>(), earned = 0, given_back = 0, taken_back = 0
  for day, verdict in @verdicts {
    is_earlier = day < month_starts[index]
    if is_earlier and not @changed.has(day) { continue }
    if verdict.earns and is_earlier {
      given_back += 1
      was = refused.get(day) else Verdict {}.text()
      reasons.push(reason_line("+", day, "{verdict.text()}; was {was}"))
    } else if verdict.earns {
      earned += 1
      is_ordinary = verdict.text() == "worked before and after a meal break"
      if not is_ordinary { reasons.push(reason_line("+", day, verdict.text())) }
    } else if is_earlier or verdict != Verdict {} {
      taken_back += Int(is_earlier)
      refused[day] = verdict.text()
      reasons.push(reason_line(if is_earlier { "-" } else { "x" }, day, verdict.text()))
    }
  }

  if earned == 0 and reasons.is_empty() and @carried_in == 0 { return Printout {} }
  var numbers = "{earned},{given_back},{taken_back},{@carried_in},{@vouchers},{@carried_out}"
  if @price is not none { numbers.add(",{@settled}") }
  terms: List<Int> = [given_back, -taken_back, -@carried_in, @carried_out, @settled]
  sum = [earned] + terms.filter(term => term != 0) + [@vouchers]
  Printout { row: "{month(2 + index)},{who.id},{who.name},{numbers}\n", sum, reasons }
}

fn Statement.payroll_row(self, who: Person, index: Int) -> Text {
  price = @price else return ""
  if @vouchers == 0 and @settled == 0 { return "" }
  (value, employer) = (price.value * @vouchers, price.employer * @vouchers)
  ordered = "{@vouchers},{euros(value)},{euros(employer)},{euros(value - employer)}"
  payslip = "{@settled},{euros(@repayment)},{euros(value - employer + @repayment)}"
  "{month(2 + index)},{who.id},{who.name},{ordered},{payslip}\n"
}

fn World.write_files(self) {
  write_file("co/rules.json", @rules_json())
  write_file("co/schedules.csv", @schedules_csv())
  write_file("co/absences.csv", @absences_csv())
  write_file("co/meals.csv", @meals_csv())
  if @employees.any(employee => not employee.extras.is_empty())
      or read_file("co/extra-shifts.csv") is not none {
    write_file("co/extra-shifts.csv", @extra_shifts_csv())
  }
}

fn reasons_in(calendar: Str) -> List<Text> {
  calendar.lines()
    .filter(line => line.starts_with("  ") and line.contains(": "))
    .map(line => copy line)
}

// The numbers below the heading, with their signs.
fn sum_in(calendar: Str) -> List<Int> {
  calendar.cut_text("\n\n").0.lines().filter_map(line => {
    line.first_bytes(7).replace(" ", "").trim_prefix("=").to_int()
  })
}

// Each order is a run of its own, so it knows the earlier ones only from their files.
fn check_command(take world: World, edits: [List<Edit>]) {
  var books = List.filled(3, Books {}), refused = List.filled(3, Map<Int, Text>())
  var printed = List<(CommandResult, CommandResult, CommandResult)>()
  for index, changes in edits {
    for change in changes { world.apply(change) }
    if books[0].first_price() is not none and world.price(index) is none {
      world.write_files()
      refusal = run_command("order co {month(2 + index)}")
      expect refusal.exit_code == 1 and refusal.stdout == "" and refusal.stderr.contains("prices")
      world.prices[index] = :odd
    }

    while world.first_overlap(month_starts[index + 1]) is some((who, day, fault)) {
      world.write_files()
      message = "the shifts of {who.id} on {date(day - 1)} and {date(day)} overlap{fault.ending}"
      expect run_command("order co {month(2 + index)}")
        == CommandResult { exit_code: 1, stderr: "vouchers: {fault.file}: {message}\n" }
      world.mend_overlap(who, day, fault)
    }

    world.write_files()
    order = run_command("order co {month(2 + index)} --csv")
    var rows = "month,employee,name,earned,given_back,taken_back,carried_in,order,carried_out"
    rows.add(if world.price(index) is none { "\n" } else { ",settled\n" })
    var charges = "month,employee,name,vouchers,value,employer_share,employee_share,settled,repayment,deduction\n"
    for who in Person.all {
      statement = books[Int(who)].recount(world, who, index)
      expected = statement.printout(who, index, edit refused[Int(who)])
      rows.add(expected.row)
      charges.add(statement.payroll_row(who, index))
      shown = run_command("calendar co {month(2 + index)} --employee {who.id}").stdout
      expect reasons_in(shown) == expected.reasons
      expect sum_in(shown) == expected.sum
    }

    expect order == CommandResult { stdout: rows }
    payroll = run_command("payroll co {month(2 + index)} --csv")
    if world.price(index) is none {
      expect payroll.exit_code == 1 and payroll.stdout == "" and payroll.stderr.contains("prices")
    } else {
      expect payroll == CommandResult { stdout: charges }
    }

    printed.push((order, run_command("calendar co {month(2 + index)}"), payroll))
  }

  // Nothing that came later has changed an order, its calendars or its amounts.
  for index, (order, calendars, payroll) in printed {
    expect run_command("show co {month(2 + index)} --csv") == order
    expect run_command("calendar co {month(2 + index)}") == calendars
    expect run_command("payroll co {month(2 + index)} --csv") == payroll
  }
}

test "the command's saved orders and calendars agree with the model" (
  rules: Rules,
  schedules: [Schedule; 3],
  edits: [List<Edit>; 4],
) with scenarios {
  scenarios.run(
    main.main,
    autostart: false,
    () => check_command(World.new(rules, schedules), edits),
  )
}

test "they agree through debts, a leaver who returns, and rules that change the past"
    with scenarios {
  nights = Schedule { week: [:night; 7], second_week: :early, works_holidays: true }
  sick = Absence { from: :second, until: :easter, away: :day }
  edits: [List<Edit>; 4] = [
    [
      :meal(:zoe, Meal { when: :first, receipt: :untimed }),
      :meal(:luc, Meal { when: :month_end, receipt: :in_the_pause }),
      :absence(:luc, Absence { from: :second, until: :second, away: :small_hours }),
    ],
    [
      :absence(:zoe, sick),
      :absence(:zoe, Absence { ..sick, away: :morning }),
      :leave(:ana, :second),
    ],
    [:withdraw_meal(:zoe), :new_rules(:month_end, Rules { ..plain_rules, half_days: :voucher })],
    [:new_schedule(:ana, :easter, office), :withdraw_absence(:zoe), :withdraw_absence(:luc)],
  ]

  scenarios.run(
    main.main,
    autostart: false,
    () => check_command(World.new(plain_rules, [office, office, nights]), edits),
  )
}

test "they agree through older excess, refunds, a return, and prices that are rewritten"
    with scenarios {
  sick = Absence { from: :second, until: :next_month, away: :day }
  edits: [List<Edit>; 4] = [
    [:new_price(each(0, 1, 2), :usual)],
    [:absence(:zoe, sick), :leave(:zoe, :month_end), :leave(:ana, :second), :new_price(2, :high)],
    [
      :withdraw_prices,
      :new_price(2, :low),
      :leave(:luc, :month_end),
      :new_schedule(:ana, :april, office),
    ],
    [
      :withdraw_prices,
      :withdraw_absence(:zoe),
      :new_schedule(:luc, :next_month, office),
      :leave(:luc, :april),
    ],
  ]

  scenarios.run(
    main.main,
    autostart: false,
    () => check_command(World.new(plain_rules, [office, office, office]), edits),
  )
}
