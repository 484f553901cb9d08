// All that's known today about who worked when, from which any day can be counted afresh.
import time
import ./account { Day, are_all_dates, is_in_order }
import ./clash { Clash }
import ./entitlement { Rules, deserves_voucher, is_true_reason }
import ./excerpts { an_excerpt_has_the_same_hours, excerpt_of }
import ./policy { Policy }
import ./presence { covers }
import ./records { Absence, ExtraShift, Meal, Records, is_eaten_during }
import ./schedules { Employee, Plan, Schedules }
import ./sheet

// No schedule can begin earlier.
const first_python_date = time.Date { year: 1, month: 1, day: 1 }

pub type Company {
  pub readonly policy: Policy,
  pub readonly schedules: Schedules,
  pub readonly employees: List<Employee>,
  pub readonly records: Map<Text, Records>,
}
  // Nobody is listed twice, and there are records for just those who are listed.
  claim @employees.all_distinct(employee => employee.id)
  claim every id: Text {
    @records.has(id) == @employees.any(employee => employee.id == id)
  }
  // Nobody's days are judged by someone else's absence, meal or extra shift.
  claim are_filed_by_employee(@records)

spec fn are_filed_by_employee(by_employee: Map<Text, Records>) -> Bool {
  every id, records in by_employee {
    records.absences.all(row => row.employee == id)
      and records.meals.all(row => row.employee == id)
      and records.extra_shifts.all(row => row.employee == id)
  }
}

// Makes a company that has no absences, meals or extra shifts yet.
pub fn Company.new(take policy: Policy, take schedules: Schedules) -> Company {
  employees = schedules.employees().sorted_by(employee => employee.id[..])
  records = Map.of(employees, employee => (copy employee.id, Records {}))
  if records.size != employees.size { panic("Python lists each employee once") }
  Company { policy, schedules, employees, records }
}

pub fn Company.add_absences(edit self, text: Str) {
  sheet.each_row<Absence>(text, (line, employee, row) => {
    records_for(edit @records, employee, line).absences.push(Absence { ..row, employee })
  })
}

pub fn Company.add_meals(edit self, text: Str) {
  sheet.each_row<Meal>(text, optional_columns: ["time"], (line, employee, row) => {
    records_for(edit @records, employee, line).meals.push(Meal { ..row, employee })
  })
}

pub fn Company.add_extra_shifts(edit self, text: Str) {
  sheet.each_row<ExtraShift>(text, (line, employee, row) => {
    records_for(edit @records, employee, line).extra_shifts.push(ExtraShift { ..row, employee })
  })
}

pub data UnknownEmployee { line: Int, id: Text }

pub UnknownEmployee is Shown {
  fn text(self) -> Text { "line {@line}: {@id} isn't an employee in schedules.csv" }
}

// Where a row belongs, given the id that's on its line.
fn records_for(edit by_employee: Map<Text, Records>, id: Str, line: Int) -> edit Records
    fails UnknownEmployee {
  by_employee.get(id) else fail UnknownEmployee { line, id }
}

pub fn Company.records_of(self, id: Str) -> read Records {
  @records.get(id) else panic("every employee has records")
}

// The day has the voucher and the reason that it deserves, under the rules of its own date. By
// `an_excerpt_has_the_same_facts`, these are the facts that all of the employee's rows give.
pub spec fn is_fair(
  day: Day,
  policy: Policy,
  records: Records,
  day_before: Plan,
  plan: Plan,
) -> Bool {
  rules = policy.rules_on(day.date) else return false
  facts =
    excerpt_of(records, time.epoch_day(day.date)).facts(day.date, day_before, plan, rules.midday)
  day.outcome.earns == deserves_voucher(rules, facts) and is_true_reason(day.outcome, rules, facts)
}

// There's a fair day for each plan, and their dates run on from `first`, which comes after `eve`.
spec fn Company.are_fair(
  self,
  days: [Day],
  id: Str,
  first: time.Date,
  eve: Plan,
  plans: [Plan],
) -> Bool {
  opaque
  records = @records.get(id) else return false
  days.size == plans.size and every i, day in days {
    time.days_between(first, day.date) == i
      and is_fair(day, @policy, records, if i == 0 { eve } else { plans[i - 1] }, plans[i])
  }
}

// No shift starts before the one of the day before has ended.
spec fn are_apart(plans: [Plan]) -> Bool {
  every i in 1..plans.size, night in plans[i - 1].hours, next in plans[i].hours {
    night.end <= 24 * 60 + next.start
  }
}

// No minute is among the hours of two of these plans, which are for one date after another.
spec fn share_no_minute(plans: [Plan]) -> Bool {
  opaque
  every i, earlier in plans, j, later in plans, minute: Int {
    if i < j and covers(later.hours, minute) {
      not covers(earlier.hours, (j - i) * 24 * 60 + minute)
    }
  }
}

// The plans are the scheduled ones, which run on from `first`, with this employee's extra shifts.
spec fn Company.are_full(
  self,
  plans: [Plan],
  id: Str,
  first: time.Date,
  scheduled: [Plan],
) -> Bool {
  opaque
  records = @records.get(id) else return false
  plans.size == scheduled.size and every i, plan in plans {
    records.is_full_plan(plan, time.epoch_day(first) + i, scheduled[i])
  }
}

// The plans at these two positions, which are for these dates, clash in this way.
spec fn Company.has_clash(
  self,
  kind: Clash,
  id: Str,
  eve: Plan,
  plans: [Plan],
  i: Int,
  earlier: time.Date,
  j: Int,
  later: time.Date,
) -> Bool {
  records = @records.get(id) else return false
  one = shift_of(@policy, records, earlier, eve, plans, i) else return false
  other = shift_of(@policy, records, later, eve, plans, j) else return false
  kind.is_between(one, other)
}

spec fn shift_of(
  policy: Policy,
  records: Records,
  date: time.Date,
  eve: Plan,
  plans: [Plan],
  at: Int,
) -> clash.Shift? {
  if not (0 <= at < plans.size) { return none }
  rules = try policy.rules_on(date)
  clash.Shift {
    date,
    rules,
    day_before: if at == 0 { eve } else { plans[at - 1] },
    plan: plans[at],
    records: excerpt_of(records, time.epoch_day(date)),
  }
}

// No minute of work counts towards two of the days' vouchers, and no meal costs two of them.
spec fn Company.never_clash(self, days: [Day], id: Str, eve: Plan, plans: [Plan]) -> Bool {
  opaque
  every i in 0..days.size, j in i + 1..days.size, kind: Clash {
    not @has_clash(kind, id, eve, plans, i, days[i].date, j, days[j].date)
  }
}

// These are all the days from `first` to `last`. Each is fair by this employee's own rows, and by
// the hours that Python gave when it was asked about this employee, these dates and the one before.
// No minute is among Python's hours for two of the days, and their extra shifts make no clash.
pub spec fn Company.is_count(
  self,
  days: [Day],
  id: Str,
  first: time.Date,
  last: time.Date,
) -> Bool {
  are_all_dates(days, first, last)
    and any Schedules.expand(_, employee, from, until) returned scheduled {
      employee == id
        and from == first
        and until == last
        and share_no_minute(scheduled)
        and any Company.plan_before(_, whose, date) returned eve {
          whose == id and date == first and any plans: List<Plan> {
            @are_full(plans, id, first, scheduled)
              and @are_fair(days, id, first, eve, plans)
              and @never_clash(days, id, eve, plans)
          }
        }
    }
}

// With a clash, it's an extra shift that overlaps. With none, it's two from schedules.csv.
pub data OverlappingShifts { id: Text, earlier: time.Date, later: time.Date, clash: Clash? = none }

// These neighbouring dates are both being counted. Either some of the hours that Python gave for
// the later one start before some of the earlier one's end, or with their extra shifts they do
// clash.
pub spec fn OverlappingShifts.is_real(
  self,
  company: Company,
  first: time.Date,
  last: time.Date,
) -> Bool {
  at = time.days_between(first, @later)
  time.days_between(@earlier, @later) == 1
    and any Schedules.expand(_, employee, from, until) returned scheduled {
      employee == @id
        and from == first
        and until == last
        and 1 <= at < scheduled.size
        and match @clash {
          none => any night in scheduled[at - 1].hours, next in scheduled[at].hours {
            24 * 60 + next.start < night.end
          }
          some(kind) => any Company.plan_before(_, whose, date) returned eve {
            whose == @id and date == first and any plans: List<Plan> {
              company.are_full(plans, @id, first, scheduled)
                and company.has_clash(kind, @id, eve, plans, at - 1, @earlier, at, @later)
            }
          }
        }
    }
}

// Judges every day from `first` to `last`, both included. Some rules must apply from `first`.
pub fn Company.days(self, id: Str, first: time.Date, last: time.Date) -> List<Day> {
  require first <= last
  claim if succeeds { @is_count(result, id, first, last) }
  claim if succeeds {
    is_in_order(result) and result.all(day => first <= day.date <= last)
  }

  claim if fails OverlappingShifts(overlap) {
    overlap.id == id and overlap.is_real(self, first, last)
  }

  dates = first.through(last)
  scheduled = @schedules.expand(id, first, last)
  if find_overlap(scheduled) is some(at) {
    fail OverlappingShifts { id, earlier: dates[at - 1], later: dates[at] }
  }

  records = @records_of(id)
  by_day = excerpts.for_days(records, first, dates.size)
  eve = @plan_before(id, first)
  plans =
    List.filled_by(dates.size, i => by_day[i].with_extra_hours(dates[i].day_number(), scheduled[i]))
  prove every i, plan in plans {
    records.is_full_plan(plan, time.epoch_day(first) + i, scheduled[i])
  } by {
    an_excerpt_has_the_same_hours(records, time.epoch_day(first) + i, plan, scheduled[i])
  }

  prove @are_full(plans, id, first, scheduled)

  days = judge_days(@policy, proof_only(records), by_day, dates, eve, plans)
  if @find_clash(days, id, by_day, eve, plans) is some((at, found)) {
    fail OverlappingShifts { id, earlier: dates[at - 1], later: dates[at], clash: found }
  }

  prove share_no_minute(scheduled)
  prove @are_fair(days, id, first, eve, plans)
  days
}

// The plan for the day before, with its extra hours.
fn Company.plan_before(self, id: Str, date: time.Date) -> Plan {
  spec eve_number = time.epoch_day(date) - 1

  claim if date <= first_python_date {
    @records_of(id).is_full_plan(result, eve_number, Plan { hours: [], holiday: none })
  } else {
    any Schedules.expand(_, employee, from, _) returned plans {
      employee == id
        and time.days_between(from, date) == 1
        and plans.first() is some(scheduled)
        and @records_of(id).is_full_plan(result, eve_number, scheduled)
    }
  }

  var scheduled = Plan { hours: [], holiday: none }
  if date > first_python_date {
    eve = date.plus_days(-1) else panic("it's after the first date")
    scheduled = @schedules.expand(id, eve, eve)[0]
  }

  @records_of(id).with_extra_hours(date.day_number() - 1, scheduled)
}

// The position of the first shift that starts before the one of the day before has ended.
fn find_overlap(plans: [Plan]) -> Int? {
  claim if result is some(at) { 1 <= at < plans.size and plans[at - 1].runs_into(plans[at]) }
  claim if result is none { are_apart(plans) }

  // A shift ends by the second midnight, so it can only reach the next one.
  claim if result is none and plans.all(plan => plan.is_possible()) { share_no_minute(plans) }

  for at in 1..plans.size {
    if plans[at - 1].runs_into(plans[at]) { return at }
  }

  none
}

// The position of the first shift that clashes with the one of the day before, and how.
fn Company.find_clash(
  self,
  days: [Day],
  id: Str,
  by_day: [Records],
  eve: Plan,
  plans: [Plan],
) -> (Int, Clash)? {
  require days.size == plans.size, days.size == by_day.size
  proved require @records.get(id) is some(records)
    and every i, day in days { by_day[i] == excerpt_of(records, time.epoch_day(day.date)) }
  proved require every i, day in days { time.days_between(days[0].date, day.date) == i }
  proved require plans.all(plan => plan.is_possible())
  claim if result is none { @never_clash(days, id, eve, plans) }
  claim if result is some((at, kind)) {
    1 <= at < days.size
      and @has_clash(kind, id, eve, plans, at - 1, days[at - 1].date, at, days[at].date)
  }

  for at in 1..plans.size {
    invariant every j in 1..at, kind: Clash {
      not plans[j - 1].runs_into(plans[j])
        or not @has_clash(kind, id, eve, plans, j - 1, days[j - 1].date, j, days[j].date)
    }

    if not plans[at - 1].runs_into(plans[at]) { continue }
    earlier = @shift_at(by_day[at - 1], days[at - 1].date, eve, plans, at - 1)
    later = @shift_at(by_day[at], days[at].date, eve, plans, at)
    if clash.between(earlier, later) is some(found) { return (at, found) }
  }

  prove every i in 0..days.size, j in i + 1..days.size, kind: Clash {
    not @has_clash(kind, id, eve, plans, i, days[i].date, j, days[j].date)
  } by {
    if @records.get(id) is some(records)
        and shift_of(@policy, records, days[i].date, eve, plans, i) is some(earlier)
        and shift_of(@policy, records, days[j].date, eve, plans, j) is some(later)
        and (j > i + 1 or not plans[i].runs_into(plans[j])) {
      clash.only_overlaps_clash(earlier, later)
    }
  }

  none
}

fn Company.shift_at(
  self,
  excerpt: Records,
  date: time.Date,
  eve: Plan,
  plans: [Plan],
  at: Int,
) -> clash.Shift {
  claim every all: Records {
    if excerpt == excerpt_of(all, time.epoch_day(date)) {
      result == shift_of(@policy, all, date, eve, plans, at)
    }
  }

  clash.Shift {
    date,
    rules: @policy.rules_on(date) else panic("the caller checked that some rules apply"),
    day_before: if at == 0 { eve } else { plans[at - 1] },
    plan: plans[at],
    records: excerpt,
  }
}

// `eve` is the plan for the date before the first. Each date is judged by its excerpt of `records`.
fn judge_days(
  policy: Policy,
  records: ProofOnly<Records>,
  by_day: [Records],
  dates: [time.Date],
  eve: Plan,
  plans: [Plan],
) -> List<Day> {
  require dates.size == plans.size, dates.size == by_day.size
  proved require every i, date in dates { by_day[i] == excerpt_of(records, time.epoch_day(date)) }
  proved require every i, date in dates { time.days_between(dates[0], date) == i }
  proved require plans.all(plan => plan.is_possible())
  claim result.size == dates.size and every i, day in result { day.date == dates[i] }
  claim every i, day in result {
    is_fair(day, policy, records, if i == 0 { eve } else { plans[i - 1] }, plans[i])
  }

  // No voucher is given for a shift in which a meal was reimbursed, or for a date that one names
  // without a time.
  claim every i, day in result, meal in records.meals {
    if is_eaten_during(meal, day.date, plans[i]) or (meal.time is none and meal.date == day.date) {
      not day.outcome.earns
    }
  }

  // No meal cancels two of the days, unless one's shift runs into the next.
  claim every meal in records.meals, i in 0..dates.size, j in i + 1..dates.size {
    (j == i + 1 and plans[i].runs_into(plans[j]))
      or not meal.cancels(dates[i], if i == 0 { eve } else { plans[i - 1] }, plans[i])
      or not meal.cancels(dates[j], plans[j - 1], plans[j])
  }

  // Any meal that could cancel a date is in its excerpt.
  prove every i, date in dates, meal in records.meals {
    if 0 <= time.days_between(date, meal.date) <= 1 { by_day[i].meals.has(meal) }
  }

  List.filled_by(dates.size, i => {
    rules = policy.rules_on(dates[i]) else panic("the caller checked that some rules apply")
    judge_day(rules, by_day[i], dates[i], if i == 0 { eve } else { plans[i - 1] }, plans[i])
  })
}

fn judge_day(rules: Rules, records: Records, date: time.Date, day_before: Plan, plan: Plan) -> Day {
  claim result.date == date
  claim result.outcome == rules.judge(records.facts(date, day_before, plan, rules.midday))
  claim if result.outcome.earns {
    not records.meals.any(meal => meal.cancels(date, day_before, plan))
  }

  outcome = rules.judge(records.facts(date, day_before, plan, rules.midday))
  note = match outcome {
    :not_scheduled | :holiday => plan.holiday else ""
    :reimbursed => records.note_with_meals(date, day_before, plan)
    :around_meal_break | :half_day_earned | :half_day | :absent =>
      records.note_with_absences(date, plan, rules.midday)
  }

  Day { date, outcome, note }
}
