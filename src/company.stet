// All that's known today about who worked when, from which any day can be counted afresh.
import time
import ./account { Day, are_all_dates, is_in_order }
import ./clash { Clash }
import ./entitlement { deserves_voucher, is_true_reason }
import ./excerpts { an_excerpt_has_the_same_hours, excerpt_of }
import ./policy { Policy }
import ./presence { covers }
import ./records { Absence, ExtraShift, Meal, Records, is_eaten_during }
import ./schedules { Employee, Plan, Schedules }
import ./sheet
import ./shift { Shift }

// No schedule can begin earlier.
const first_python_date = time.Date { year: 1, month: 1, day: 1 }

pub type Company {
  pub readonly policy: Policy,
  pub readonly schedules: Schedules,
  pub readonly employees: List<Employee>,
  pub readonly records: Map<Text, Records>,
}
  // Nobody is listed twice, and there are records for just those who are listed.
  claim @employees.all_distinct(employee => employee.id)
  claim every id: Text {
    @records.has(id) == @employees.any(employee => employee.id == id)
  }
  // Nobody's days are judged by someone else's absence, meal or extra shift.
  claim are_filed_by_employee(@records)

spec fn are_filed_by_employee(by_employee: Map<Text, Records>) -> Bool {
  every id, records in by_employee {
    records.absences.all(row => row.employee == id)
      and records.meals.all(row => row.employee == id)
      and records.extra_shifts.all(row => row.employee == id)
  }
}

// Makes a company that has no absences, meals or extra shifts yet.
pub fn Company.new(take policy: Policy, take schedules: Schedules) -> Company {
  employees = schedules.employees().sorted_by(employee => employee.id[..])
  records = Map.of(employees, employee => (copy employee.id, Records {}))
  if records.size != employees.size { panic("Python lists each employee once") }
  Company { policy, schedules, employees, records }
}

pub fn Company.add_absences(edit self, text: Str) {
  sheet.each_row<Absence>(text, (line, employee, row) => {
    records_for(edit @records, employee, line).absences.push(Absence { ..row, employee })
  })
}

pub fn Company.add_meals(edit self, text: Str) {
  sheet.each_row<Meal>(text, optional_columns: ["time"], (line, employee, row) => {
    records_for(edit @records, employee, line).meals.push(Meal { ..row, employee })
  })
}

pub fn Company.add_extra_shifts(edit self, text: Str) {
  sheet.each_row<ExtraShift>(text, (line, employee, row) => {
    records_for(edit @records, employee, line).extra_shifts.push(ExtraShift { ..row, employee })
  })
}

pub data UnknownEmployee { line: Int, id: Text }

pub UnknownEmployee is Shown {
  fn text(self) -> Text { "line {@line}: {@id} isn't an employee in schedules.csv" }
}

// Where a row belongs, given the id that's on its line.
fn records_for(edit by_employee: Map<Text, Records>, id: Str, line: Int) -> edit Records
    fails UnknownEmployee {
  by_employee.get(id) else fail UnknownEmployee { line, id }
}

pub fn Company.records_of(self, id: Str) -> read Records {
  @records.get(id) else panic("every employee has records")
}

// The shift that has these plans, under the rules of its own date. By
// `an_excerpt_has_the_same_facts`, it has the facts that all of the employee's rows give.
spec fn shift_of(
  policy: Policy,
  records: Records,
  date: time.Date,
  day_before: Plan,
  plan: Plan,
) -> Shift? {
  rules = try policy.rules_on(date)
  Shift { date, rules, day_before, plan, records: excerpt_of(records, time.epoch_day(date)) }
}

// These are the employee's shifts from `first`, which comes after `eve`. There's one for each
// scheduled plan, with the extra hours of its date.
spec fn Company.has_shifts(
  self,
  shifts: [Shift],
  id: Str,
  first: time.Date,
  eve: Plan,
  scheduled: [Plan],
) -> Bool {
  opaque
  records = @records.get(id) else return false
  shifts.size == scheduled.size and every i, shift in shifts {
    day_before = if i == 0 { eve } else { shifts[i - 1].plan }
    time.days_between(first, shift.date) == i
      and records.is_full_plan(shift.plan, time.epoch_day(first) + i, scheduled[i])
      and shift == shift_of(@policy, records, shift.date, day_before, shift.plan)
  }
}

// Each shift is on the date after the one before it, and has that one's plan as its `day_before`.
spec fn are_consecutive(shifts: [Shift]) -> Bool {
  (every i, shift in shifts { time.days_between(shifts[0].date, shift.date) == i })
    and every i in 1..shifts.size { shifts[i].day_before == shifts[i - 1].plan }
}

// The day has the voucher and the reason that its shift deserves.
spec fn is_fair(day: Day, shift: Shift) -> Bool {
  facts = shift.records.facts(day.date, shift.day_before, shift.plan, shift.rules.midday)
  day.date == shift.date
    and day.outcome.earns == deserves_voucher(shift.rules, facts)
    and is_true_reason(day.outcome, shift.rules, facts)
}

spec fn are_fair(days: [Day], shifts: [Shift]) -> Bool {
  opaque
  days.size == shifts.size and every i, day in days { is_fair(day, shifts[i]) }
}

// No shift starts before the one of the day before has ended.
spec fn are_apart(plans: [Plan]) -> Bool {
  every i in 1..plans.size, night in plans[i - 1].hours, next in plans[i].hours {
    night.end <= 24 * 60 + next.start
  }
}

// No minute is among the hours of two of these plans, which are for one date after another.
spec fn share_no_minute(plans: [Plan]) -> Bool {
  opaque
  every i, earlier in plans, j, later in plans, minute: Int {
    if i < j and covers(later.hours, minute) {
      not covers(earlier.hours, (j - i) * 24 * 60 + minute)
    }
  }
}

// No minute of work counts towards two of the shifts' vouchers, and no meal costs two of them.
spec fn never_clash(shifts: [Shift]) -> Bool {
  opaque
  every i in 0..shifts.size, j in i + 1..shifts.size, kind: Clash {
    not kind.is_between(shifts[i], shifts[j])
  }
}

// These are all the days from `first` to `last`. Each is fair by this employee's own rows, and by
// the hours that Python gave when it was asked about this employee, these dates and the one before.
// No minute is among Python's hours for two of the days, and their extra shifts make no clash.
pub spec fn Company.is_count(
  self,
  days: [Day],
  id: Str,
  first: time.Date,
  last: time.Date,
) -> Bool {
  are_all_dates(days, first, last)
    and any Schedules.expand(_, employee, from, until) returned scheduled {
      employee == id
        and from == first
        and until == last
        and share_no_minute(scheduled)
        and any Company.plan_before(_, whose, date) returned eve {
          whose == id and date == first and any shifts: List<Shift> {
            @has_shifts(shifts, id, first, eve, scheduled)
              and are_fair(days, shifts)
              and never_clash(shifts)
          }
        }
    }
}

// Why the shifts of two neighbouring dates can't both be counted.
pub type Overlap =
  | scheduled     // in schedules.csv, one starts before the other has ended
  | extra(Clash)  // they clash through an extra shift

pub data OverlappingShifts { id: Text, earlier: time.Date, later: time.Date, cause: Overlap }

// These neighbouring dates are both being counted. Either some of the hours that Python gave for
// the later one start before some of the earlier one's end, or with their extra shifts they do
// clash.
pub spec fn OverlappingShifts.is_real(
  self,
  company: Company,
  first: time.Date,
  last: time.Date,
) -> Bool {
  at = time.days_between(first, @later)
  time.days_between(@earlier, @later) == 1
    and any Schedules.expand(_, employee, from, until) returned scheduled {
      employee == @id
        and from == first
        and until == last
        and 1 <= at < scheduled.size
        and match @cause {
          :scheduled => any night in scheduled[at - 1].hours, next in scheduled[at].hours {
            24 * 60 + next.start < night.end
          }
          :extra(kind) => any Company.plan_before(_, whose, date) returned eve {
            whose == @id and date == first and any shifts: List<Shift> {
              company.has_shifts(shifts, @id, first, eve, scheduled)
                and at < shifts.size
                and kind.is_between(shifts[at - 1], shifts[at])
            }
          }
        }
    }
}

// Judges every day from `first` to `last`, both included. Some rules must apply from `first`.
pub fn Company.days(self, id: Str, first: time.Date, last: time.Date) -> List<Day> {
  require first <= last
  claim if succeeds { @is_count(result, id, first, last) }
  claim if succeeds {
    is_in_order(result) and result.all(day => first <= day.date <= last)
  }

  claim if fails OverlappingShifts(overlap) {
    overlap.id == id and overlap.is_real(self, first, last)
  }

  dates = first.through(last)
  scheduled = @schedules.expand(id, first, last)
  if find_overlap(scheduled) is some(at) {
    fail OverlappingShifts { id, earlier: dates[at - 1], later: dates[at], cause: :scheduled }
  }

  shifts = @shifts(id, dates, @plan_before(id, first), scheduled)
  if find_clash(shifts) is some((at, found)) {
    fail OverlappingShifts { id, earlier: dates[at - 1], later: dates[at], cause: :extra(found) }
  }

  judge_days(shifts, proof_only(@records_of(id)))
}

// `eve` is the plan for the day before the first of these dates.
fn Company.shifts(
  self,
  id: Str,
  dates: [time.Date],
  eve: Plan,
  take scheduled: List<Plan>,
) -> List<Shift> {
  from self

  require dates.size == scheduled.size, dates.size > 0
  proved require every i, date in dates { time.days_between(dates[0], date) == i }
  proved require scheduled.all(plan => plan.is_possible())
  claim @has_shifts(result, id, dates[0], eve, old scheduled)
  claim result.size == dates.size and every i, shift in result { shift.date == dates[i] }
  claim are_consecutive(result) and result.all(shift => shift.plan.is_possible())
  claim every shift in result {
    shift.records == excerpt_of(@records_of(id), time.epoch_day(shift.date))
  }

  records = @records_of(id)
  var by_day = excerpts.for_days(records, dates[0], dates.size)
  var shifts = List<Shift>()
  shifts.reserve(dates.size)
  for at, usual in take scheduled {
    invariant every i in at..dates.size {
      by_day[i] == excerpt_of(records, time.epoch_day(dates[i]))
    }

    invariant @has_shifts(shifts, id, dates[0], eve, (old scheduled)[..at])

    date = dates[at]
    excerpt = replace(edit by_day[at], Records {})
    plan = excerpt.with_extra_hours(date.day_number(), usual)
    proof an_excerpt_has_the_same_hours(records, time.epoch_day(date), plan, (old scheduled)[at])
    shifts.push(Shift {
      date,
      rules: @policy.rules_on(date) else panic("the caller checked that some rules apply"),
      day_before: shifts.last()?.plan else eve,
      plan,
      records: excerpt,
    })
  }

  shifts
}

// The plan for the day before, with its extra hours.
fn Company.plan_before(self, id: Str, date: time.Date) -> Plan {
  spec eve_number = time.epoch_day(date) - 1

  claim if date <= first_python_date {
    @records_of(id).is_full_plan(result, eve_number, Plan { hours: [], holiday: none })
  } else {
    any Schedules.expand(_, employee, from, _) returned plans {
      employee == id
        and time.days_between(from, date) == 1
        and plans.first() is some(scheduled)
        and @records_of(id).is_full_plan(result, eve_number, scheduled)
    }
  }

  var scheduled = Plan { hours: [], holiday: none }
  if date > first_python_date {
    eve = date.plus_days(-1) else panic("it's after the first date")
    scheduled = @schedules.expand(id, eve, eve)[0]
  }

  @records_of(id).with_extra_hours(date.day_number() - 1, scheduled)
}

// The position of the first shift that starts before the one of the day before has ended.
fn find_overlap(plans: [Plan]) -> Int? {
  claim if result is some(at) { 1 <= at < plans.size and plans[at - 1].runs_into(plans[at]) }
  claim if result is none { are_apart(plans) }

  // A shift ends by the second midnight, so it can only reach the next one.
  claim if result is none and plans.all(plan => plan.is_possible()) { share_no_minute(plans) }

  for at in 1..plans.size {
    if plans[at - 1].runs_into(plans[at]) { return at }
  }

  none
}

// The position of the first shift that clashes with the one of the day before, and how.
fn find_clash(shifts: [Shift]) -> (Int, Clash)? {
  proved require are_consecutive(shifts), shifts.all(shift => shift.plan.is_possible())
  claim if result is none { never_clash(shifts) }
  claim if result is some((at, kind)) {
    1 <= at < shifts.size and kind.is_between(shifts[at - 1], shifts[at])
  }

  for at in 1..shifts.size {
    invariant every j in 1..at, kind: Clash {
      not shifts[j - 1].plan.runs_into(shifts[j].plan)
        or not kind.is_between(shifts[j - 1], shifts[j])
    }

    if not shifts[at - 1].plan.runs_into(shifts[at].plan) { continue }
    if clash.between(shifts[at - 1], shifts[at]) is some(found) { return (at, found) }
  }

  prove every i in 0..shifts.size, j in i + 1..shifts.size, kind: Clash {
    not kind.is_between(shifts[i], shifts[j])
  } by {
    if j > i + 1 or not shifts[i].plan.runs_into(shifts[j].plan) {
      clash.only_overlaps_clash(shifts[i], shifts[j])
    }
  }

  none
}

// `records` has all of the employee's rows, so the claims cover those that an excerpt leaves out.
fn judge_days(shifts: [Shift], records: ProofOnly<Records>) -> List<Day> {
  proved require are_consecutive(shifts), shifts.all(shift => shift.plan.is_possible())
  proved require every shift in shifts {
    shift.records == excerpt_of(records, time.epoch_day(shift.date))
  }

  claim result.size == shifts.size and every i, day in result { day.date == shifts[i].date }
  claim are_fair(result, shifts)

  // No voucher is given for a shift in which a meal was reimbursed, or for a date that one names
  // without a time.
  claim every i, day in result, meal in records.meals {
    if is_eaten_during(meal, day.date, shifts[i].plan)
        or (meal.time is none and meal.date == day.date) {
      not day.outcome.earns
    }
  }

  // No meal cancels two of the days, unless one's shift runs into the next.
  claim every meal in records.meals, i, earlier in shifts, j, later in shifts {
    if i < j and not (j == i + 1 and earlier.plan.runs_into(later.plan)) {
      not meal.cancels(earlier.date, earlier.day_before, earlier.plan)
        or not meal.cancels(later.date, later.day_before, later.plan)
    }
  }

  // Any meal that could cancel a date is in its excerpt.
  prove every shift in shifts, meal in records.meals {
    if 0 <= time.days_between(shift.date, meal.date) <= 1 { shift.records.meals.has(meal) }
  }

  shifts.map(shift => shift.judge())
}
