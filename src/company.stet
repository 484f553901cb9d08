// All that's known today about who worked when, from which any day can be counted afresh.
import time
import ./account { Day, are_all_dates, is_in_order }
import ./entitlement { Rules, deserves_voucher, is_true_reason }
import ./policy { Policy }
import ./presence { covers }
import ./records { Records, are_filed_by_employee }
import ./schedules { Employee, Plan, Schedules }

pub type Company {
  pub readonly policy: Policy,
  pub readonly schedules: Schedules,
  pub readonly employees: List<Employee>,
  pub readonly records: Map<Text, Records>,
}
  // Nobody is listed twice, and there are records for just those who are listed.
  claim @employees.all_distinct(employee => employee.id)
  claim every id: Text {
    @records.has(id) == @employees.any(employee => employee.id == id)
  }
  // Nobody's days are judged by someone else's absence or meal.
  claim are_filed_by_employee(@records)

// Makes a company that has no absences or meals yet.
pub fn Company.new(take policy: Policy, take schedules: Schedules) -> Company {
  employees = schedules.employees().sorted_by(employee => employee.id[..])
  records = Map.of(employees, employee => (copy employee.id, Records {}))
  if records.size != employees.size { panic("Python lists each employee once") }
  Company { policy, schedules, employees, records }
}

pub fn Company.add_absences(edit self, text: Str) { records.add_absences(edit @records, text) }
pub fn Company.add_meals(edit self, text: Str) { records.add_meals(edit @records, text) }

pub fn Company.records_of(self, id: Str) -> read Records {
  @records.get(id) else panic("every employee has records")
}

// The day has the voucher and the reason that it deserves, under the rules of its own date.
pub spec fn is_fair(day: Day, policy: Policy, records: Records, plan: Plan) -> Bool {
  rules = policy.rules_on(day.date) else return false
  facts = records.facts(day.date, plan, rules.midday)
  day.outcome.earns == deserves_voucher(rules, facts) and is_true_reason(day.outcome, rules, facts)
}

// There's a fair day for each plan, and their dates run on from `first`.
spec fn Company.are_fair(self, days: [Day], id: Str, first: time.Date, plans: [Plan]) -> Bool {
  opaque
  records = @records.get(id) else return false
  days.size == plans.size and every i, day in days {
    time.days_between(first, day.date) == i and is_fair(day, @policy, records, plans[i])
  }
}

// No minute is among the hours of two of these plans, which are for one date after another.
spec fn share_no_minute(plans: [Plan]) -> Bool {
  opaque
  every i, earlier in plans, j, later in plans, minute: Int {
    if i < j and covers(later.hours, minute) {
      not covers(earlier.hours, (j - i) * 24 * 60 + minute)
    }
  }
}

// These are all the days from `first` to `last`. Each is fair by this employee's own rows, and by
// the hours that Python gave when it was asked about this employee and these dates. No minute of
// those hours counts towards two of the days.
pub spec fn Company.is_count(
  self,
  days: [Day],
  id: Str,
  first: time.Date,
  last: time.Date,
) -> Bool {
  are_all_dates(days, first, last)
    and any Schedules.expand(_, employee, from, until) returned plans {
      employee == id
        and from == first
        and until == last
        and @are_fair(days, id, first, plans)
        and share_no_minute(plans)
    }
}

pub data OverlappingShifts { id: Text, earlier: time.Date, later: time.Date }

// Python gave the employee hours on these neighbouring dates, both of which are being counted, and
// some of the later date's start before some of the earlier date's end.
pub spec fn OverlappingShifts.is_real(self, first: time.Date, last: time.Date) -> Bool {
  at = time.days_between(first, @later)
  time.days_between(@earlier, @later) == 1
    and any Schedules.expand(_, employee, from, until) returned plans {
      employee == @id
        and from == first
        and until == last
        and 1 <= at < plans.size
        and any night in plans[at - 1].hours, next in plans[at].hours {
          24 * 60 + next.start < night.end
        }
    }
}

// Judges every day from `first` to `last`, both included. Some rules must apply from `first`.
pub fn Company.days(self, id: Str, first: time.Date, last: time.Date) -> List<Day> {
  require first <= last
  claim if succeeds { @is_count(result, id, first, last) }
  claim if succeeds {
    is_in_order(result) and result.all(day => first <= day.date <= last)
  }

  claim if fails OverlappingShifts(overlap) { overlap.id == id and overlap.is_real(first, last) }

  dates = first.through(last)
  plans = @schedules.expand(id, first, last)
  if find_overlap(plans) is some(at) {
    fail OverlappingShifts { id, earlier: dates[at - 1], later: dates[at] }
  }

  judge_days(@policy, @records_of(id), dates, plans)
}

// The position of the first shift that starts before the one of the day before has ended.
fn find_overlap(plans: [Plan]) -> Int? {
  claim if result is some(at) { 1 <= at < plans.size and plans[at - 1].runs_into(plans[at]) }

  // A shift ends by the second midnight, so it can only reach the next one.
  claim if result is none and plans.all(plan => plan.is_possible()) { share_no_minute(plans) }

  for at in 1..plans.size {
    if plans[at - 1].runs_into(plans[at]) { return at }
  }

  none
}

fn judge_days(policy: Policy, records: Records, dates: [time.Date], plans: [Plan]) -> List<Day> {
  require dates.size == plans.size
  claim result.size == dates.size and every i, day in result { day.date == dates[i] }
  claim every i, day in result { is_fair(day, policy, records, plans[i]) }
  claim every day in result {
    if day.outcome.earns { not records.meals.any(meal => meal.date == day.date) }
  }

  List.filled_by(dates.size, i => {
    rules = policy.rules_on(dates[i]) else panic("the caller checked that some rules apply")
    judge_day(rules, records, dates[i], plans[i])
  })
}

fn judge_day(rules: Rules, records: Records, date: time.Date, plan: Plan) -> Day {
  claim result.date == date
  claim result.outcome == rules.judge(records.facts(date, plan, rules.midday))
  claim if result.outcome.earns { not records.meals.any(meal => meal.date == date) }

  outcome = rules.judge(records.facts(date, plan, rules.midday))
  note = match outcome {
    :not_scheduled | :holiday => plan.holiday else ""
    :reimbursed => records.meal_note(date)
    :around_meal_break | :half_day_earned | :half_day | :absent =>
      records.absence_note(date, plan, rules.midday)
  }

  Day { date, outcome, note }
}
