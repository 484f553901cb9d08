// All that's known today about who worked when, from which any day can be counted afresh.
import time
import ./account { Day }
import ./entitlement { Rules }
import ./policy { Policy }
import ./records { Records }
import ./schedules { Employee, Plan, Schedules }

pub data Company {
  policy: Policy,
  schedules: Schedules,
  employees: List<Employee>,
  records: Map<Text, Records>,
}

// Makes a company that has no absences or meals yet.
pub fn Company.new(take policy: Policy, take schedules: Schedules) -> Company {
  employees = schedules.employees().sorted_by(employee => employee.id[..])
  records = Map.of(employees, employee => (copy employee.id, Records {}))
  Company { policy, schedules, employees, records }
}

pub fn Company.records_of(self, id: Str) -> read Records {
  @records.get(id) else panic("every employee has records")
}

// Judges every day from `first` to `last`, both included. Some rules must apply from `first`.
pub fn Company.days(self, id: Str, first: time.Date, last: time.Date) -> List<Day> {
  require first <= last

  judge_days(@policy, @records_of(id), first.through(last), @schedules.expand(id, first, last))
}

fn judge_days(policy: Policy, records: Records, dates: [time.Date], plans: [Plan]) -> List<Day> {
  require dates.size == plans.size
  claim result.size == dates.size and every i, day in result { day.date == dates[i] }
  claim every day in result {
    if day.outcome.earns { not records.meals.any(meal => meal.date == day.date) }
  }

  List.filled_by(dates.size, i => {
    rules = policy.rules_on(dates[i]) else panic("the caller checked that some rules apply")
    judge_day(rules, records, dates[i], plans[i])
  })
}

fn judge_day(rules: Rules, records: Records, date: time.Date, plan: Plan) -> Day {
  claim result.date == date
  claim if result.outcome.earns { not records.meals.any(meal => meal.date == date) }

  outcome = rules.judge(records.facts(date, plan, rules.midday))
  note = match outcome {
    :not_scheduled | :holiday => plan.holiday else ""
    :reimbursed => records.meal_note(date)
    :around_meal_break | :half_day_earned | :half_day | :absent =>
      records.absence_note(date, plan, rules.midday)
  }

  Day { date, outcome, note }
}
