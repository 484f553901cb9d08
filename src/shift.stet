// One date of a count, with all that's needed to judge it.
import time
import ./account { Day }
import ./entitlement { Facts, Rules, deserves_voucher }
import ./presence { covers }
import ./records { Records, is_away }
import ./schedules { Plan }

// Both plans include their extra hours, and `records` is the date's excerpt.
pub data Shift {
  date: time.Date,
  rules: read Rules,
  day_before: Plan,
  plan: Plan,
  records: Records,
}

pub fn Shift.facts(self) -> Facts { @records.facts(@date, @day_before, @plan, @rules.midday) }

pub fn Shift.judge(self) -> Day {
  claim result.date == @date
  claim result.outcome == @rules.judge(@records.facts(@date, @day_before, @plan, @rules.midday))
  claim if result.outcome.earns {
    not @records.meals.any(meal => meal.cancels(@date, @day_before, @plan))
  }

  outcome = @rules.judge(@facts())
  note = match outcome {
    :not_scheduled | :holiday => @plan.holiday else ""
    :reimbursed => @records.note_with_meals(@date, @day_before, @plan)
    :around_meal_break | :half_day_earned | :half_day | :absent =>
      @records.note_with_absences(@date, @plan, @rules.midday)
  }

  Day { date: @date, outcome, note }
}

pub spec fn Shift.is_worked(self, minute: Int) -> Bool {
  covers(@plan.hours, minute) and not is_away(@records, @date, @rules.midday, minute)
}

pub spec fn Shift.earns(self) -> Bool { deserves_voucher(@rules, @facts()) }

pub spec fn Shift.earns_but_for_meals(self) -> Bool {
  deserves_voucher(@rules, Facts { ..@facts(), is_reimbursed: false })
}

pub spec fn Shift.is_cancelled(self) -> Bool { @earns_but_for_meals() and not @earns() }
