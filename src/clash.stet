// An extra shift may overlap the shift of the day before or after. It counts in full all the same,
// unless the same work would earn two vouchers, or one meal would cost two.
import time
import ./entitlement { Facts, Rules }
import ./records { Records }
import ./schedules { Plan }

pub type Clash = same_work | same_meal

// One date of a count. Both plans include their extra hours.
pub data Shift { date: time.Date, rules: Rules, day_before: Plan, plan: Plan }

fn Shift.facts(self, records: Records) -> Facts {
  records.facts(@date, @day_before, @plan, @rules.midday)
}

// Says why these shifts, which are on one date and the next, can't both be counted.
pub fn between(earlier: Shift, later: Shift, records: Records) -> Clash? {
  (first, second) = (earlier.facts(records), later.facts(records))
  if earlier.rules.judge(first).earns and later.rules.judge(second).earns {
    return if first.presence.shares_work_with_next(second.presence) { :same_work } else { none }
  }

  has_shared_meal = records.meals.any(meal => {
    meal.cancels(earlier.date, earlier.day_before, earlier.plan)
      and meal.cancels(later.date, later.day_before, later.plan)
  })

  would_both_earn = earlier.rules.judge(Facts { ..first, is_reimbursed: false }).earns
    and later.rules.judge(Facts { ..second, is_reimbursed: false }).earns
  if has_shared_meal and would_both_earn { :same_meal } else { none }
}
