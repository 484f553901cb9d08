// An extra shift may overlap the shift of the day before or after. It counts in full all the same,
// unless both would earn a voucher but for meals, and they share some work or a meal.
import time
import ./entitlement { Facts, Rules, deserves_voucher }
import ./presence { covers }
import ./records { Records, is_away }
import ./schedules { Plan }

pub type Clash = same_work | same_meal

// One date of a count. Both plans include their extra hours.
pub data Shift { date: time.Date, rules: Rules, day_before: Plan, plan: Plan }

fn Shift.facts(self, records: Records) -> Facts {
  records.facts(@date, @day_before, @plan, @rules.midday)
}

spec fn Shift.is_worked(self, records: Records, minute: Int) -> Bool {
  covers(@plan.hours, minute) and not is_away(records, @date, @rules.midday, minute)
}

spec fn Shift.earns(self, records: Records) -> Bool { deserves_voucher(@rules, @facts(records)) }

spec fn Shift.earns_but_for_meals(self, records: Records) -> Bool {
  deserves_voucher(@rules, Facts { ..@facts(records), is_reimbursed: false })
}

spec fn Shift.is_cancelled(self, records: Records) -> Bool {
  @earns_but_for_meals(records) and not @earns(records)
}

spec fn share_work(earlier: Shift, later: Shift, records: Records) -> Bool {
  gap = time.days_between(earlier.date, later.date) * 24 * 60
  any minute: Int {
    earlier.is_worked(records, gap + minute) and later.is_worked(records, minute)
  }
}

// Some minute is worked in both shifts, and both would earn a voucher but for meals.
spec fn earn_by_same_work(earlier: Shift, later: Shift, records: Records) -> Bool {
  share_work(earlier, later, records)
    and earlier.earns_but_for_meals(records)
    and later.earns_but_for_meals(records)
}

// One meal cancels both shifts, and both would earn a voucher but for meals.
spec fn lose_by_same_meal(earlier: Shift, later: Shift, records: Records) -> Bool {
  shares_a_meal = any meal in records.meals {
    meal.cancels(earlier.date, earlier.day_before, earlier.plan)
      and meal.cancels(later.date, later.day_before, later.plan)
  }

  shares_a_meal and earlier.earns_but_for_meals(records) and later.earns_but_for_meals(records)
}

pub spec fn Clash.is_between(self, earlier: Shift, later: Shift, records: Records) -> Bool {
  opaque
  match self {
    :same_work => earn_by_same_work(earlier, later, records)
    :same_meal => lose_by_same_meal(earlier, later, records)
  }
}

// Says why these shifts, which are on one date and the next, can't both be counted.
pub fn between(earlier: Shift, later: Shift, records: Records) -> Clash? {
  proved require time.days_between(earlier.date, later.date) == 1
  proved require earlier.plan.is_possible(), later.plan.is_possible()
  claim if Clash.same_work.is_between(earlier, later, records) { result is not none }
  claim if result is some(clash) { clash.is_between(earlier, later, records) }

  // If they clash in both ways, it's the meal that's named.
  claim if Clash.same_meal.is_between(earlier, later, records) { result == :same_meal }

  // Work whose voucher a meal cancelled doesn't earn one under the other date.
  claim if result is none and share_work(earlier, later, records) {
    not (earlier.is_cancelled(records) and later.earns(records))
      and not (later.is_cancelled(records) and earlier.earns(records))
  }

  (first, second) = (earlier.facts(records), later.facts(records))
  would_both_earn = earlier.rules.judge(Facts { ..first, is_reimbursed: false }).earns
    and later.rules.judge(Facts { ..second, is_reimbursed: false }).earns
  if not would_both_earn { return none }

  has_shared_meal = records.meals.any(meal => {
    meal.cancels(earlier.date, earlier.day_before, earlier.plan)
      and meal.cancels(later.date, later.day_before, later.plan)
  })

  if has_shared_meal { return :same_meal }
  if first.presence.shares_work_with_next(second.presence) { :same_work } else { none }
}

// Shifts clash only on neighbouring dates, and only if the first runs into the second.
pub proof fn only_overlaps_clash(earlier: Shift, later: Shift, records: Records) {
  spec days_apart = time.days_between(earlier.date, later.date)

  require earlier.plan.is_possible(), later.plan.is_possible()
  require days_apart > 1
    or (days_apart == 1
      and later.day_before == earlier.plan
      and not earlier.plan.runs_into(later.plan))

  claim every clash: Clash { not clash.is_between(earlier, later, records) }
}
