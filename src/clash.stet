// An extra shift may overlap the shift of the day before or after. It counts in full all the same,
// unless both would earn a voucher but for meals, and they share some work or a meal.
import time
import ./entitlement { Facts }
import ./shift { Shift }

pub type Clash = same_work | same_meal

spec fn share_work(earlier: Shift, later: Shift) -> Bool {
  gap = time.days_between(earlier.date, later.date) * 24 * 60
  any minute: Int { earlier.is_worked(gap + minute) and later.is_worked(minute) }
}

// Some minute is worked in both shifts, and both would earn a voucher but for meals.
spec fn would_earn_by_same_work(earlier: Shift, later: Shift) -> Bool {
  share_work(earlier, later) and earlier.earns_but_for_meals() and later.earns_but_for_meals()
}

// One meal cancels both shifts, and both would earn a voucher but for meals.
spec fn lose_by_same_meal(earlier: Shift, later: Shift) -> Bool {
  shares_a_meal = any meal in earlier.records.meals {
    meal.cancels(earlier.date, earlier.day_before, earlier.plan)
      and meal.cancels(later.date, later.day_before, later.plan)
  }

  shares_a_meal and earlier.earns_but_for_meals() and later.earns_but_for_meals()
}

pub spec fn Clash.is_between(self, earlier: Shift, later: Shift) -> Bool {
  opaque
  match self {
    :same_work => would_earn_by_same_work(earlier, later)
    :same_meal => lose_by_same_meal(earlier, later)
  }
}

// Says why these shifts, which are on one date and the next, can't both be counted.
pub fn between(earlier: Shift, later: Shift) -> Clash? {
  proved require time.days_between(earlier.date, later.date) == 1
  proved require earlier.plan.is_possible(), later.plan.is_possible()
  claim if Clash.same_work.is_between(earlier, later) { result is not none }
  claim if result is some(clash) { clash.is_between(earlier, later) }

  // If they clash in both ways, it's the meal that's named.
  claim if Clash.same_meal.is_between(earlier, later) { result == :same_meal }

  // Work whose voucher a meal cancelled doesn't earn one under the other date.
  claim if result is none and share_work(earlier, later) {
    not (earlier.is_cancelled() and later.earns())
      and not (later.is_cancelled() and earlier.earns())
  }

  (first, second) = (earlier.facts(), later.facts())
  would_both_earn = earlier.rules.judge(Facts { ..first, is_reimbursed: false }).earns
    and later.rules.judge(Facts { ..second, is_reimbursed: false }).earns
  if not would_both_earn { return none }

  has_shared_meal = earlier.records.meals.any(meal => {
    meal.cancels(earlier.date, earlier.day_before, earlier.plan)
      and meal.cancels(later.date, later.day_before, later.plan)
  })

  if has_shared_meal { return :same_meal }
  if first.presence.shares_work_with_next(second.presence) { :same_work } else { none }
}

// Shifts clash only on neighbouring dates, and only if the first runs into the second.
pub proof fn only_overlaps_clash(earlier: Shift, later: Shift) {
  spec days_apart = time.days_between(earlier.date, later.date)

  require earlier.plan.is_possible(), later.plan.is_possible()
  require days_apart > 1
    or (days_apart == 1
      and later.day_before == earlier.plan
      and not earlier.plan.runs_into(later.plan))

  claim every clash: Clash { not clash.is_between(earlier, later) }
}
