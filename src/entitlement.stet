// The company's rules for whether one day earns a voucher.
import time
import ./hours { ClockTime, Hours, day_offsets, minutes_per_day }
import ./presence { Presence, Span, covers, minutes_in, more_absence_means_less_work, shift_window }

// What a half day earns. That's any day with work that isn't on both sides of a meal break.
pub type HalfDays = no_voucher | if_into_meal_break | voucher

pub type Minutes = Int where 1 <= it <= minutes_per_day

pub data Rules {
  from: time.Date,
  meal_breaks: List<Hours>,
  minutes_each_side: Minutes,  // of work, before a meal break and again after it
  midday: ClockTime,           // where a morning off ends, and an afternoon off begins
  half_days: HalfDays,
  half_day_minutes: Minutes,  // of work, without which a half day earns nothing
}

// Orders are saved with these names.
pub table Outcome   | earns: Bool | reason: Str {
  around_meal_break | true        | "worked before and after a meal break"
  half_day_earned   | true        | "half day that earns a voucher"
  half_day          | false       | "did not work enough before and after a meal break"
  reimbursed        | false       | "meal already reimbursed"
  absent            | false       | "absent"
  holiday           | false       | "public holiday"
  not_scheduled     | false       | "not scheduled to work"
}

pub data Facts { presence: Presence, is_holiday: Bool = false, is_reimbursed: Bool = false }

spec fn has_work(presence: Presence, start: Int, end: Int, at_least: Int) -> Bool {
  minutes_in(presence, start, end) >= at_least
}

spec fn works_around_a_break(rules: Rules, day: Presence) -> Bool {
  any meal in rules.meal_breaks {
    any offset in day_offsets {
      has_work(day, 0, meal.on_day(offset).start, rules.minutes_each_side)
        and has_work(day, meal.on_day(offset).end, shift_window.end, rules.minutes_each_side)
    }
  }
}

spec fn is_good_half_day(rules: Rules, day: Presence) -> Bool {
  is_into = any meal in rules.meal_breaks {
    any offset in day_offsets {
      has_work(day, meal.on_day(offset).start, meal.on_day(offset).end, 1)
    }
  }

  has_work(day, 0, shift_window.end, rules.half_day_minutes)
    and (rules.half_days == :voucher or (rules.half_days == :if_into_meal_break and is_into))
}

// The rule as README.md gives it.
pub spec fn deserves_voucher(rules: Rules, facts: Facts) -> Bool {
  day = facts.presence
  not facts.is_reimbursed
    and has_work(day, 0, shift_window.end, 1)
    and (works_around_a_break(rules, day) or is_good_half_day(rules, day))
}

// What has to be so, for an employee to be given each reason.
pub spec fn is_true_reason(outcome: Outcome, rules: Rules, facts: Facts) -> Bool {
  day = facts.presence
  is_scheduled = not day.scheduled.is_empty()
  has_worked = has_work(day, 0, shift_window.end, 1)
  paid_for_own_meal = has_worked and not facts.is_reimbursed
  is_half_day = paid_for_own_meal and not works_around_a_break(rules, day)
  match outcome {
    :around_meal_break => paid_for_own_meal and works_around_a_break(rules, day)
    :half_day_earned => is_half_day and is_good_half_day(rules, day)
    :half_day => is_half_day and not is_good_half_day(rules, day)
    :reimbursed => has_worked and facts.is_reimbursed
    :absent => is_scheduled and not has_worked
    :holiday => not is_scheduled and facts.is_holiday
    :not_scheduled => not is_scheduled and not facts.is_holiday
  }
}

pub fn Rules.judge(self, facts: Facts) -> Outcome {
  claim result.earns == deserves_voucher(self, facts)

  // The reason that's given is true, and no other is.
  claim is_true_reason(result, self, facts)
  claim every other: Outcome {
    if is_true_reason(other, self, facts) { other == result }
  }

  // No meal is paid for twice, and no voucher is given for a day without work.
  claim if facts.is_reimbursed { not result.earns }
  claim if result.earns { minutes_in(facts.presence, 0, shift_window.end) > 0 }

  presence = facts.presence
  if presence.scheduled.is_empty() {
    return if facts.is_holiday { :holiday } else { :not_scheduled }
  }

  if presence.minutes_worked(shift_window) == 0 { return :absent }
  if facts.is_reimbursed { return :reimbursed }
  if @is_around_meal_break(presence) { return :around_meal_break }
  if @half_day_earns(presence) { :half_day_earned } else { :half_day }
}

fn Rules.is_around_meal_break(self, presence: Presence) -> Bool {
  @any_meal_break(meal => {
    presence.minutes_worked(Span { start: shift_window.start, end: meal.start })
        >= @minutes_each_side
      and presence.minutes_worked(Span { start: meal.end, end: shift_window.end })
        >= @minutes_each_side
  })
}

fn Rules.half_day_earns(self, presence: Presence) -> Bool {
  presence.minutes_worked(shift_window) >= @half_day_minutes and match @half_days {
    :no_voucher => false
    :if_into_meal_break => @any_meal_break(meal => presence.minutes_worked(meal) > 0)
    :voucher => true
  }
}

// Meal breaks recur every day, so a night shift can meet the next day's.
fn Rules.any_meal_break(self, passes: fn(Span) -> Bool) -> Bool {
  @meal_breaks.any(meal => day_offsets.any(offset => passes(meal.on_day(offset))))
}

// Whether `more` is the same day as `less`, with at least the same minutes of absence.
spec fn has_more_absence(more: Facts, less: Facts) -> Bool {
  more.is_reimbursed == less.is_reimbursed and every minute: Int {
    covers(more.presence.scheduled, minute) == covers(less.presence.scheduled, minute)
      and if covers(less.presence.absent, minute) { covers(more.presence.absent, minute) }
  }
}

pub proof fn absence_never_earns_a_voucher(rules: Rules, more: Facts, less: Facts) {
  require has_more_absence(more, less)
  claim if rules.judge(more).earns { rules.judge(less).earns }

  prove every start: Int {
    every end: Int {
      minutes_in(more.presence, start, end) <= minutes_in(less.presence, start, end)
    }
  } by {
    // No stretch of the day gains work, and every rule asks for at least some amount of it.
    more_absence_means_less_work(more.presence, less.presence, start, end)
  }
}

// So it makes no difference how absences or hours are repeated, split, ordered or overlapped.
pub proof fn only_the_absent_minutes_matter(rules: Rules, one: Facts, other: Facts) {
  require has_more_absence(one, other), has_more_absence(other, one)
  claim rules.judge(one).earns == rules.judge(other).earns

  // If one earns a voucher, so does the other,
  absence_never_earns_a_voucher(rules, one, other)

  // and the other way round.
  absence_never_earns_a_voucher(rules, other, one)
}
