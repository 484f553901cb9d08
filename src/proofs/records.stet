// What the rows of absences.csv and extra-shifts.csv can and can't do to a day's voucher.
part of records

// Rows that take the same minutes give the same answer, however they're split or overlapped.
pub proof fn overlapping_rows_are_harmless(
  rules: Rules,
  date: time.Date,
  day_before: Plan,
  plan: Plan,
  one: Records,
  other: Records,
) {
  require one.meals == other.meals
  require every minute: Int {
    is_away(one, date, rules.midday, minute) == is_away(other, date, rules.midday, minute)
  }

  claim rules.judge(one.facts(date, day_before, plan, rules.midday)).earns
    == rules.judge(other.facts(date, day_before, plan, rules.midday)).earns

  entitlement.only_the_absent_minutes_matter(
    rules,
    one.facts(date, day_before, plan, rules.midday),
    other.facts(date, day_before, plan, rules.midday),
  )
}

// Adding rows never earns a voucher. Taken both ways, repeating or reordering them changes nothing.
pub proof fn more_rows_never_earn_a_voucher(
  rules: Rules,
  date: time.Date,
  day_before: Plan,
  plan: Plan,
  more: Records,
  less: Records,
) {
  require more.meals == less.meals, every row in less.absences { more.absences.has(row) }
  claim if rules.judge(more.facts(date, day_before, plan, rules.midday)).earns {
    rules.judge(less.facts(date, day_before, plan, rules.midday)).earns
  }

  entitlement.absence_never_earns_a_voucher(
    rules,
    more.facts(date, day_before, plan, rules.midday),
    less.facts(date, day_before, plan, rules.midday),
  )
}

// A `day` absence leaves each of its dates without a voucher, whatever the hours and the rules.
pub proof fn a_day_off_earns_nothing(
  rules: Rules,
  date: time.Date,
  day_before: Plan,
  plan: Plan,
  records: Records,
) {
  require any row in records.absences { row.part == :day and row.from <= date <= row.until }
  claim not rules.judge(records.facts(date, day_before, plan, rules.midday)).earns
}

// A row takes nothing outside its own dates, except that hours may reach one shift further.
pub proof fn a_row_leaves_other_dates_alone(row: Absence, date: time.Date, midday: ClockTime) {
  spec reach = Int(row.part is :hours(_))

  require time.days_between(date, row.from) > reach or time.days_between(row.until, date) > reach

  claim row.spans_on(date, midday).is_empty()
}

// Only which extra shifts there are matters, and not how often or in what order they're entered.
// Each pair of plans is for the day before `date`, and then for `date`.
pub proof fn an_extra_shift_counts_once(
  rules: Rules,
  date: time.Date,
  scheduled: (Plan, Plan),
  once: Records,
  plans_once: (Plan, Plan),
  again: Records,
  plans_again: (Plan, Plan),
) {
  require once.absences == again.absences, once.meals == again.meals
  require every row: ExtraShift { once.extra_shifts.has(row) == again.extra_shifts.has(row) }
  require once.is_full_plan(plans_once.0, time.epoch_day(date) - 1, scheduled.0)
  require once.is_full_plan(plans_once.1, time.epoch_day(date), scheduled.1)
  require again.is_full_plan(plans_again.0, time.epoch_day(date) - 1, scheduled.0)
  require again.is_full_plan(plans_again.1, time.epoch_day(date), scheduled.1)
  claim rules.judge(once.facts(date, plans_once.0, plans_once.1, rules.midday)).earns
    == rules.judge(again.facts(date, plans_again.0, plans_again.1, rules.midday)).earns

  prove every span: Span {
    plans_once.0.hours.has(span) == plans_again.0.hours.has(span)
  }

  prove every span: Span {
    plans_once.1.hours.has(span) == plans_again.1.hours.has(span)
  }

  prove every meal in once.meals {
    meal.cancels(date, plans_once.0, plans_once.1)
      == meal.cancels(date, plans_again.0, plans_again.1)
  }

  entitlement.only_the_absent_minutes_matter(
    rules,
    once.facts(date, plans_once.0, plans_once.1, rules.midday),
    again.facts(date, plans_again.0, plans_again.1, rules.midday),
  )
}
