// Deals an employee's rows out to the days that they can affect, so that judging a day doesn't look
// through their whole history. A day's share of the rows is its excerpt.
import time
import ./hours { ClockTime }
import ./records { Absence, ExtraShift, Meal, Records, is_away }
import ./schedules { Plan }

// The numbers of the first and the last day whose shift a row can affect.
data Reach { first: Int, last: Int }

spec fn Reach.has(self, day_number: Int) -> Bool { @first <= day_number <= @last }

// Hours go by the clock. So 02:00-06:00 on the first date is taken from the night shift of the day
// before, and 23:00-10:00 on the last runs into the shift of the day after.
fn reach_of_absence(row: Absence) -> Reach {
  Reach { first: row.from.day_number() - 1, last: row.until.day_number() + 1 }
}

// A receipt from after midnight may belong to the night shift of the day before. No shift starts
// before its own date, so a meal never reaches the day after.
fn reach_of_meal(row: Meal) -> Reach {
  Reach { first: row.date.day_number() - 1, last: row.date.day_number() }
}

// An extra shift is part of its own date's plan, even if it runs past midnight. The next day learns
// of it from that plan, and doesn't need the row.
fn reach_of_extra_shift(row: ExtraShift) -> Reach {
  Reach { first: row.date.day_number(), last: row.date.day_number() }
}

// Just the rows that reach this day, in the same order.
pub spec fn excerpt_of(all: Records, day_number: Int) -> Records {
  opaque
  Records {
    absences: all.absences.filter(row => reach_of_absence(row).has(day_number)),
    meals: all.meals.filter(row => reach_of_meal(row).has(day_number)),
    extra_shifts: all.extra_shifts.filter(row => reach_of_extra_shift(row).has(day_number)),
  }
}

// An excerpt for each of `count` days from `first`.
pub fn for_days(all: Records, first: time.Date, count: Size) -> List<Records> {
  claim result.size == count
  claim every i, excerpt in result { excerpt == excerpt_of(all, time.epoch_day(first) + i) }

  var absences = by_day(all.absences, first, count, row => reach_of_absence(row))
  var meals = by_day(all.meals, first, count, row => reach_of_meal(row))
  var extra_shifts = by_day(all.extra_shifts, first, count, row => reach_of_extra_shift(row))
  var dealt = List<Records>()
  dealt.reserve(count)
  for i in 0..count {
    dealt.push(Records {
      absences: replace(edit absences[i], []),
      meals: replace(edit meals[i], []),
      extra_shifts: replace(edit extra_shifts[i], []),
    })
  }

  dealt
}

fn by_day<T: Copy + Owned>(
  rows: [T],
  first: time.Date,
  count: Size,
  reach_of: fn(T) -> Reach,
) -> List<List<T>> {
  claim result.size == count
  claim every i, reaching in result {
    identical(reaching, rows.filter(row => reach_of(row).has(time.epoch_day(first) + i)))
  }

  start = first.day_number()
  var days = List.filled(count, List<T>())
  for at, row in rows {
    invariant every i, reaching in days {
      identical(reaching, rows[..at].filter(done => reach_of(done).has(start + i)))
    }

    reach = reach_of(row)
    for day in max(reach.first - start, 0)..min(reach.last - start + 1, count) {
      days[day].push(row)
    }
  }

  days
}

// A day's excerpt says the same of that day as all the rows do.
pub proof fn an_excerpt_has_the_same_facts(
  all: Records,
  date: time.Date,
  day_before: Plan,
  plan: Plan,
  midday: ClockTime,
) {
  spec excerpt = excerpt_of(all, time.epoch_day(date))

  claim excerpt.facts(date, day_before, plan, midday) == all.facts(date, day_before, plan, midday)
  claim every minute: Int {
    is_away(excerpt, date, midday, minute) == is_away(all, date, midday, minute)
  }

  claim every meal: Meal {
    if meal.cancels(date, day_before, plan) { excerpt.meals.has(meal) == all.meals.has(meal) }
  }

  filter_flat_map(
    all.absences,
    row => reach_of_absence(row).has(time.epoch_day(date)),
    row => row.spans_on(date, midday),
  )
}

pub proof fn an_excerpt_has_the_same_hours(
  all: Records,
  day_number: Int,
  plan: Plan,
  scheduled: Plan,
) {
  require excerpt_of(all, day_number).is_full_plan(plan, day_number, scheduled)
  claim all.is_full_plan(plan, day_number, scheduled)
}
