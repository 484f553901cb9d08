// The rows of absences.csv, meals.csv and extra-shifts.csv, and what they say about a day.
part proofs/records

import csv
import time
import ./entitlement { Facts, Rules }
import ./hours { ClockTime, Hours, day_offsets, minutes_per_day }
import ./presence { Presence, Span, covers, shift_window }
import ./schedules { Plan }

pub type Part = day | morning | afternoon | hours(Hours)

pub Part is Shown {
  fn text(self) -> Text {
    match self {
      :day => "day"
      :morning => "morning"
      :afternoon => "afternoon"
      :hours(span) => "{span}"
    }
  }
}

pub Part is FromText {
  misfit = "must be day, morning, afternoon, or hours such as 09:00-11:00"

  fn read(text: Str) -> Part? {
    match text {
      "day" => :day
      "morning" => :morning
      "afternoon" => :afternoon
      else => :hours(try Hours.read(text))
    }
  }
}

// The same part of every day from one date to another, both included.
pub data Absence { employee: Text, from: time.Date, until: time.Date, part: Part, reason: Text }
  where from <= until, "until is before from"

// With a time, the date is the receipt's. Without one, it's the shift's.
pub data Meal { employee: Text, date: time.Date, time: ClockTime?, note: Text }

// Hours that start on `date`, on top of those in the employee's schedule.
pub data ExtraShift { employee: Text, date: time.Date, hours: Hours, note: Text }

Absence is csv.Csv
Meal is csv.Csv
ExtraShift is csv.Csv

// Whether a row says that the employee is away at this minute of the shift that starts on `date`.
spec fn takes(absence: Absence, date: time.Date, midday: ClockTime, minute: Int) -> Bool {
  is_that_shift = absence.from <= date <= absence.until and 0 <= minute < shift_window.end
  match absence.part {
    :day => is_that_shift
    :morning => is_that_shift and minute < midday.minute
    :afternoon => is_that_shift and minute >= midday.minute
    :hours(span) => any offset in day_offsets {
      time.epoch_day(absence.from) <= time.epoch_day(date) + offset <= time.epoch_day(absence.until)
        and span.on_day(offset).start <= minute < span.on_day(offset).end
    }
  }
}

// The time that this absence takes from the shift that starts on `date`.
pub fn Absence.spans_on(self, date: time.Date, midday: ClockTime) -> List<Span> {
  claim every minute: Int { covers(result, minute) == takes(self, date, midday, minute) }

  is_that_day = @from <= date <= @until
  match @part {
    :day => if is_that_day { [shift_window] } else { [] }
    :morning => if is_that_day { [Span { ..shift_window, end: midday.minute }] } else { [] }
    :afternoon => if is_that_day { [Span { ..shift_window, start: midday.minute }] } else { [] }
    :hours(span) => day_offsets
      .filter(offset => @from.day_number() <= date.day_number() + offset <= @until.day_number())
      .map(offset => span.on_day(offset))
  }
}

// The receipt is from between the start and the end of the shift that starts on `date`.
pub spec fn is_eaten_during(meal: Meal, date: time.Date, plan: Plan) -> Bool {
  clock = meal.time else return false
  minute = time.days_between(date, meal.date) * 24 * 60 + clock.minute
  any first in plan.hours, last in plan.hours { first.start <= minute < last.end }
}

// The rule as README.md gives it, where `day_before` and `plan` are the plans up to `date`.
spec fn belongs_to(meal: Meal, date: time.Date, day_before: Plan, plan: Plan) -> Bool {
  clock = meal.time else return meal.date == date
  (meal.date == date and every span in day_before.hours { span.end <= 24 * 60 + clock.minute })
    or (time.days_between(date, meal.date) == 1
      and any span in plan.hours { span.end > 24 * 60 + clock.minute })
}

// Whether this meal leaves the shift that starts on `date` without a voucher.
pub fn Meal.cancels(self, date: time.Date, day_before: Plan, plan: Plan) -> Bool {
  claim if not day_before.runs_into(plan) { result == belongs_to(self, date, day_before, plan) }
  claim if plan.is_possible() {
    result == (belongs_to(self, date, day_before, plan) or is_eaten_during(self, date, plan))
  }

  clock = @time else return @date == date
  if @date != date {
    return time.days_between(date, @date) == 1 and plan.ends_after(minutes_per_day + clock.minute)
  }

  // Both shifts can be under way on a count's first date, or with an extra shift. The night before
  // may not be counted, or earn nothing, so it can't answer for a meal in this shift.
  is_under_way = plan.has_begun(clock.minute) and plan.ends_after(clock.minute)
  is_under_way or not day_before.ends_after(minutes_per_day + clock.minute)
}

// One employee's rows.
pub data Records {
  absences: List<Absence> = [],
  meals: List<Meal> = [],
  extra_shifts: List<ExtraShift> = [],
}

// The plan has the scheduled hours and those of the date's extra shifts, and no others. It's a
// holiday only if that was scheduled and there's no extra shift.
pub spec fn Records.is_full_plan(self, plan: Plan, day_number: Int, scheduled: Plan) -> Bool {
  has_extra = any row in @extra_shifts { time.epoch_day(row.date) == day_number }
  (if has_extra { plan.holiday is none } else { plan == scheduled }) and every span: Span {
    plan.hours.has(span)
      == (scheduled.hours.has(span) or any row in @extra_shifts {
        time.epoch_day(row.date) == day_number and span == row.hours.on_day(0)
      })
  }
}

// The plan for the date with this day number, once its extra hours are added to those scheduled.
pub fn Records.with_extra_hours(self, day_number: Int, take scheduled: Plan) -> Plan {
  claim @is_full_plan(result, day_number, scheduled)
  claim if scheduled.is_possible() { result.is_possible() }

  extra = @extra_shifts.filter(row => row.date.day_number() == day_number)
  if extra.is_empty() { return scheduled }
  Plan { hours: scheduled.hours + extra.map(row => row.hours.on_day(0)), holiday: none }
}

pub spec fn is_away(records: Records, date: time.Date, midday: ClockTime, minute: Int) -> Bool {
  any absence in records.absences { takes(absence, date, midday, minute) }
}

pub fn Records.facts(
  self,
  date: time.Date,
  day_before: Plan,
  plan: Plan,
  midday: ClockTime,
) -> Facts {
  claim result.is_reimbursed == any meal in @meals { meal.cancels(date, day_before, plan) }
  claim result.presence.scheduled == plan.hours
  claim result.is_holiday == (plan.holiday is not none)

  // A minute is absent just if some row takes it, and it doesn't matter how many do.
  claim every minute: Int {
    covers(result.presence.absent, minute) == is_away(self, date, midday, minute)
  }

  absent = @absences.flat_map(absence => absence.spans_on(date, midday))
  Facts {
    presence: Presence { scheduled: plan.hours, absent },
    is_holiday: plan.holiday is not none,
    is_reimbursed: @meals.any(meal => meal.cancels(date, day_before, plan)),
  }
}

// The notes of the day's extra shifts, and the reasons for the absences that took some of its time.
pub fn Records.note_with_absences(self, date: time.Date, plan: Plan, midday: ClockTime) -> Text {
  if @absences.is_empty() and @extra_shifts.is_empty() { return "" }  // as on most days

  scheduled = Presence { scheduled: plan.hours, absent: [] }
  touching = @absences.filter(absence => {
    absence.spans_on(date, midday).any(span => scheduled.minutes_worked(span) > 0)
  })

  @note_on(date, touching.map(absence => {
    if absence.part == :day {
      copy absence.reason
    } else {
      "{absence.reason} {absence.part}".trim()
    }
  }))
}

// The notes of the day's extra shifts, and of the meals that cancel it.
pub fn Records.note_with_meals(self, date: time.Date, day_before: Plan, plan: Plan) -> Text {
  @note_on(date, @meals.filter(meal => meal.cancels(date, day_before, plan)).map(meal => meal.note))
}

// The notes of the date's extra shifts and then the others, each once.
fn Records.note_on(self, date: time.Date, others: [Text]) -> Text {
  notes = @extra_shifts.filter(row => row.date == date).map(row => row.note) + others
  Set.of(notes.filter(note => not note.is_empty())).into_list().join(", ")
}
