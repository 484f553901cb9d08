// Work schedules, which the company's older Python module reads and expands. schedules.py answers
// the port.
import time
import ./hours { minutes_per_day }
import ./presence { Span, shift_window }

// `until` is where their last schedule ends, which is 9999-12-31 if it has no end.
pub data Employee { id: Text, name: Text, until: time.Date }

pub fn Employee.has_left_before(self, month: time.YearMonth) -> Bool { @until < month.first_day() }

// `holiday` names the public holiday that cancelled the day's hours.
pub data Plan { hours: List<Span>, holiday: Text? }

// The rules look at just two days of the clock, and take any hours to mean that work was due.
pub fn Plan.is_possible(self) -> Bool {
  // The rules and their claims count only the work within `shift_window`, so no shift may leave it.
  claim if result {
    @hours.all(span => shift_window.start <= span.start and span.end <= shift_window.end)
  }

  @hours.all(span => 0 <= span.start < span.end <= 48 * 60)
    and (@holiday is none or @hours.is_empty())
}

pub fn Plan.has_begun(self, minute: Int) -> Bool { @hours.any(span => span.start <= minute) }
pub fn Plan.ends_after(self, minute: Int) -> Bool { @hours.any(span => minute < span.end) }

// Whether the next date's shift starts before this one has ended, even during a pause.
pub fn Plan.runs_into(self, next: Plan) -> Bool {
  next.hours.any(span => @ends_after(minutes_per_day + span.start))
}

pub data BadSchedule { line: Int, message: Text }

// An absence as the old count sees it, which is by its length alone.
pub data TimeOff { first: time.Date, last: time.Date, length: Length }
pub type Length = day | half | minutes(Int)

// `days` has a fraction for each day of the month. These and the total may be negative.
pub data OldCount { vouchers: Int, days: List<Fraction> }
pub type Fraction = Decimal(2)

pub foreign type Schedules

pub port Timesheet {
  Schedules.read(text: Str) readonly -> Schedules fails BadSchedule
  Schedules.employees(self) readonly -> List<Employee>

  // Returns a plan for each day from `first` to `last`, both included.
  Schedules.expand(self, employee: Str, first: time.Date, last: time.Date) readonly -> List<Plan>
    guarded claim result.size == time.days_between(first, last) + 1
    guarded claim result.all(plan => plan.is_possible())

  Schedules.old_count(
    self,
    employee: Str,
    time_off: [TimeOff],
    year: time.Year,
    month: time.Month,
  ) readonly -> OldCount
    guarded claim result.days.size == time.days_in_month(year, month)
}
