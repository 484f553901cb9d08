// Sets a month's count beside the older module's, from the same files. No order uses the old count.
import time
import ./account { Day }
import ./calendar { Mark }
import ./company { Company }
import ./records { Absence }
import ./report { Row }
import ./schedules { Employee, Fraction, TimeOff }

pub fn compare(company: Company, employees: [Employee], month: time.YearMonth) -> Text {
  var rows = List<Row>(), calendars = "", old_total = 0, new_total = 0
  for employee in employees {
    days = company.days(employee.id, month.first_day(), month.last_day())
    if days.all(day => day.outcome == :not_scheduled) { continue }

    time_off = company.records_of(employee.id).absences.filter_map(each => part_in(month, each))
    before = company.schedules.old_count(employee.id, time_off, month.year, month.month)
    after = days.count(day => day.outcome.earns)
    rows.push(Row {
      employee: employee.id,
      name: employee.name,
      cells: cells(before.vouchers, after),
    })

    old_total += before.vouchers
    new_total += after

    marks = differences(before.days, days)
    if marks.is_empty() { continue }
    unrounded = short(before.days.sum())
    summary = "old count {before.vouchers} (its days add up to {unrounded}), new count {after}"
    calendars.add("\n{calendar.heading(employee.name, employee.id, summary)}")
    calendars.add(calendar.draw_month(month, marks))
  }

  title = "Old and new counts for {report.month_name(month)}, before any corrections"
  "{title}\n\n{report.format_table(headings, rows, cells(old_total, new_total))}{calendars}"
}

const headings = ["Old", "New", "Difference"]

fn cells(before: Int, after: Int) -> List<Text> { ["{before}", "{after}", "{after - before}"] }

fn part_in(month: time.YearMonth, absence: Absence) -> TimeOff? {
  first = max(absence.from, month.first_day())
  last = min(absence.until, month.last_day())
  if first > last { return none }
  TimeOff {
    first,
    last,
    length: match absence.part {
      :day => :day
      :morning | :afternoon => :half
      :hours(hours) => :minutes(hours.minutes())
    },
  }
}

fn differences(fractions: [Fraction], days: [Day]) -> List<Mark> {
  var marks = List<Mark>()
  for index, day in days {
    worth: Fraction = if day.outcome.earns { 1 } else { 0 }
    if fractions[index] == worth { continue }
    reason = "old {short(fractions[index])}, new {short(worth)}: {calendar.describe(day)}"
    marks.push(Mark { date: day.date, sign: "*", reason })
  }

  marks
}

fn short(fraction: Fraction) -> Text { fraction.text().without_trailing_zeros() }
