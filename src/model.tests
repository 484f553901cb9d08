// Orders four months while the files change, and compares each order with a slow model of
// README.md's rules. The model paints hours on a timeline, and calls none of the program's code.
import time
import ./company { Company }
import ./ledger { Ledger }
import ./policy { Policy }
import ./samples { absences_header, meals_header, month, schedules_header }
import ./schedules { Schedules }

// An end of 24 or more is on the next day.
table Shift | start: Int | end: Int {
  off       | 0          | 0
  office    | 9          | 17
  early     | 8          | 12
  lunchtime | 10         | 13
  long      | 8          | 22
  night     | 22         | 30
}

table Away    | text: Str     | start: Int | end: Int | is_by_the_clock: Bool {
  day         | "day"         | 0          | 48       | false
  morning     | "morning"     | 0          | 13       | false
  afternoon   | "afternoon"   | 13         | 48       | false
  late_start  | "08:00-11:00" | 8          | 11       | true
  small_hours | "03:00-06:00" | 3          | 6        | true
  overnight   | "23:00-12:00" | 23         | 36       | true
}

type HalfDays = no_voucher | if_into_meal_break | voucher

// Days are counted from Monday 1 February. There are few to choose from, so that absences overlap.
table When   | day: Int {
  first      | 0
  second     | 1
  month_end  | 27
  next_month | 28
  april      | 60
}

data Absence { from: When, until: When, away: Away }
type Edit = absence(Absence) | meal(When) | withdraw_absence | withdraw_meal
data World { week: [Shift; 7], half_days: HalfDays, absences: List<Absence>, meals: List<When> }

fn date(day: Int) -> time.Date {
  month(2).first_day().plus_days(day) else panic("it's in 2027")
}

fn Absence.first(self) -> Int { min(@from.day, @until.day) }
fn Absence.last(self) -> Int { max(@from.day, @until.day) }

fn World.works(self, day: Int, hour: Int) -> Bool {
  shift = @week[day % 7]
  shift.start <= hour < shift.end and not @absences.any(absence => {
    for away_day in absence.first()..=absence.last() {
      if away_day != day and not absence.away.is_by_the_clock { continue }
      if absence.away.start <= (day - away_day) * 24 + hour < absence.away.end { return true }
    }

    false
  })
}

// The meal breaks are the hours that start at 02:00 and 12:00. A day needs two hours on each side
// of one, and a half day needs three in all.
fn World.earns(self, day: Int) -> Bool {
  if @meals.any(meal => meal.day == day) { return false }
  worked = List.filled_by(48, hour => hour).filter(hour => @works(day, hour))
  breaks = [2, 12, 26, 36]
  if breaks.any(
    at => worked.count(hour => hour < at) >= 2 and worked.count(hour => hour > at) >= 2
  ) {
    return true
  }

  worked.size >= 3 and match @half_days {
    :no_voucher => false
    :if_into_meal_break => breaks.any(at => worked.has(at))
    :voucher => true
  }
}

fn World.company(self) -> Company {
  rules = """
    \{"first_month": "2027-02", "rules": [\{"from": "2027-02-01", "midday": "13:00",
    "meal_breaks": ["12:00-13:00", "02:00-03:00"], "minutes_each_side": 120,
    "half_days": "{@half_days.name}", "half_day_minutes": 180}]}
    """
  cells = @week.map(shift => {
    if shift == :off {
      ""
    } else {
      "{shift.start.zero_pad(2)}:00-{(shift.end % 24).zero_pad(2)}:00"
    }
  })

  schedules = Schedules.read("{schedules_header}E1,Ana,2027-01-01,,worked,{cells.join(",")}")
  var made = Company.new(Policy.read(rules), schedules)
  absences =
    @absences.map(each => "E1,{date(each.first())},{date(each.last())},{each.away.text},\n")
  made.add_absences(absences_header + absences.join(""))
  meals = @meals.map(meal => "E1,{date(meal.day)},\n")
  made.add_meals(meals_header + meals.join(""))
  made
}

test "orders agree with a plain model" (
  week: [Shift; 7],
  half_days: HalfDays,
  edits: [List<Edit>; 4],
) {
  var world = World { week, half_days, absences: [], meals: [] }
  var ledger = Ledger.new(month(2)), believed = List<Bool>(), total_ordered = 0
  for index, days_so_far in [28, 59, 89, 120] {
    for change in edits[index] {
      match change {
        :absence(absence) => world.absences.push(absence)
        :meal(when) => world.meals.push(when)
        :withdraw_absence => _ = world.absences.pop()
        :withdraw_meal => _ = world.meals.pop()
      }
    }

    earned = List.filled_by(days_so_far, day => world.earns(day))
    believed.grow_to(days_so_far, false)
    changed = List.filled_by(days_so_far, day => day).filter(day => earned[day] != believed[day])
    balance = earned.count(earns => earns) - total_ordered

    order = ledger.draft(world.company(), month(2 + index))
    ledger.post(order)
    expect order.lines.flat_map(line => line.settlement.changes.map(day => day.date))
      == changed.map(day => date(day))
    expect order.lines.sum(line => Int(line.settlement.vouchers)) == max(balance, 0)
    expect order.lines.sum(line => Int(line.settlement.carried_out)) == max(-balance, 0)
    total_ordered += max(balance, 0)
    believed = earned
  }
}
