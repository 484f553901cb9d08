// Orders four months while the files change, and compares each order with a slow model of
// README.md's rules. The model paints hours on a timeline, and calls none of the program's code.
import time
import ./company { Company }
import ./ledger { Ledger }
import ./policy { Policy }
import ./samples { absences_header, meals_header, month, schedules_header }
import ./schedules { Schedules }

// An end of 24 or more is on the next day. `pause` is an hour in the middle that isn't worked.
table Shift   | text: Str                 | start: Int | end: Int | pause: Int? {
  off         | "off"                     | 0          | 0        | none
  office      | "09:00-17:00"             | 9          | 17       | none
  early       | "08:00-12:00"             | 8          | 12       | none
  lunchtime   | "10:00-13:00"             | 10         | 13       | none
  long        | "08:00-22:00"             | 8          | 22       | none
  night       | "22:00-06:00"             | 22         | 30       | none
  split       | "09:00-12:00 13:00-15:00" | 9          | 15       | 12
  split_night | "21:00-01:00 02:00-05:00" | 21         | 29       | 25
}

// A start or an end of none is at midday.
table Away    | text: Str     | start: Int? | end: Int? | is_by_the_clock: Bool {
  day         | "day"         | 0           | 48        | false
  morning     | "morning"     | 0           | none      | false
  afternoon   | "afternoon"   | none        | 48        | false
  late_start  | "08:00-11:00" | 8           | 11        | true
  small_hours | "03:00-06:00" | 3           | 6         | true
  overnight   | "23:00-12:00" | 23          | 36        | true
}

type HalfDays = no_voucher | if_into_meal_break | voucher
type FewHours = Int where 1 <= it <= 4
type Noon = Int where 12 <= it <= 14

// The meal breaks are the hours that start at 02:00 and at `lunch`.
data Rules {
  lunch: Noon,
  midday: Noon,
  each_side: FewHours,
  half_days: HalfDays,
  half_day: FewHours,
}

// Days are counted from Monday 1 February. There are few to choose from, so that absences overlap.
table When   | day: Int {
  first      | 0
  second     | 1
  month_end  | 27
  next_month | 28
  easter     | 56
  april      | 60
}

const new_year = -31

table holiday(day: Int) -> Str? {
  56   => "Lundi de Pâques"
  89   => "Fête du Travail"
  94   => "Ascension"
  96   => "Victoire 1945"
  105  => "Lundi de Pentecôte"
  else => none
}

// They're in the order of their ids, and one id begins with another.
table Person | id: Str {
  zoe        | "E1"
  ana        | "E10"
  luc        | "E2"
}

// If there's a `second_week`, it's worked on every day of every other week.
data Schedule { week: [Shift; 7], second_week: Shift?, works_holidays: Bool }
data Absence { from: When, until: When, away: Away }

data Employee {
  schedules: Map<Int, Schedule?>,  // by the day that each begins, with none for leaving
  absences: List<Absence> = [],
  meals: List<When> = [],
}

data World { rules: Map<Int, Rules>, employees: List<Employee> }

type Edit =
  | absence(Person, Absence)
  | meal(Person, When)
  | withdraw_absence(Person)
  | withdraw_meal(Person)
  | new_schedule(Person, When, Schedule)
  | leave(Person, When)
  | new_rules(When, Rules)

fn World.new(rules: Rules, schedules: [Schedule]) -> World {
  employees = schedules.map(each => Employee { schedules: Map.of_pairs([(new_year, some(each))]) })
  World { rules: Map.of_pairs([(new_year, rules)]), employees }
}

fn World.apply(edit self, change: Edit) {
  match change {
    :absence(who, absence) => @employees[Int(who)].absences.push(absence)
    :meal(who, when) => @employees[Int(who)].meals.push(when)
    :withdraw_absence(who) => _ = @employees[Int(who)].absences.pop()
    :withdraw_meal(who) => _ = @employees[Int(who)].meals.pop()
    :new_schedule(who, when, schedule) => @employees[Int(who)].schedules[when.day] = schedule
    :leave(who, when) => @employees[Int(who)].schedules[when.day] = none
    :new_rules(when, rules) => @rules[when.day] = rules
  }
}

fn date(day: Int) -> time.Date {
  month(2).first_day().plus_days(day) else panic("it's in 2027")
}

fn latest(starts: [Int], day: Int) -> Int {
  starts.filter(start => start <= day).max() else panic("one begins with the year")
}

fn Absence.first(self) -> Int { min(@from.day, @until.day) }
fn Absence.last(self) -> Int { max(@from.day, @until.day) }

fn Absence.takes(self, day: Int, hour: Int, midday: Int) -> Bool {
  start = @away.start else midday
  end = @away.end else midday
  for away_day in @first()..=@last() {
    if away_day != day and not @away.is_by_the_clock { continue }
    if start <= (day - away_day) * 24 + hour < end { return true }
  }

  false
}

// What an employee is told about a day.
data Verdict { earns: Bool = false, reason: Text = "not scheduled to work", note: Text = "" }

fn World.verdict(self, who: Person, day: Int) -> Verdict {
  employee = @employees[Int(who)]
  rules = @rules[latest(@rules.keys(), day)]
  since = latest(employee.schedules.keys(), day)
  schedule = employee.schedules[since] else return Verdict {}
  is_second_week = (day.floor_div(7) - since.floor_div(7)) % 2 == 1
  usual = schedule.week[day % 7]
  shift = if is_second_week { schedule.second_week else usual } else { usual }
  if shift == :off { return Verdict {} }
  if not schedule.works_holidays and holiday(day) is some(name) {
    return Verdict { reason: "public holiday", note: name }
  }

  hours = List
    .filled_by(shift.end - shift.start, n => shift.start + n)
    .filter(hour => hour != shift.pause)
  absences =
    employee.absences.filter(each => hours.any(hour => each.takes(day, hour, rules.midday)))
  worked = hours.filter(hour => not absences.any(each => each.takes(day, hour, rules.midday)))
  notes = absences.map(each => "leave {each.away.text}".replace(" day", ""))
  note = Set.of(notes).keys().join(", ")
  if worked.is_empty() { return Verdict { reason: "absent", note } }
  if employee.meals.any(meal => meal.day == day) {
    return Verdict { reason: "meal already reimbursed", note: "client" }
  }

  Verdict { ..rules.verdict(worked), note }
}

fn Rules.verdict(self, worked: [Int]) -> Verdict {
  breaks: List<Int> = [2, @lunch, 26, 24 + @lunch]
  if breaks.any(
    at => min(worked.count(hour => hour < at), worked.count(hour => hour > at)) >= @each_side
  ) {
    return Verdict { earns: true, reason: "worked before and after a meal break" }
  }

  earns = worked.size >= @half_day and match @half_days {
    :no_voucher => false
    :if_into_meal_break => breaks.any(at => worked.has(at))
    :voucher => true
  }

  if earns {
    return Verdict { earns, reason: "half day that earns a voucher" }
  }

  Verdict { reason: "did not work enough before and after a meal break" }
}

fn World.rules_json(self) -> Text {
  entries = @rules.keys().sorted().map(day => {
    rules = @rules[day]
    """
      \{"from": "{date(day)}", "midday": "{rules.midday}:00",
      "meal_breaks": ["{rules.lunch}:00-{rules.lunch + 1}:00", "02:00-03:00"],
      "minutes_each_side": {rules.each_side * 60},
      "half_days": "{rules.half_days.name}", "half_day_minutes": {rules.half_day * 60}}
      """
  })

  "\{\"first_month\": \"2027-02\", \"rules\": [{entries.join(",")}]}"
}

fn World.schedules_csv(self) -> Text {
  var text = copy schedules_header
  for who in reverse Person.all {
    schedules = @employees[Int(who)].schedules
    for from, entry in schedules {
      schedule = entry else continue
      next = schedules.keys().filter(day => day > from).min()
      until = next.map(day => "{date(day - 1)}") else ""
      holidays = if schedule.works_holidays { "worked" } else { "off" }
      second = schedule.second_week.map(shift => "/{shift.text}") else ""
      cells = schedule.week.map(shift => "{shift.text}{second}").join(",")
      text.add("{who.id},{who.name},{date(from)},{until},{holidays},{cells}\n")
    }
  }

  text
}

fn World.absences_csv(self) -> Text {
  rows = Person.all.flat_map(who => @employees[Int(who)].absences.map(each => {
    "{who.id},{date(each.first())},{date(each.last())},{each.away.text},leave\n"
  }))

  absences_header + rows.join("")
}

fn World.meals_csv(self) -> Text {
  rows = Person.all.flat_map(who => {
    @employees[Int(who)].meals.map(meal => "{who.id},{date(meal.day)},client\n")
  })

  meals_header + rows.join("")
}

fn World.company(self) -> Company {
  var made = Company.new(Policy.read(@rules_json()), Schedules.read(@schedules_csv()))
  made.add_absences(@absences_csv())
  made.add_meals(@meals_csv())
  made
}

// What one employee has been given so far.
data Books { had: List<Bool> = [], ordered: Int = 0 }

// What one order should hold for them. `changed` is the days that gain or lose their voucher.
data Statement {
  verdicts: List<Verdict>,
  changed: List<Int>,
  carried_in: Int,
  vouchers: Int,
  carried_out: Int,
}

// The first days of February to June.
const month_starts = [0, 28, 59, 89, 120]

fn Books.recount(edit self, world: World, who: Person, days: Int) -> Statement {
  verdicts = List.filled_by(days, day => world.verdict(who, day))
  @had.grow_to(days, false)
  balance = verdicts.count(verdict => verdict.earns) - @ordered
  statement = Statement {
    verdicts,
    changed: List.filled_by(days, day => Int(day)).filter(day => verdicts[day].earns != @had[day]),
    carried_in: @ordered - @had.count(had => had),
    vouchers: max(balance, 0),
    carried_out: max(-balance, 0),
  }

  @ordered += statement.vouchers
  @had = verdicts.map(verdict => verdict.earns)
  statement
}

test "orders agree with a plain model" (
  rules: Rules,
  schedules: [Schedule; 3],
  edits: [List<Edit>; 4],
) {
  var world = World.new(rules, schedules), books = List.filled(3, Books {})
  var ledger = Ledger.new(month(2))
  for index, changes in edits {
    for change in changes { world.apply(change) }
    order = ledger.order_next(world.company(), month(2 + index))
    for who in Person.all {
      expected = books[Int(who)].recount(world, who, month_starts[index + 1])
      settlements = order.lines.filter(line => line.employee == who.id).map(line => line.settlement)
      days = settlements.flat_map(each => each.changes)
      expect days.map(day => day.date) == expected.changed.map(day => date(day))
      expect days.map(day => Verdict {
        earns: day.outcome.earns,
        reason: day.outcome.reason,
        note: day.note,
      }) == expected.changed.map(day => expected.verdicts[day])

      expect settlements.sum(each => Int(each.carried_in)) == expected.carried_in
      expect settlements.sum(each => Int(each.vouchers)) == expected.vouchers
      expect settlements.sum(each => Int(each.carried_out)) == expected.carried_out
    }
  }
}
