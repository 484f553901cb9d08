// Shows an employee how their number came about, day by day.
import printf
import time
import zone
import ./account { Day }
import ./ledger { Ledger, Line }
import ./report { Tally, month_name }

// A day that's marked on the calendar, and explained below it unless the reason is empty.
pub data Mark { date: time.Date, sign: Str, reason: Text = "" }

// Draws the month, with a row for each week. Marks in other months are left out.
pub fn draw_month(month: time.YearMonth, marks: [Mark]) -> Text {
  var text = "{month_name(month)}\n  Mo    Tu    We    Th    Fr    Sa    Su\n"
  var week = "      ".repeat(month.first_day().weekday() - 1), reasons = ""
  for date in month.first_day().through(month.last_day()) {
    mark = marks.first_where(mark => mark.date == date) else Mark { date, sign: "" }
    week.add("{date.day}".pad_start(4) + mark.sign.pad_end(2))
    if date.weekday() == 7 or date == month.last_day() {
      text.add("{week.trim_end()}\n")
      week.clear()
    }

    if not mark.reason.is_empty() {
      name = zone.format("%a %e %b", date.start_of_day())
      reasons.add("  {mark.sign} {name}: {printf.replace_control_chars(mark.reason)}\n")
    }
  }

  text + reasons
}

pub fn describe(day: Day) -> Text {
  if day.note.is_empty() { copy day.outcome.reason } else { "{day.outcome.reason} ({day.note})" }
}

pub fn heading(name: Str, employee: Str, summary: Str) -> Text {
  printf.replace_control_chars("== {name} ({employee}): {summary} ==") + "\n"
}

// Explains a line of the order for `month`, which has to be the last that the ledger has posted.
pub fn explain(line: Line, month: time.YearMonth, ledger: Ledger) -> Text {
  vouchers = line.settlement.vouchers.with_noun("voucher", "vouchers")
  var text = heading(line.name, line.employee, "{vouchers} for {month_name(month)}")
  text.add(arithmetic(line, month))

  corrections = line.corrections(month).map(day => correction_mark(day, line.employee, ledger))
  for earlier in Set.of(corrections.map(mark => mark.date.year_month())) {
    text.add("\nCorrections to {draw_month(earlier, corrections)}")
  }

  earned = line.earned(month).map(day => {
    is_ordinary = day.outcome == :around_meal_break and day.note.is_empty()
    Mark { date: day.date, sign: "+", reason: if is_ordinary { "" } else { describe(day) } }
  })

  missed = line.missed.map(day => Mark { date: day.date, sign: "x", reason: describe(day) })
  text.add("\n{draw_month(month, earned + missed)}")
  text + "\n+ voucher   - voucher taken back   x no voucher\n"
}

fn correction_mark(day: Day, employee: Str, ledger: Ledger) -> Mark {
  if not day.outcome.earns {
    return Mark { date: day.date, sign: "-", reason: describe(day) }
  }

  before = ledger.last_refusal(employee, day.date)
  Mark { date: day.date, sign: "+", reason: "{describe(day)}; was {describe(before)}" }
}

fn arithmetic(line: Line, month: time.YearMonth) -> Text {
  Tally { earned, given_back, taken_back, carried_in, vouchers, carried_out, settled } =
    Tally(line, month)
  var text = term(" ", earned, "earned this month")
  if given_back > 0 {
    text.add(term("+", given_back, "given back for earlier months"))
  }

  if taken_back > 0 {
    text.add(term("-", taken_back, "taken back for earlier months"))
  }

  if carried_in > 0 {
    text.add(term("-", carried_in, "still to recover from earlier orders"))
  }

  if carried_out > 0 {
    text.add(term("+", carried_out, "left to recover from later orders"))
  }

  repayment = line.settlement.repayment
  if settled > 0 {
    text.add(term("+", settled, "settled on the payslip ({repayment} €)"))
  }

  if settled < 0 {
    text.add(term("-", -settled, "refunded on the payslip ({-repayment} €)"))
  }

  text + term("=", vouchers, "in this order")
}

fn term(sign: Str, count: Int, meaning: Str) -> Text {
  "  {sign} {"{count}".pad_start(3)} {meaning}\n"
}
