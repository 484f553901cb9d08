// vouchers COMMAND DIR MONTH
//
// Orders a month's meal vouchers from the company's folder, and explains the number.
import cli
import io
import system
import time
import ./calendar
import ./company { OverlappingShifts }
import ./comparison
import ./folder
import ./ledger { Order }
import ./payroll
import ./report

// Counts meal vouchers day by day, and corrects earlier months in the next order.
type Command =
  // print a month's order, or a draft of the next one
  | show(dir: cli.File, month: time.YearMonth, Layout)
  // record the next month's order, and print it
  | order(dir: cli.File, month: time.YearMonth, Layout)
  // print a month's order in euros, with what comes off each payslip
  | payroll(dir: cli.File, month: time.YearMonth, Layout)
  // show each employee why their number is what it is
  | calendar(dir: cli.File, month: time.YearMonth, Selection)
  // set a month's count beside the old one, and show the days that differ
  | compare(dir: cli.File, month: time.YearMonth, Selection)

data Selection {
  employee: Text?,  // show only this employee
}

data Layout {
  csv: Bool,  // print CSV, for payroll or the issuer
}

Command is cli.Cli
Selection is cli.Cli { employee as "--employee ID" }

// Nothing is ever overwritten, renamed or removed.
claim never uses files except [files.read, io.lock, io.sync, io.make_folders, io.save_new]

fn Selection.has(self, id: Str) -> Bool { @employee is none or @employee == id }

fn Layout.render(self, order: Order) -> Text {
  if @csv { report.as_csv(order) } else { report.as_table(order) }
}

fn show(dir: Path, month: time.YearMonth, layout: Layout) {
  claim never uses files except [files.read]

  found = folder.find_order(dir, month)
  io.write_stdout(layout.render(found.order))
  if not found.was_already_ordered { say_it_is_a_draft(month) }
}

fn place_order(dir: Path, month: time.YearMonth, layout: Layout) {
  // Nobody sees an order that hasn't been recorded.
  claim before io.write_stdout(printed) {
    last folder.place_order returned placed and printed == layout.render(placed.order)
  }

  found = folder.place_order(dir, month)
  io.write_stdout(layout.render(found.order))
  if found.was_already_ordered {
    io.print_error("vouchers: {month} was already ordered, so this is a copy of that order")
  }
}

fn show_payroll(dir: Path, month: time.YearMonth, layout: Layout) {
  claim never uses files except [files.read]

  found = folder.find_order(dir, month)
  order = found.order
  price = order.price else {
    why = if found.was_already_ordered {
      "{month} was ordered with no price, and prices in rules.json only applies to orders to come"
    } else {
      "rules.json: prices has none for {month}"
    }

    fail folder.Problem { message: why }
  }

  io.write_stdout(
    if layout.csv { payroll.as_csv(order, price) } else { payroll.as_table(order, price) }
  )
  if not found.was_already_ordered { say_it_is_a_draft(month) }
}

fn show_calendars(dir: Path, month: time.YearMonth, selection: Selection) {
  claim never uses files except [files.read]

  found = folder.find_order(dir, month)
  lines = found.order.lines.filter(line => selection.has(line.employee))
  if lines.is_empty() and selection.employee is some(id) {
    fail folder.Problem { message: "{id} has no days and no corrections in the order for {month}" }
  }

  io.write_stdout(lines.map(line => calendar.explain(line, month, found.ledger)).join("\n"))
  if not found.was_already_ordered { say_it_is_a_draft(month) }
}

fn compare(dir: Path, month: time.YearMonth, selection: Selection) {
  claim never uses files except [files.read]

  policy = folder.read_policy(dir)
  if policy.rules_on(month.first_day()) is none {
    fail folder.Problem { message: "rules.json: no rules apply at the start of {month}" }
  }

  company = folder.read_company(dir, policy, needs_extra_shifts: false)
  employees = company.employees.filter(employee => selection.has(employee.id))
  if employees.is_empty() and selection.employee is some(id) {
    fail folder.Problem { message: "{id} isn't an employee in schedules.csv" }
  }

  io.write_stdout(comparison.compare(company, employees, month))
}

fn say_it_is_a_draft(month: time.YearMonth) {
  io.print_error("vouchers: this is a draft, and {month} has not been ordered yet")
}

fn describe(overlap: OverlappingShifts) -> Text {
  shifts = "the shifts of {overlap.id} on {overlap.earlier} and {overlap.later} overlap"
  match overlap.cause {
    :scheduled => "schedules.csv: {shifts}"
    :extra(:same_work) =>
      "extra-shifts.csv: {shifts}, and the same work would count for two vouchers"
    :extra(:same_meal) => "extra-shifts.csv: {shifts}, and one meal in meals.csv would cancel both"
  }
}

fn run(command: Command) {
  // Only `order` saves a file, and it doesn't succeed without an order for the month that it names.
  claim before io.save_new(_, _) { command is :order(_, _, _) }
  claim if succeeds and command is :order(_, month, _) {
    last folder.place_order returned placed and placed.order.month == month
  }

  match command {
    :show(dir, month, layout) => show(dir.path(), month, layout)
    :order(dir, month, layout) => place_order(dir.path(), month, layout)
    :payroll(dir, month, layout) => show_payroll(dir.path(), month, layout)
    :calendar(dir, month, selection) => show_calendars(dir.path(), month, selection)
    :compare(dir, month, selection) => compare(dir.path(), month, selection)
  }
}

fn main() -> u8 {
  command = cli.read<Command>("vouchers") catch e { return cli.report(e) }
  run(command) catch e {
    message = match e {
      folder.Problem(problem) => copy problem.message
      OverlappingShifts(overlap) => describe(overlap)
      io.Error(error) => "{error}"
    }

    return io.report(1, "vouchers: {system.unquoted_line(message)}")
  }

  0
}
