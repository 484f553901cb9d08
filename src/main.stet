// vouchers COMMAND DIR MONTH
//
// Orders a month's meal vouchers from the company's folder, and explains the number.
import cli
import io
import system
import time
import ./folder
import ./report

// Counts meal vouchers day by day, and corrects earlier months in the next order.
type Command =
  | show(dir: cli.File, month: time.YearMonth)  // print a month's order, or a draft of the next one

Command is cli.Cli

fn show(dir: Path, month: time.YearMonth) {
  found = folder.find_order(dir, month)
  io.write_stdout(report.as_table(found.order))
  if not found.is_recorded { say_it_is_a_draft(month) }
}

fn say_it_is_a_draft(month: time.YearMonth) {
  io.print_error("vouchers: this is a draft, and {month} has not been ordered yet")
}

fn run(command: Command) {
  match command {
    :show(dir, month) => show(dir.path(), month)
  }
}

fn main() -> u8 {
  command = cli.read<Command>("vouchers") catch e { return cli.report(e) }
  run(command) catch e {
    message = match e {
      folder.Problem(problem) => copy problem.message
      io.Error(error) => "{error}"
    }

    return io.report(1, "vouchers: {system.unquoted_line(message)}")
  }

  0
}
