// For the tests that run the real main, and the real Python, on a simulated machine. The company's
// folder there is co/.
import json
import server/scenarios { CommandResult, read_file, run_command, write_file }
import ../ledger { Order }
import ../main
import ../samples { absences_header, ana, extra_shifts_header, luc, meals_header, schedules_header }

fn with_folder(rules_json: Str, schedule_rows: Str, scene: fn()) {
  schedules = schedules_header + schedule_rows
  scenarios.run(
    main.main,
    autostart: false,
    files: [
      ("co/rules.json", rules_json),
      ("co/schedules.csv", schedules),
      ("co/absences.csv", absences_header),
      ("co/meals.csv", meals_header),
    ],
    scene,
  )
}

// Ana and Luc, under the plain rules.
pub fn with_company(scene: fn()) { with_folder(samples.rules, ana + luc, scene) }

// Whoever has these rows of schedules.csv, under the rules of example/.
pub fn with_shifts(rows: Str, scene: fn()) { with_folder(samples.example_rules, rows, scene) }

// Replaces the prices in rules.json, and leaves its rules as they are.
pub fn set_prices(prices: [Text]) {
  rules_json = read_file("co/rules.json") else panic("the company has rules")
  write_file("co/rules.json", samples.with_prices(rules_json, prices))
}

pub fn set_extra_shifts(rows: Str) {
  write_file("co/extra-shifts.csv", extra_shifts_header + rows)
}

pub fn remove_file(path: Str) {
  scenarios.main_host().edit_disk(disk => _ = disk.files.swap_remove(path))
}

pub fn saved_order(month: Str) -> Order {
  json.decode_saved<Order>(read_file("co/orders/{month}.json") else panic("it was ordered"))
}

// The rows that the command prints as CSV, without their header.
pub fn order_rows(command: Str) -> List<Text> {
  answer = run_command("{command} --csv")
  expect answer.exit_code == 0
  answer.stdout.lines()[1..].map(line => copy line)
}

pub fn refused(message: Str) -> CommandResult {
  CommandResult { exit_code: 1, stderr: "vouchers: {message}\n" }
}

// The first order of `with_company`.
pub const february = """
  Meal vouchers for February 2027

  Employee  Name  Earned  Given back  Taken back  Carried in  Order  Carried out
  E1        Ana       20           0           0           0     20            0
  E2        Luc        4           0           0           0      4            0
  Total               24           0           0           0     24            0

  """

// Reported after that order, and then the order that follows.
pub const late_absences = absences_header + """
  E1,2027-02-08,2027-02-09,day,paid leave
  E1,2027-02-09,2027-02-09,afternoon,sick leave
  E2,2027-02-15,2027-03-22,day,sick leave
  """

pub const march = """
  Meal vouchers for March 2027

  Employee  Name  Earned  Given back  Taken back  Carried in  Order  Carried out
  E1        Ana       22           0           2           0     20            0
  E2        Luc        0           0           2           0      0            2
  Total               22           0           4           0     20            2

  """
