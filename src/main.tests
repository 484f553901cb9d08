// These tests run the real main, and the real Python, on a simulated machine.
import server/scenarios { CommandResult, run_command, write_file }
import ./samples { absences_header, ana, luc, meals_header, schedules_header }

const schedules = schedules_header + ana + luc

fn with_company(scene: fn()) {
  scenarios.run(
    main,
    autostart: false,
    files: [
      ("co/rules.json", samples.rules),
      ("co/schedules.csv", schedules),
      ("co/absences.csv", absences_header),
      ("co/meals.csv", meals_header),
    ],
    scene,
  )
}

fn refused(message: Str) -> CommandResult {
  CommandResult { exit_code: 1, stderr: "vouchers: {message}\n" }
}

const february = """
  Meal vouchers for February 2027

  Employee  Name  Earned  Given back  Taken back  Carried in  Order  Carried out
  E1        Ana       20           0           0           0     20            0
  E2        Luc        4           0           0           0      4            0
  Total               24           0           0           0     24            0

  """

test "the first order is drafted" with scenarios {
  with_company(() => {
    expect run_command("show co 2027-02") == CommandResult {
      stdout: february,
      stderr: "vouchers: this is a draft, and 2027-02 has not been ordered yet\n",
    }
  })
}

test "only the next month can be drafted" with scenarios {
  with_company(() => {
    expect run_command("show co 2027-01") == refused("2027-01 is before the first month, 2027-02")
    expect run_command("show co 2027-03") == refused("2027-02 has to be ordered before 2027-03")
    expect run_command("show co March").exit_code == 2
  })
}

test "a mistake in a file is refused, and says where it is" with scenarios {
  with_company(() => {
    write_file("co/meals.csv", meals_header + "E9,2027-02-01,\n")
    expect run_command("show co 2027-02")
      == refused("meals.csv: line 2: E9 isn't an employee in schedules.csv")
    write_file("co/absences.csv", "")
    expect run_command("show co 2027-02")
      == refused("absences.csv: line 1: expected the columns employee, from, until, part, reason")
    write_file("co/schedules.csv", schedules + ana)
    expect run_command("show co 2027-02")
      == refused("schedules.csv: line 4: E1 already has a schedule on some of these dates")
    write_file("co/rules.json", samples.rules.replace("\"13:00\"", "\"13h\""))
    expect run_command("show co 2027-02")
      == refused("rules.json: \"rules[0].midday\": must be a time such as 13:00")
    expect run_command("show nowhere 2027-02")
      == refused("\"nowhere/rules.json\": no such file or folder")
  })
}
