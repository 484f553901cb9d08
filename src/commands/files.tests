// Reading the company's files: what's refused, and what happens when one is lost.
import file_details
import server/scenarios { CommandResult, read_file, run_command, write_file }
import ../samples {
  absences_header, ana, karim, luc, meals_header, receipts_header, schedules_header, ten_euros, zoe,
}
import ./helpers {
  late_absences, order_rows, refused, remove_file, set_extra_shifts, set_prices, with_company,
  with_shifts,
}

test "a mistake in a file is refused, and says where it is" with scenarios {
  with_company(() => {
    write_file("co/meals.csv", meals_header + "E9,2027-02-01,\n")
    expect run_command("show co 2027-02")
      == refused("meals.csv: line 2: E9 isn't an employee in schedules.csv")
    write_file("co/absences.csv", "")
    expect run_command("show co 2027-02")
      == refused("absences.csv: line 1: expected the columns employee, from, until, part, reason")
    write_file("co/schedules.csv", schedules_header + ana + luc + ana)
    expect run_command("show co 2027-02")
      == refused("schedules.csv: line 4: E1 already has a schedule on some of these dates")
    write_file("co/rules.json", samples.rules.replace("\"13:00\"", "\"13h\""))
    expect run_command("show co 2027-02")
      == refused("rules.json: \"rules[0].midday\": must be a time such as 13:00")
    expect run_command("show nowhere 2027-02")
      == refused("\"nowhere/rules.json\": no such file or folder")
  })
}

test "a mistake in extra-shifts.csv is refused, and says where it is" with scenarios {
  with_company(() => {
    bad_hours = "hours: must be hours such as 12:00-14:00, on line 3"
    (row, message) = each(
      ("E9,2027-02-13,09:00-17:00,stocktaking", "line 3: E9 isn't an employee in schedules.csv"),
      ("E1,2027-02-30,09:00-17:00,", "date: must be a date, such as 2026-01-02, on line 3"),
      ("E1,2027-02-13,morning,stocktaking", bad_hours),
      ("E1,2027-02-13,09:00-09:00,", bad_hours),
      ("E1,2027-02-13,09:00-12:00 13:00-17:00,", bad_hours),
      ("E1,2027-02-13,,", bad_hours),
    )
    set_extra_shifts("E1,2027-02-06,09:00-17:00,fair\n{row}\n")
    expect run_command("{each("show", "order", "compare")} co 2027-02")
      == refused("extra-shifts.csv: {message}")
  })
}

test "a meal's time has to be on the clock" with scenarios {
  with_shifts(zoe, () => {
    typed = each("25:00", "24:00", "01:60", "1:15", "01h15", "01:15:00", "+1:15", "night")
    write_file("co/meals.csv", receipts_header + "E3,2027-02-04,{typed},depot\n")
    expect run_command("show co 2027-02 --csv")
      == refused("meals.csv: time: must be a time such as 13:00, on line 2")
  })
}

test "a heading of Time is refused, since its receipts would cancel the wrong dates"
    with scenarios {
  with_shifts(zoe, () => {
    write_file("co/meals.csv", "employee,date,Time,note\nE3,2027-02-04,01:15,night meal\n")
    expect run_command("{each("order", "show", "compare")} co 2027-02")
      == refused("meals.csv: line 1: the heading Time has capitals, so write time")
  })
}

test "two ditto marks don't hide a reimbursed meal" with scenarios {
  with_company(() => {
    meals = """
      E1,2027-02-08,client lunch
      E1,2027-02-09,"
      E1,2027-02-10,"
      """
    write_file("co/meals.csv", meals_header + meals)
    expect run_command("order co 2027-02") == refused(
      "meals.csv: line 3: a quoted cell seems to hold other rows, so keep it on one line"
    )
  })
}

test "an id with a no-break space is the same employee in every file" with scenarios {
  with_shifts("E4\u{a0},Léa Blanc,2027-01-01,,off,09:00-17:00,,,,,,\n", () => {
    write_file("co/absences.csv", absences_header + "E4\u{a0},2027-02-01,2027-02-01,day,leave\n")
    write_file("co/meals.csv", meals_header + "\u{a0}E4,2027-02-08,client\n")
    expect order_rows("show co 2027-02") == ["2027-02,E4,Léa Blanc,2,0,0,0,2,0"]
  })
}

test "a file that's missing stops the order, and isn't taken to be empty" with scenarios {
  with_company(() => {
    missing = each("rules.json", "schedules.csv", "absences.csv", "meals.csv")
    remove_file("co/{missing}")
    expect run_command("order co 2027-02") == refused("\"co/{missing}\": no such file or folder")
    expect read_file("co/orders/2027-02.json") is none
  })
}

test "extra-shifts.csv may be missing, but not empty or unreadable" with scenarios {
  with_company(() => {
    write_file("co/extra-shifts.csv", each("", "employee,date,note\n"))
    expect run_command("show co 2027-02")
      == refused("extra-shifts.csv: line 1: expected the columns employee, date, hours, note")
    write_file("co/extra-shifts.csv", [0xe9])
    answer = run_command("show co 2027-02")
    expect answer.exit_code == 1 and answer.stderr.contains("extra-shifts.csv")
  })
}

test "an extra-shifts.csv with only its header changes no answer" with scenarios {
  with_company(() => {
    write_file("co/absences.csv", late_absences)
    command = "{each("show", "calendar", "compare")} co 2027-02"
    without = run_command(command)
    set_extra_shifts("")
    expect without.exit_code == 0 and run_command(command) == without
  })
}

const stocktaking = "E2,2027-02-13,09:00-17:00,stocktaking\n"

const lost_extra_shifts = "extra-shifts.csv: it's missing, though it had rows at the latest order, "
  + "so put it back, or leave just its header if no extra shift should count"

test "an extra Saturday isn't taken back when its file is lost" with scenarios {
  with_shifts(karim, () => {
    set_prices([ten_euros])
    set_extra_shifts(stocktaking)
    ordered = run_command("order co 2027-02")
    remove_file("co/extra-shifts.csv")
    for command in ["order", "show", "payroll", "calendar"] {
      expect run_command("{command} co 2027-03") == refused(lost_extra_shifts)
      expect run_command("{command} co 2027-02").exit_code == 0
    }

    expect read_file("co/orders/2027-03.json") is none
    expect run_command("show co 2027-02") == ordered
    expect run_command("compare co 2027-03").exit_code == 0

    set_extra_shifts(stocktaking)
    expect order_rows("show co 2027-03") == ["2027-03,E2,Karim Benali,15,0,0,0,15,0,0"]
    set_extra_shifts("")
    expect order_rows("order co 2027-03") == ["2027-03,E2,Karim Benali,15,0,1,0,14,0,0"]
  })
}

// Leaves a link at `path`, to a file that isn't there.
fn link_to_nothing(path: Path) {
  with FileControl = scenarios.SceneFileControl {}, Disk = scenarios.SceneDisk {} {
    file_details.make_symlink("moved", path)
  }
}

test "a link to nothing isn't taken to mean that there are no extra shifts" with scenarios {
  with_shifts(karim, () => {
    expect order_rows("show co 2027-02") == ["2027-02,E2,Karim Benali,14,0,0,0,14,0"]
    link_to_nothing("co/extra-shifts.csv")
    expect run_command("{each("order", "show", "payroll", "calendar", "compare")} co 2027-02")
      == refused(
        "extra-shifts.csv: it's a link to a file that isn't there, "
          + "so put it back, or leave just its header if no extra shift should count"
      )
  })
}

// What's below the header of extra-shifts.csv when a month is ordered.
table ExtraRows | text: Str                      | has_any: Bool {
  nothing       | ""                             | false
  blank         | ",,,\n\n"                      | false
  counted       | "E2,2027-02-13,09:00-17:00,\n" | true
  too_short     | "E1,2027-02-13,09:00-10:00,\n" | true
  still_to_come | "E1,2027-04-10,09:00-17:00,\n" | true
}

test "a file that's lost stops the next order, unless it's one that had nothing to lose"
    with scenarios {
  with_company(() => {
    earlier = each(ExtraRows.nothing, ExtraRows.counted)
    latest = each(ExtraRows.all)
    for (month, rows) in [("2027-02", earlier), ("2027-03", latest)] {
      set_extra_shifts(rows.text)
      expect run_command("order co {month}").exit_code == 0
    }

    expected = run_command("show co 2027-04").stdout
    lost = each("rules.json", "schedules.csv", "absences.csv", "meals.csv", "extra-shifts.csv")
    is_link = each(false, true)
    remove_file("co/{lost}")
    if is_link { link_to_nothing("co/{lost}") }

    answer = run_command("order co 2027-04")
    if lost == "extra-shifts.csv" and not latest.has_any and not is_link {
      expect answer == CommandResult { stdout: expected }
    } else {
      expect answer.exit_code == 1 and answer.stdout == "" and answer.stderr.contains(lost)
      expect read_file("co/orders/2027-04.json") is none
    }
  })
}
