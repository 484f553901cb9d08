// The hours in schedules.csv: their pauses, and shifts that overlap.
import server/scenarios { CommandResult, read_file, run_command, write_file }
import ../samples { absences_header, luc, schedules_header }
import ./helpers { order_rows, refused, with_shifts }

test "hours that are typed out of order are refused" with scenarios {
  with_shifts("E7,Inès Faure,2027-01-01,,off,11:00-12:00 08:00-10:00,,,,,,\n", () => {
    expect run_command("show co 2027-02 --csv") == refused(
      "schedules.csv: line 2: the hours '11:00-12:00 08:00-10:00' seem out of order, or overlap: "
        + "they would resume on the next date, after a pause of more than 6 hours"
    )
  })
}

test "a night may pause for six hours, a day for longer, and two shifts may touch" with scenarios {
  rows = """
    A1,Six Hours,2027-01-01,,off,20:00-23:00 05:00-07:00,,,,,,
    A2,Split Day,2027-01-01,,off,05:00-08:00 19:00-21:00,,,,,,
    A3,Touching,2027-01-01,,off,22:00-06:00,06:00-14:00,,,,,
    """
  with_shifts(rows, () => {
    expect order_rows("show co 2027-02") == [
      "2027-02,A1,Six Hours,4,0,0,0,4,0",
      "2027-02,A2,Split Day,4,0,0,0,4,0",
      "2027-02,A3,Touching,8,0,0,0,8,0",
    ]
  })
}

fn overlap_of(id: Str, earlier: Str, later: Str) -> CommandResult {
  refused("schedules.csv: the shifts of {id} on {earlier} and {later} overlap")
}

test "one meal break doesn't earn two vouchers" with scenarios {
  with_shifts("E8,Paul Morel,2027-01-01,,off,22:00-06:00,00:00-06:00,,,,,\n", () => {
    command = each("order", "show", "calendar", "compare")
    expect run_command("{command} co 2027-02") == overlap_of("E8", "2027-02-01", "2027-02-02")
    expect read_file("co/orders/2027-02.json") is none
  })
}

test "shifts may not overlap across two rows, in alternate weeks or during a pause" with scenarios {
  two_rows = """
    E8,Paul Morel,2027-01-01,2027-02-08,off,22:00-06:00,,,,,,
    E8,Paul Morel,2027-02-09,,off,,00:00-06:00,,,,,
    """
  rows = each(
    two_rows,
    "E8,Paul Morel,2027-02-01,,off,22:00-06:00,06:00-14:00/05:59-14:00,,,,,",
    "E8,Paul Morel,2027-02-08,,off,20:00-23:00 05:00-07:00,01:00-04:00,,,,,",
  )
  with_shifts(rows, () => {
    write_file("co/absences.csv", absences_header + each("", "E8,2027-02-01,2027-02-28,day,leave"))
    expect run_command("show co 2027-02 --csv") == overlap_of("E8", "2027-02-08", "2027-02-09")
  })
}

test "an overlap stops only the commands that count both of its dates" with scenarios {
  // Sunday night runs into Monday only at the two ends of February.
  rows = """
    E8,Paul Morel,2027-01-01,2027-02-01,off,00:00-06:00,,,,,,22:00-06:00
    E8,Paul Morel,2027-02-28,,off,00:00-06:00,,,,,,22:00-06:00
    """
  with_shifts(luc + rows, () => {
    ordered = order_rows("order co 2027-02")
    expect ordered == ["2027-02,E2,Luc,4,0,0,0,4,0", "2027-02,E8,Paul Morel,2,0,0,0,2,0"]
    expect run_command("compare co 2027-02").exit_code == 0
    expect run_command("order co 2027-03") == overlap_of("E8", "2027-02-28", "2027-03-01")
    expect run_command("compare co 2027-03") == overlap_of("E8", "2027-03-07", "2027-03-08")
    expect run_command("compare co 2027-03 --employee E2").exit_code == 0

    // A recorded order isn't counted again.
    calendars = run_command("calendar co 2027-02")
    write_file("co/schedules.csv", schedules_header + luc + rows.replace("02-28", "02-02"))
    expect order_rows("{each("order", "show")} co 2027-02") == ordered
    expect run_command("calendar co 2027-02") == calendars
  })
}
