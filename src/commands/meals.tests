// Which date a reimbursed meal cancels, when its receipt has a time.
import server/scenarios { run_command, write_file }
import ../samples { absences_header, example_rules, luc, receipts_header, zoe }
import ./helpers { order_rows, set_extra_shifts, with_shifts }

fn reasons_compared(month: Str) -> List<Text> {
  answer = run_command("compare co {month}")
  expect answer.exit_code == 0
  answer.stdout.lines().filter(line => line.starts_with("  * ")).map(line => copy line)
}

const night_calendar = """
  == Zoé Martin (E3): 8 vouchers for February 2027 ==
        8 earned this month
    =   8 in this order

  February 2027
    Mo    Tu    We    Th    Fr    Sa    Su
     1+    2+    3x    4     5     6     7
     8x    9+   10+   11    12    13    14
    15+   16+   17x   18    19    20    21
    22+   23x   24+   25    26    27    28
    x Wed  3 Feb: meal already reimbursed (depot)
    x Mon  8 Feb: meal already reimbursed (site)
    x Wed 17 Feb: meal already reimbursed (breakfast)
    x Tue 23 Feb: meal already reimbursed (client)

  + voucher   - voucher taken back   x no voucher

  """

test "a meal after midnight cancels the voucher of the night that it was eaten in" with scenarios {
  with_shifts(zoe, () => {
    meals = """
      E3,2027-02-04,01:15,depot
      E3,2027-02-09,05:59,site
      E3,2027-02-17,06:00,breakfast
      E3,2027-02-23,,client
      """
    write_file("co/meals.csv", receipts_header + meals)
    expect run_command("calendar co 2027-02").stdout == night_calendar
  })
}

test "a night's meal reaches back across the start of a month, and of the first" with scenarios {
  with_shifts("N1,Luc Petit,2026-01-05,,worked,22:00-06:00,,,,,,21:00-01:00 02:00-05:00\n", () => {
    meals = receipts_header + "N1,2027-02-01,01:30,depot\n"
    write_file("co/meals.csv", meals)
    expect order_rows("order co 2027-02") == ["2027-02,N1,Luc Petit,8,0,0,0,8,0"]
    write_file("co/meals.csv", meals + "N1,2027-03-01,01:30,depot\nN1,2027-02-28,,depot again\n")
    expect order_rows("order co 2027-03") == ["2027-03,N1,Luc Petit,9,0,1,0,8,0"]

    expect reasons_compared("2027-01")
      == ["  * Sun 31 Jan: old 1, new 0: meal already reimbursed (depot)"]
    expect reasons_compared("2027-02")
      == ["  * Sun 28 Feb: old 1, new 0: meal already reimbursed (depot, depot again)"]
    expect reasons_compared("2027-03") == []
  })
}

test "pauses and absences don't move a meal, and a holiday that's off has no shift" with scenarios {
  // 29 March is Easter Monday.
  with_shifts("E3,Zoé,2027-03-15,,off,21:00-01:00 02:00-06:00,09:00-17:00,,,,,\n", () => {
    write_file("co/absences.csv", absences_header + "E3,2027-03-22,2027-03-22,day,leave")
    meals = "E3,2027-03-16,01:30,a\nE3,2027-03-23,03:00,b\nE3,2027-03-30,03:00,c\n"
    write_file("co/meals.csv", receipts_header + meals)
    expect reasons_compared("2027-03") == [
      "  * Mon 15 Mar: old 1, new 0: meal already reimbursed (a)",
      "  * Tue 30 Mar: old 1, new 0: meal already reimbursed (c)",
    ]
  })
}

test "a meal in the first shift cancels it, even if the night before overlaps it" with scenarios {
  with_shifts("E8,Paul,2027-01-31,2027-02-01,off,00:30-06:00,,,,,,22:00-06:00\n", () => {
    (clock, earned) = each(("00:29", 1), ("00:30", 0), ("05:59", 0))
    write_file("co/meals.csv", receipts_header + "E8,2027-02-01,{clock},depot\n")
    expect order_rows("show co 2027-02") == ["2027-02,E8,Paul,{earned},0,0,0,{earned},0"]
  })
}

test "a receipt cancels the extra night that it was eaten in, even before the first month"
    with scenarios {
  with_shifts(luc, () => {
    set_extra_shifts("E2,2027-01-31,22:00-06:00,alarm\nE2,2027-02-07,22:00-06:00,flood\n")
    meals = "E2,2027-02-01,01:30,depot\nE2,2027-02-08,01:30,depot\nE2,2027-02-07,,flood\n"
    write_file("co/meals.csv", receipts_header + meals)
    expect order_rows("show co 2027-02") == ["2027-02,E2,Luc,4,0,0,0,4,0"]
    expect run_command("calendar co 2027-02").stdout
      .contains("  x Sun  7 Feb: meal already reimbursed (flood, depot)\n")
  })
}

test "receipts are counted at both ends of the calendar" with scenarios {
  with_shifts("E3,Zoé,0001-01-01,,worked{",22:00-06:00".repeat(7)}\n", () => {
    write_file("co/rules.json", example_rules.replace("2027-01-01", "0001-01-01"))
    meals = "E3,0000-01-01,01:00,a\nE3,0001-01-01,01:00,b\nE3,9999-12-31,01:00,c\n"
    write_file("co/meals.csv", receipts_header + meals)
    expect reasons_compared("0001-01")
      == ["  * Mon  1 Jan: old 1, new 0: meal already reimbursed (b)"]
    expect reasons_compared("9999-12")
      == ["  * Thu 30 Dec: old 1, new 0: meal already reimbursed (c)"]
  })
}
