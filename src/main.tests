// These tests run the real main, and the real Python, on a simulated machine.
import server/scenarios { CommandResult, read_file, run_command, write_file }
import ./samples {
  absences_header, amelie, ana, example_rules, karim, luc, meals_header, schedules_header,
}
import ./commands/helpers {
  february, late_absences, march, order_rows, refused, set_extra_shifts, with_company, with_shifts,
}

test "the first order is drafted" with scenarios {
  with_company(() => {
    expect run_command("show co 2027-02") == CommandResult {
      stdout: february,
      stderr: "vouchers: this is a draft, and 2027-02 has not been ordered yet\n",
    }
  })
}

test "only the next month can be drafted" with scenarios {
  with_company(() => {
    expect run_command("show co 2027-01") == refused("2027-01 is before the first month, 2027-02")
    expect run_command("show co 2027-03") == refused("2027-02 has to be ordered before 2027-03")
    expect run_command("show co March").exit_code == 2
  })
}

test "a recorded order stays as it was, and the next one corrects it" with scenarios {
  with_company(() => {
    expect run_command("order co 2027-02") == CommandResult { stdout: february }
    write_file("co/absences.csv", late_absences)
    expect run_command("order co 2027-02") == CommandResult {
      stdout: february,
      stderr: "vouchers: 2027-02 was already ordered, so this is a copy of that order\n",
    }

    expect run_command("show co 2027-03").stdout == march
    expect read_file("co/orders/2027-03.json") is none
    expect run_command("order co 2027-03") == CommandResult { stdout: march }
    expect run_command("show co 2027-02") == CommandResult { stdout: february }
  })
}

test "an order can be printed as CSV" with scenarios {
  with_company(() => {
    write_file("co/schedules.csv", schedules_header + ana + luc.replace("Luc", `"Roy, Luc"`))
    expected = """
      month,employee,name,earned,given_back,taken_back,carried_in,order,carried_out
      2027-02,E1,Ana,20,0,0,0,20,0
      2027-02,E2,"Roy, Luc",4,0,0,0,4,0

      """
    expect run_command("order co 2027-02 --csv") == CommandResult { stdout: expected }
    expect run_command("show co 2027-02 --csv") == CommandResult { stdout: expected }
  })
}

const april_calendar = """
  == Luc (E2): 1 voucher for April 2027 ==
        3 earned this month
    +   1 given back for earlier months
    -   1 taken back for earlier months
    -   2 still to recover from earlier orders
    =   1 in this order

  Corrections to February 2027
    Mo    Tu    We    Th    Fr    Sa    Su
     1-    2     3     4     5     6     7
     8     9    10    11    12    13    14
    15    16    17    18    19    20    21
    22    23    24    25    26    27    28
    - Mon  1 Feb: meal already reimbursed (client lunch)

  Corrections to March 2027
    Mo    Tu    We    Th    Fr    Sa    Su
     1     2     3     4     5     6     7
     8     9    10    11    12    13    14
    15    16    17    18    19    20    21
    22+   23    24    25    26    27    28
    29    30    31
    + Mon 22 Mar: worked before and after a meal break; was absent (sick leave)

  April 2027
    Mo    Tu    We    Th    Fr    Sa    Su
                       1     2     3     4
     5+    6     7     8     9    10    11
    12x   13    14    15    16    17    18
    19+   20    21    22    23    24    25
    26+   27    28    29    30
    x Mon 12 Apr: did not work enough before and after a meal break (RTT morning)

  + voucher   - voucher taken back   x no voucher

  """

test "a calendar gives each difference its reason, and is kept with the order" with scenarios {
  with_company(() => {
    _ = run_command("order co 2027-02")
    write_file("co/absences.csv", late_absences)
    _ = run_command("order co 2027-03")
    back_early = late_absences.replace("03-22", "03-19")
    write_file("co/absences.csv", back_early + "\nE2,2027-04-12,2027-04-12,morning,RTT")
    write_file("co/meals.csv", meals_header + "E2,2027-02-01,client lunch")
    expect run_command("calendar co 2027-04 --employee E2").stdout == april_calendar

    _ = run_command("order co 2027-04")
    write_file("co/absences.csv", absences_header)
    _ = run_command("order co 2027-05")
    everyone = run_command("calendar co 2027-04").stdout
    expect everyone.starts_with("== Ana (E1): 22 vouchers") and everyone.ends_with(april_calendar)
    expect run_command("calendar co 2027-03").stdout.contains("+   2 left to recover from later")
    expect run_command("calendar co 2027-04 --employee E9")
      == refused("E9 has no days and no corrections in the order for 2027-04")
  })
}

const comparison_of_february = """
  Old and new counts for February 2027, before any corrections

  Employee  Name  Old  New  Difference
  E1        Ana    17   16          -1
  E2        Luc     4    4           0
  Total            21   20          -1

  == Ana (E1): old count 17 (its days add up to 16.71), new count 16 ==
  February 2027
    Mo    Tu    We    Th    Fr    Sa    Su
     1*    2*    3*    4*    5     6     7
     8     9    10    11    12    13    14
    15    16    17    18    19    20    21
    22    23    24    25    26    27    28
    * Mon  1 Feb: old -0.5, new 0: absent (leave, sick morning)
    * Tue  2 Feb: old 0.5, new 0: did not work enough before and after a meal break (RTT afternoon)
    * Wed  3 Feb: old 0.71, new 1: worked before and after a meal break (dentist 09:00-11:00)
    * Thu  4 Feb: old 1, new 0: meal already reimbursed

  """

test "the old count is set beside the new one, day by day" with scenarios {
  with_company(() => {
    absences = """
      E1,0000-01-01,2027-02-01,day,leave
      E1,2027-02-01,2027-02-01,morning,sick
      E1,2027-02-02,2027-02-02,afternoon,RTT
      E1,2027-02-03,2027-02-03,09:00-11:00,dentist
      E1,2027-02-26,9999-12-31,day,leave
      """
    write_file("co/absences.csv", absences_header + absences)
    write_file("co/meals.csv", meals_header + "E1,2027-02-04,")
    expect run_command("compare co 2027-02") == CommandResult { stdout: comparison_of_february }
    expect run_command("compare co 2027-01 --employee E2").stdout.ends_with("4    4           0\n")
    expect run_command("compare co 2026-12")
      == refused("rules.json: no rules apply at the start of 2026-12")
    expect run_command("compare co 2027-02 --employee E9")
      == refused("E9 isn't an employee in schedules.csv")
  })
}

test "the comparison keeps someone who earns nothing, and leaves out someone with no hours"
    with scenarios {
  with_company(() => {
    mornings = luc.replace("17:00", "12:00")
    write_file("co/schedules.csv", schedules_header + ana.replace("2027-01", "2027-03") + mornings)
    write_file("co/absences.csv", absences_header + "E2,2027-03-01,2027-03-01,day,leave")
    printed = run_command("compare co 2027-02").stdout
    expect printed.contains("E2        Luc     4    0          -4\n") and not printed.contains("E1")
  })
}

test "a reason can't forge a line of the calendar" with scenarios {
  with_company(() => {
    write_file("co/meals.csv", meals_header + "E2,2027-02-01,\"lunch\n  x Mon  8 Feb: absent\"")
    printed = run_command("calendar co 2027-02 --employee E2").stdout
    expect printed.lines().count(line => line.starts_with("  x ")) == 1
  })
}

const stocktaking_calendar = """
  == Karim Benali (E2): 16 vouchers for February 2027 ==
       16 earned this month
    =  16 in this order

  February 2027
    Mo    Tu    We    Th    Fr    Sa    Su
     1+    2+    3x    4+    5+    6     7
     8+    9+   10x   11+   12    13+   14
    15+   16+   17x   18+   19+   20x   21
    22+   23+   24x   25+   26    27+   28
    x Wed  3 Feb: did not work enough before and after a meal break
    + Fri  5 Feb: half day that earns a voucher
    x Wed 10 Feb: did not work enough before and after a meal break
    + Sat 13 Feb: worked before and after a meal break (stocktaking)
    x Wed 17 Feb: did not work enough before and after a meal break
    + Fri 19 Feb: half day that earns a voucher
    x Sat 20 Feb: absent (stocktaking, sick leave)
    x Wed 24 Feb: did not work enough before and after a meal break

  + voucher   - voucher taken back   x no voucher

  """

test "an extra Saturday counts once, and leaves alternating Fridays where they were"
    with scenarios {
  with_shifts(karim, () => {
    write_file("co/absences.csv", absences_header + "E2,2027-02-20,2027-02-20,day,sick leave\n")
    rows = """
      E2,2027-02-13,09:00-17:00,stocktaking
      E2,2027-02-13,09:00-17:00,stocktaking
      E2,2027-02-20,09:00-17:00,stocktaking
      E2,2027-02-27,22:00-06:00,
      """
    set_extra_shifts(rows)
    expect run_command("calendar co 2027-02").stdout == stocktaking_calendar
  })
}

test "a date is judged by all its hours together, each counted once" with scenarios {
  with_shifts(amelie + karim, () => {
    rows = """
      E2,2027-02-10,14:00-17:00,cover
      E2,2027-02-17,09:00-12:00,meeting
      E1,2027-02-06,11:00-13:00,fair
      E1,2027-02-06,11:00-13:00,fair
      E1,2027-02-13,09:00-12:00,fair
      E1,2027-02-20,10:00-12:00,fair
      E1,2027-02-20,14:00-15:00,fair
      """
    set_extra_shifts(rows)
    expect order_rows("show co 2027-02")
      == ["2027-02,E1,Amélie Roux,21,0,0,0,21,0", "2027-02,E2,Karim Benali,15,0,0,0,15,0"]
  })
}

test "extra hours count on a holiday that's off, and before a schedule begins" with scenarios {
  with_shifts(amelie + karim + "E5,Nina Girard,2027-03-15,,off,09:00-17:00,,,,,,\n", () => {
    write_file("co/rules.json", example_rules.replace("2027-02", "2027-03"))
    rows = """
      E1,2027-03-29,14:00-16:00,call-out
      E2,2027-03-29,09:00-17:00,Easter opening
      E5,2027-03-10,09:00-17:00,induction
      """
    set_extra_shifts(rows)
    expect order_rows("show co 2027-03") == [
      "2027-03,E1,Amélie Roux,22,0,0,0,22,0",
      "2027-03,E2,Karim Benali,16,0,0,0,16,0",
      "2027-03,E5,Nina Girard,3,0,0,0,3,0",
    ]
  })
}

const moved_saturday_calendar = """
  == Amélie Roux (E1): 22 vouchers for March 2027 ==
       22 earned this month
    +   1 given back for earlier months
    -   1 taken back for earlier months
    =  22 in this order

  Corrections to February 2027
    Mo    Tu    We    Th    Fr    Sa    Su
     1     2     3     4     5     6-    7
     8     9    10    11    12    13+   14
    15    16    17    18    19    20    21
    22    23    24    25    26    27    28
    - Sat  6 Feb: not scheduled to work
    + Sat 13 Feb: worked before and after a meal break (stocktaking); was not scheduled to work

  March 2027
    Mo    Tu    We    Th    Fr    Sa    Su
     1+    2+    3+    4+    5+    6     7
     8+    9+   10+   11+   12+   13    14
    15+   16+   17+   18+   19+   20    21
    22+   23+   24+   25+   26+   27    28
    29x   30+   31+
    x Mon 29 Mar: public holiday (Lundi de Pâques)

  + voucher   - voucher taken back   x no voucher

  """

test "an extra shift that's added or removed late is corrected in the next order" with scenarios {
  with_shifts(amelie, () => {
    set_extra_shifts("E1,2027-02-06,09:00-17:00,fair\n")
    expect order_rows("order co 2027-02") == ["2027-02,E1,Amélie Roux,21,0,0,0,21,0"]
    write_file(
      "co/extra-shifts.csv",
      "note;employee;date;hours\nstocktaking;E1;2027-02-13;09:00-17:00\n",
    )
    expect run_command("calendar co 2027-03").stdout == moved_saturday_calendar
  })
}

const stocktaking_comparison = """
  Old and new counts for February 2027, before any corrections

  Employee  Name         Old  New  Difference
  E1        Amélie Roux   20   21           1
  Total                   20   21           1

  == Amélie Roux (E1): old count 20 (its days add up to 20), new count 21 ==
  February 2027
    Mo    Tu    We    Th    Fr    Sa    Su
     1     2     3     4     5     6     7
     8     9    10    11    12    13*   14
    15    16    17    18    19    20    21
    22    23    24    25    26    27    28
    * Sat 13 Feb: old 0, new 1: worked before and after a meal break (stocktaking)

  """

test "only the new count knows of an extra shift" with scenarios {
  with_shifts(amelie, () => {
    set_extra_shifts("E1,2027-02-13,09:00-17:00,stocktaking\n")
    expect run_command("compare co 2027-02") == CommandResult { stdout: stocktaking_comparison }
  })
}
