// The old count beside the new one.
import server/scenarios { CommandResult, run_command, write_file }
import ../samples { absences_header, amelie, ana, luc, meals_header, schedules_header }
import ./helpers { refused, set_extra_shifts, with_company, with_shifts }

const comparison_of_february = """
  Old and new counts for February 2027, before any corrections

  Employee  Name  Old  New  Difference
  E1        Ana    17   16          -1
  E2        Luc     4    4           0
  Total            21   20          -1

  == Ana (E1): old count 17 (its days add up to 16.71), new count 16 ==
  February 2027
    Mo    Tu    We    Th    Fr    Sa    Su
     1*    2*    3*    4*    5     6     7
     8     9    10    11    12    13    14
    15    16    17    18    19    20    21
    22    23    24    25    26    27    28
    * Mon  1 Feb: old -0.5, new 0: absent (leave, sick morning)
    * Tue  2 Feb: old 0.5, new 0: did not work enough before and after a meal break (RTT afternoon)
    * Wed  3 Feb: old 0.71, new 1: worked before and after a meal break (dentist 09:00-11:00)
    * Thu  4 Feb: old 1, new 0: meal already reimbursed

  """

test "the old count is set beside the new one, day by day" with scenarios {
  with_company(() => {
    absences = """
      E1,0000-01-01,2027-02-01,day,leave
      E1,2027-02-01,2027-02-01,morning,sick
      E1,2027-02-02,2027-02-02,afternoon,RTT
      E1,2027-02-03,2027-02-03,09:00-11:00,dentist
      E1,2027-02-26,9999-12-31,day,leave
      """
    write_file("co/absences.csv", absences_header + absences)
    write_file("co/meals.csv", meals_header + "E1,2027-02-04,")
    expect run_command("compare co 2027-02") == CommandResult { stdout: comparison_of_february }
    expect run_command("compare co 2027-01 --employee E2").stdout.ends_with("4    4           0\n")
    expect run_command("compare co 2026-12")
      == refused("rules.json: no rules apply at the start of 2026-12")
    expect run_command("compare co 2027-02 --employee E9")
      == refused("E9 isn't an employee in schedules.csv")
  })
}

test "the comparison keeps someone who earns nothing, and leaves out someone with no hours"
    with scenarios {
  with_company(() => {
    mornings = luc.replace("17:00", "12:00")
    write_file("co/schedules.csv", schedules_header + ana.replace("2027-01", "2027-03") + mornings)
    write_file("co/absences.csv", absences_header + "E2,2027-03-01,2027-03-01,day,leave")
    printed = run_command("compare co 2027-02").stdout
    expect printed.contains("E2        Luc     4    0          -4\n") and not printed.contains("E1")
  })
}

const stocktaking_comparison = """
  Old and new counts for February 2027, before any corrections

  Employee  Name         Old  New  Difference
  E1        Amélie Roux   20   21           1
  Total                   20   21           1

  == Amélie Roux (E1): old count 20 (its days add up to 20), new count 21 ==
  February 2027
    Mo    Tu    We    Th    Fr    Sa    Su
     1     2     3     4     5     6     7
     8     9    10    11    12    13*   14
    15    16    17    18    19    20    21
    22    23    24    25    26    27    28
    * Sat 13 Feb: old 0, new 1: worked before and after a meal break (stocktaking)

  """

test "only the new count knows of an extra shift" with scenarios {
  with_shifts(amelie, () => {
    set_extra_shifts("E1,2027-02-13,09:00-17:00,stocktaking\n")
    expect run_command("compare co 2027-02") == CommandResult { stdout: stocktaking_comparison }
  })
}
