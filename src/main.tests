// The monthly routine: drafting an order, recording it and explaining it. The command's other tests
// are in commands/, by subject.
import server/scenarios { CommandResult, read_file, run_command, write_file }
import ./samples {
  RulesEntry, absences_header, amelie, ana, example_entry, karim, luc, meals_header,
  schedules_header,
}
import ./commands/helpers {
  february, late_absences, march, order_rows, refused, with_company, with_shifts,
}

test "the first order is drafted" with scenarios {
  with_company(() => {
    expect run_command("show co 2027-02") == CommandResult {
      stdout: february,
      stderr: "vouchers: this is a draft, and 2027-02 has not been ordered yet\n",
    }
  })
}

test "only the next month can be drafted" with scenarios {
  with_company(() => {
    expect run_command("show co 2027-01") == refused("2027-01 is before the first month, 2027-02")
    expect run_command("show co 2027-03") == refused("2027-02 has to be ordered before 2027-03")
    expect run_command("show co March").exit_code == 2
  })
}

test "a recorded order stays as it was, and the next one corrects it" with scenarios {
  with_company(() => {
    expect run_command("order co 2027-02") == CommandResult { stdout: february }
    write_file("co/absences.csv", late_absences)
    expect run_command("order co 2027-02") == CommandResult {
      stdout: february,
      stderr: "vouchers: 2027-02 was already ordered, so this is a copy of that order\n",
    }

    expect run_command("show co 2027-03").stdout == march
    expect read_file("co/orders/2027-03.json") is none
    expect run_command("order co 2027-03") == CommandResult { stdout: march }
    expect run_command("show co 2027-02") == CommandResult { stdout: february }
  })
}

const february_with_half_days = """
  Meal vouchers for February 2027

  Employee  Name          Earned  Given back  Taken back  Carried in  Order  Carried out
  E1        Amélie Roux       16           0           0           0     16            0
  E2        Karim Benali      13           0           0           0     13            0
  Total                       29           0           0           0     29            0

  """

const half_days_compared = """
  Old and new counts for February 2027, before any corrections

  Employee  Name         Old  New  Difference
  E1        Amélie Roux   17   16          -1
  Total                   17   16          -1

  == Amélie Roux (E1): old count 17 (its days add up to 16.5), new count 16 ==
  February 2027
    Mo    Tu    We    Th    Fr    Sa    Su
     1     2     3     4     5     6     7
     8     9*   10*   11*   12    13    14
    15    16    17    18    19    20    21
    22    23    24    25    26    27    28
    * Tue  9 Feb: old -0.5, new 0: absent (paid leave, sick leave afternoon)
    * Wed 10 Feb: old 0.5, new 0: did not work enough before and after a meal break (sick leave afternoon)
    * Thu 11 Feb: old 0.5, new 0: did not work enough before and after a meal break (RTT morning)

  """

const recovery_calendar = """
  == Amélie Roux (E1): 12 vouchers for April 2027 ==
       22 earned this month
    -  10 still to recover from earlier orders
    =  12 in this order

  April 2027
    Mo    Tu    We    Th    Fr    Sa    Su
                       1+    2+    3     4
     5+    6+    7+    8+    9+   10    11
    12+   13+   14+   15+   16+   17    18
    19+   20+   21+   22+   23+   24    25
    26+   27+   28+   29+   30+

  + voucher   - voucher taken back   x no voucher

  """

test "half days count at once, and a long illness is recovered over two orders" with scenarios {
  with_shifts(amelie + karim, () => {
    absences = absences_header + """
      E1,2027-02-08,2027-02-09,day,paid leave
      E1,2027-02-09,2027-02-10,afternoon,sick leave
      E1,2027-02-11,2027-02-11,morning,RTT
      E2,2027-02-01,2027-02-01,morning,RTT
      E2,2027-02-02,2027-02-02,afternoon,RTT
      """
    write_file("co/absences.csv", absences)
    expect run_command("order co 2027-02") == CommandResult { stdout: february_with_half_days }
    expect run_command("compare co 2027-02 --employee E1")
      == CommandResult { stdout: half_days_compared }

    write_file("co/absences.csv", absences + "\nE1,2027-02-15,2027-03-31,day,sick leave")
    expect order_rows("order co 2027-03")
      == ["2027-03,E1,Amélie Roux,0,0,10,0,0,10", "2027-03,E2,Karim Benali,15,0,0,0,15,0"]
    expect run_command("order co 2027-02") == CommandResult {
      stdout: february_with_half_days,
      stderr: "vouchers: 2027-02 was already ordered, so this is a copy of that order\n",
    }

    expect run_command("calendar co 2027-04 --employee E1") == CommandResult {
      stdout: recovery_calendar,
      stderr: "vouchers: this is a draft, and 2027-04 has not been ordered yet\n",
    }

    expect run_command("order co 2027-05") == refused("2027-04 has to be ordered before 2027-05")
  })
}

test "new rules apply from their own date, even in the middle of a month" with scenarios {
  with_shifts(karim, () => {
    generous = RulesEntry { ..example_entry, from: "2027-02-17", half_days: "voucher" }
    write_file("co/rules.json", samples.rules_file("2027-02", [example_entry, generous]))
    expect order_rows("show co 2027-02") == ["2027-02,E2,Karim Benali,16,0,0,0,16,0"]
  })
}

test "an order can be printed as CSV" with scenarios {
  with_company(() => {
    write_file("co/schedules.csv", schedules_header + ana + luc.replace("Luc", `"Roy, Luc"`))
    expected = """
      month,employee,name,earned,given_back,taken_back,carried_in,order,carried_out
      2027-02,E1,Ana,20,0,0,0,20,0
      2027-02,E2,"Roy, Luc",4,0,0,0,4,0

      """
    expect run_command("order co 2027-02 --csv") == CommandResult { stdout: expected }
    expect run_command("show co 2027-02 --csv") == CommandResult { stdout: expected }
  })
}

const april_calendar = """
  == Luc (E2): 1 voucher for April 2027 ==
        3 earned this month
    +   1 given back for earlier months
    -   1 taken back for earlier months
    -   2 still to recover from earlier orders
    =   1 in this order

  Corrections to February 2027
    Mo    Tu    We    Th    Fr    Sa    Su
     1-    2     3     4     5     6     7
     8     9    10    11    12    13    14
    15    16    17    18    19    20    21
    22    23    24    25    26    27    28
    - Mon  1 Feb: meal already reimbursed (client lunch)

  Corrections to March 2027
    Mo    Tu    We    Th    Fr    Sa    Su
     1     2     3     4     5     6     7
     8     9    10    11    12    13    14
    15    16    17    18    19    20    21
    22+   23    24    25    26    27    28
    29    30    31
    + Mon 22 Mar: worked before and after a meal break; was absent (sick leave)

  April 2027
    Mo    Tu    We    Th    Fr    Sa    Su
                       1     2     3     4
     5+    6     7     8     9    10    11
    12x   13    14    15    16    17    18
    19+   20    21    22    23    24    25
    26+   27    28    29    30
    x Mon 12 Apr: did not work enough before and after a meal break (RTT morning)

  + voucher   - voucher taken back   x no voucher

  """

test "a calendar gives each difference its reason, and is kept with the order" with scenarios {
  with_company(() => {
    _ = run_command("order co 2027-02")
    write_file("co/absences.csv", late_absences)
    _ = run_command("order co 2027-03")
    back_early = late_absences.replace("03-22", "03-19")
    write_file("co/absences.csv", back_early + "\nE2,2027-04-12,2027-04-12,morning,RTT")
    write_file("co/meals.csv", meals_header + "E2,2027-02-01,client lunch")
    expect run_command("calendar co 2027-04 --employee E2").stdout == april_calendar

    _ = run_command("order co 2027-04")
    write_file("co/absences.csv", absences_header)
    _ = run_command("order co 2027-05")
    everyone = run_command("calendar co 2027-04").stdout
    expect everyone.starts_with("== Ana (E1): 22 vouchers") and everyone.ends_with(april_calendar)
    expect run_command("calendar co 2027-03").stdout.contains("+   2 left to recover from later")
    expect run_command("calendar co 2027-04 --employee E9")
      == refused("E9 has no days and no corrections in the order for 2027-04")
  })
}

test "a reason can't forge a line of the calendar" with scenarios {
  with_company(() => {
    write_file("co/meals.csv", meals_header + "E2,2027-02-01,\"lunch\n  x Mon  8 Feb: absent\"")
    printed = run_command("calendar co 2027-02 --employee E2").stdout
    expect printed.lines().count(line => line.starts_with("  x ")) == 1
  })
}
