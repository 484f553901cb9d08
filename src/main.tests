// These tests run the real main, and the real Python, on a simulated machine.
import json
import server/scenarios { CommandResult, read_file, run_command, write_file }
import ./account
import ./samples {
  absences_header, amelie, ana, example_rules, karim, luc, meals_header, schedules_header,
  ten_euros,
}
import ./commands/helpers {
  february, late_absences, march, order_rows, refused, saved_order, set_extra_shifts, set_prices,
  with_company, with_shifts,
}

test "the first order is drafted" with scenarios {
  with_company(() => {
    expect run_command("show co 2027-02") == CommandResult {
      stdout: february,
      stderr: "vouchers: this is a draft, and 2027-02 has not been ordered yet\n",
    }
  })
}

test "only the next month can be drafted" with scenarios {
  with_company(() => {
    expect run_command("show co 2027-01") == refused("2027-01 is before the first month, 2027-02")
    expect run_command("show co 2027-03") == refused("2027-02 has to be ordered before 2027-03")
    expect run_command("show co March").exit_code == 2
  })
}

test "a recorded order stays as it was, and the next one corrects it" with scenarios {
  with_company(() => {
    expect run_command("order co 2027-02") == CommandResult { stdout: february }
    write_file("co/absences.csv", late_absences)
    expect run_command("order co 2027-02") == CommandResult {
      stdout: february,
      stderr: "vouchers: 2027-02 was already ordered, so this is a copy of that order\n",
    }

    expect run_command("show co 2027-03").stdout == march
    expect read_file("co/orders/2027-03.json") is none
    expect run_command("order co 2027-03") == CommandResult { stdout: march }
    expect run_command("show co 2027-02") == CommandResult { stdout: february }
  })
}

test "an order can be printed as CSV" with scenarios {
  with_company(() => {
    write_file("co/schedules.csv", schedules_header + ana + luc.replace("Luc", `"Roy, Luc"`))
    expected = """
      month,employee,name,earned,given_back,taken_back,carried_in,order,carried_out
      2027-02,E1,Ana,20,0,0,0,20,0
      2027-02,E2,"Roy, Luc",4,0,0,0,4,0

      """
    expect run_command("order co 2027-02 --csv") == CommandResult { stdout: expected }
    expect run_command("show co 2027-02 --csv") == CommandResult { stdout: expected }
  })
}

const april_calendar = """
  == Luc (E2): 1 voucher for April 2027 ==
        3 earned this month
    +   1 given back for earlier months
    -   1 taken back for earlier months
    -   2 still to recover from earlier orders
    =   1 in this order

  Corrections to February 2027
    Mo    Tu    We    Th    Fr    Sa    Su
     1-    2     3     4     5     6     7
     8     9    10    11    12    13    14
    15    16    17    18    19    20    21
    22    23    24    25    26    27    28
    - Mon  1 Feb: meal already reimbursed (client lunch)

  Corrections to March 2027
    Mo    Tu    We    Th    Fr    Sa    Su
     1     2     3     4     5     6     7
     8     9    10    11    12    13    14
    15    16    17    18    19    20    21
    22+   23    24    25    26    27    28
    29    30    31
    + Mon 22 Mar: worked before and after a meal break; was absent (sick leave)

  April 2027
    Mo    Tu    We    Th    Fr    Sa    Su
                       1     2     3     4
     5+    6     7     8     9    10    11
    12x   13    14    15    16    17    18
    19+   20    21    22    23    24    25
    26+   27    28    29    30
    x Mon 12 Apr: did not work enough before and after a meal break (RTT morning)

  + voucher   - voucher taken back   x no voucher

  """

test "a calendar gives each difference its reason, and is kept with the order" with scenarios {
  with_company(() => {
    _ = run_command("order co 2027-02")
    write_file("co/absences.csv", late_absences)
    _ = run_command("order co 2027-03")
    back_early = late_absences.replace("03-22", "03-19")
    write_file("co/absences.csv", back_early + "\nE2,2027-04-12,2027-04-12,morning,RTT")
    write_file("co/meals.csv", meals_header + "E2,2027-02-01,client lunch")
    expect run_command("calendar co 2027-04 --employee E2").stdout == april_calendar

    _ = run_command("order co 2027-04")
    write_file("co/absences.csv", absences_header)
    _ = run_command("order co 2027-05")
    everyone = run_command("calendar co 2027-04").stdout
    expect everyone.starts_with("== Ana (E1): 22 vouchers") and everyone.ends_with(april_calendar)
    expect run_command("calendar co 2027-03").stdout.contains("+   2 left to recover from later")
    expect run_command("calendar co 2027-04 --employee E9")
      == refused("E9 has no days and no corrections in the order for 2027-04")
  })
}

const comparison_of_february = """
  Old and new counts for February 2027, before any corrections

  Employee  Name  Old  New  Difference
  E1        Ana    17   16          -1
  E2        Luc     4    4           0
  Total            21   20          -1

  == Ana (E1): old count 17 (its days add up to 16.71), new count 16 ==
  February 2027
    Mo    Tu    We    Th    Fr    Sa    Su
     1*    2*    3*    4*    5     6     7
     8     9    10    11    12    13    14
    15    16    17    18    19    20    21
    22    23    24    25    26    27    28
    * Mon  1 Feb: old -0.5, new 0: absent (leave, sick morning)
    * Tue  2 Feb: old 0.5, new 0: did not work enough before and after a meal break (RTT afternoon)
    * Wed  3 Feb: old 0.71, new 1: worked before and after a meal break (dentist 09:00-11:00)
    * Thu  4 Feb: old 1, new 0: meal already reimbursed

  """

test "the old count is set beside the new one, day by day" with scenarios {
  with_company(() => {
    absences = """
      E1,0000-01-01,2027-02-01,day,leave
      E1,2027-02-01,2027-02-01,morning,sick
      E1,2027-02-02,2027-02-02,afternoon,RTT
      E1,2027-02-03,2027-02-03,09:00-11:00,dentist
      E1,2027-02-26,9999-12-31,day,leave
      """
    write_file("co/absences.csv", absences_header + absences)
    write_file("co/meals.csv", meals_header + "E1,2027-02-04,")
    expect run_command("compare co 2027-02") == CommandResult { stdout: comparison_of_february }
    expect run_command("compare co 2027-01 --employee E2").stdout.ends_with("4    4           0\n")
    expect run_command("compare co 2026-12")
      == refused("rules.json: no rules apply at the start of 2026-12")
    expect run_command("compare co 2027-02 --employee E9")
      == refused("E9 isn't an employee in schedules.csv")
  })
}

test "the comparison keeps someone who earns nothing, and leaves out someone with no hours"
    with scenarios {
  with_company(() => {
    mornings = luc.replace("17:00", "12:00")
    write_file("co/schedules.csv", schedules_header + ana.replace("2027-01", "2027-03") + mornings)
    write_file("co/absences.csv", absences_header + "E2,2027-03-01,2027-03-01,day,leave")
    printed = run_command("compare co 2027-02").stdout
    expect printed.contains("E2        Luc     4    0          -4\n") and not printed.contains("E1")
  })
}

test "a reason can't forge a line of the calendar" with scenarios {
  with_company(() => {
    write_file("co/meals.csv", meals_header + "E2,2027-02-01,\"lunch\n  x Mon  8 Feb: absent\"")
    printed = run_command("calendar co 2027-02 --employee E2").stdout
    expect printed.lines().count(line => line.starts_with("  x ")) == 1
  })
}

test "a price that's out of bounds is refused, and says where it is" with scenarios {
  with_company(() => {
    set_prices([samples.price("2027-02", "10.00", "6.01")])
    expect run_command("{each("order", "show", "payroll", "calendar", "compare")} co 2027-02")
      == refused(
        "rules.json: \"prices[0]\": the value must be from 0.01 to 100.00, "
          + "and the employer's share from 50% to 60% of it"
      )
  })
}

test "an order is recorded with its month's price, and then every later one needs one"
    with scenarios {
  with_company(() => {
    set_prices([ten_euros.replace("2027-02", "2027-03")])
    expect run_command("order co 2027-02") == CommandResult { stdout: february }
    recorded = run_command("order co 2027-03")
    expect saved_order("2027-02").price is none
    expect saved_order("2027-03").price?.employer == 6

    set_prices(each([], [ten_euros.replace("2027-02", "2027-05")]))
    expect run_command("{each("order", "show", "payroll", "calendar")} co 2027-04")
      == refused("rules.json: prices has none for 2027-04, though an earlier order has one")
    expect read_file("co/orders/2027-04.json") is none
    expect run_command("show co 2027-03") == recorded
  })
}

test "a saved order that has lost its price is refused" with scenarios {
  with_company(() => {
    set_prices([ten_euros])
    _ = run_command("order co 2027-02")
    _ = run_command("order co 2027-03")
    write_file("co/orders/2027-03.json", json.encode(Order {
      ..saved_order("2027-03"),
      price: none,
    }))

    expect run_command("show co 2027-03")
      == refused("orders/2027-03.json: it has no price, though an earlier order has one")
  })
}

const priced_header =
  "month,employee,name,earned,given_back,taken_back,carried_in,order,carried_out,settled\n"

// Amélie is ordered February and March, turns out to have been ill, and leaves on 3 March. Then the
// prices are rewritten, and two of her days of sick leave are withdrawn.
fn with_leaver(scene: fn()) {
  with_shifts(amelie + karim, () => {
    set_prices([ten_euros, samples.price("2027-03", "11.00", "6.50")])
    expect run_command("order co 2027-02 --csv").stdout
      == priced_header
        + "2027-02,E1,Amélie Roux,20,0,0,0,20,0,0\n2027-02,E2,Karim Benali,14,0,0,0,14,0,0\n"

    write_file("co/absences.csv", absences_header + "E1,2027-02-02,2027-02-26,day,sick leave\n")
    expect run_command("order co 2027-03 --csv").stdout
      == priced_header
        + "2027-03,E1,Amélie Roux,22,0,19,0,3,0,0\n2027-03,E2,Karim Benali,15,0,0,0,15,0,0\n"

    left = amelie.replace(",,off", ",2027-03-03,off")
    write_file("co/schedules.csv", schedules_header + left + karim)
    expect run_command("order co 2027-04 --csv").stdout
      == priced_header
        + "2027-04,E1,Amélie Roux,0,0,19,0,0,0,19\n2027-04,E2,Karim Benali,16,0,0,0,16,0,0\n"

    set_prices([samples.price("2027-02", "12.00", "7.20")])
    write_file("co/absences.csv", absences_header + "E1,2027-02-02,2027-02-24,day,sick leave\n")
    scene()
  })
}

const april_settled = """
  Meal vouchers for April 2027

  Employee  Name          Earned  Given back  Taken back  Carried in  Order  Carried out  Settled
  E1        Amélie Roux        0           0          19           0      0            0       19
  E2        Karim Benali      16           0           0           0     16            0        0
  Total                       16           0          19           0     16            0       19

  """

const refund_calendar = """
  == Amélie Roux (E1): 0 vouchers for May 2027 ==
        0 earned this month
    +   2 given back for earlier months
    -   2 refunded on the payslip (12.00 €)
    =   0 in this order

  Corrections to February 2027
    Mo    Tu    We    Th    Fr    Sa    Su
     1     2     3     4     5     6     7
     8     9    10    11    12    13    14
    15    16    17    18    19    20    21
    22    23    24    25+   26+   27    28
    + Thu 25 Feb: worked before and after a meal break; was absent (sick leave)
    + Fri 26 Feb: worked before and after a meal break; was absent (sick leave)

  May 2027
    Mo    Tu    We    Th    Fr    Sa    Su
                                   1     2
     3     4     5     6     7     8     9
    10    11    12    13    14    15    16
    17    18    19    20    21    22    23
    24    25    26    27    28    29    30
    31

  + voucher   - voucher taken back   x no voucher

  """

test "a leaver settles once, is refunded for a withdrawn absence, and is then left out"
    with scenarios {
  with_leaver(() => {
    expect run_command("show co 2027-04") == CommandResult { stdout: april_settled }
    expect run_command("calendar co 2027-04 --employee E1").stdout
      .contains("\n  +  19 settled on the payslip (115.50 €)\n  =   0 in this order\n")
    expect run_command("calendar co 2027-05 --employee E1").stdout == refund_calendar
    expect order_rows("order co 2027-05")[0] == "2027-05,E1,Amélie Roux,0,2,0,0,0,0,-2"
    expect order_rows("order co 2027-06") == ["2027-06,E2,Karim Benali,15,0,0,0,15,0,0"]
  })
}

const payroll_header =
  "month,employee,name,vouchers,value,employer_share,employee_share,settled,repayment,deduction\n"

const april_payroll = """
  Meal voucher payroll for April 2027

  Employee  Name          Vouchers   Value  Employer share  Employee share  Settled  Repayment  Deduction
  E1        Amélie Roux          0    0.00            0.00            0.00       19     115.50     115.50
  E2        Karim Benali        16  176.00          104.00           72.00        0       0.00      72.00
  Total                         16  176.00          104.00           72.00       19     115.50     187.50

  """

test "payroll has a recorded order at its own price, and a draft at today's" with scenarios {
  with_leaver(() => {
    expect run_command("payroll co 2027-04") == CommandResult { stdout: april_payroll }
    expect run_command("payroll co 2027-04 --csv") == CommandResult {
      stdout: payroll_header
        + "2027-04,E1,Amélie Roux,0,0.00,0.00,0.00,19,115.50,115.50\n"
        + "2027-04,E2,Karim Benali,16,176.00,104.00,72.00,0,0.00,72.00\n",
    }

    expect run_command("payroll co 2027-05 --csv") == CommandResult {
      stdout: payroll_header
        + "2027-05,E1,Amélie Roux,0,0.00,0.00,0.00,-2,-12.00,-12.00\n"
        + "2027-05,E2,Karim Benali,13,156.00,93.60,62.40,0,0.00,62.40\n",
      stderr: "vouchers: this is a draft, and 2027-05 has not been ordered yet\n",
    }

    expect read_file("co/orders/2027-05.json") is none
  })
}

test "payroll refuses the months that show does, and an order with no price" with scenarios {
  with_company(() => {
    month = each("2027-01", "2027-03")
    expect run_command("payroll co {month}") == run_command("show co {month}")
    expect run_command("payroll co 2027-02") == refused("rules.json: prices has none for 2027-02")
    _ = run_command("order co 2027-02")
    set_prices([ten_euros])
    expect run_command("payroll co 2027-02") == refused(
      "2027-02 was ordered with no price, and prices in rules.json only applies to orders to come"
    )
  })
}

test "payroll leaves out someone who only carries an excess, and its totals may be zero"
    with scenarios {
  with_shifts(luc, () => {
    set_prices([ten_euros])
    _ = run_command("order co 2027-02")
    write_file("co/absences.csv", late_absences.replace("E1", "E2"))
    expect order_rows("show co 2027-03") == ["2027-03,E2,Luc,0,0,3,0,0,3,0"]
    expect order_rows("payroll co 2027-03") == []
    expect run_command("payroll co 2027-03").stdout.lines()[3].words().list()
      == ["Total", "0", "0.00", "0.00", "0.00", "0", "0.00", "0.00"]
  })
}

// Amélie's February, as it was saved before orders had prices.
fn order_without_price() -> Text {
  dates = samples.month(2).first_day().through(samples.month(2).last_day())
  changes = dates
    .filter(date => date.weekday() <= 5)
    .map(
      date => `{"date":"DATE","outcome":"around_meal_break","note":""}`.replace("DATE", "{date}")
    )
  `{"month":"2027-02","lines":[{"employee":"E1","name":"Amélie Roux","settlement":{"changes":[`
    + changes.join(",")
    + `],"carried_in":0,"vouchers":20,"carried_out":0},"missed":[]}]}`
    + "\n"
}

test "vouchers from before there were prices count at the first order's that has one"
    with scenarios {
  with_shifts(amelie.replace(",,off", ",2027-02-10,off"), () => {
    write_file("co/orders/2027-02.json", order_without_price())
    write_file("co/order-copies/2027-02.json", order_without_price())
    set_prices([samples.price("2027-02", "8.00", "4.00"), samples.price("2027-03", "9.50", "5.25")])
    expect order_rows("show co 2027-02") == ["2027-02,E1,Amélie Roux,20,0,0,0,20,0"]
    expect order_rows("payroll co 2027-03")
      == ["2027-03,E1,Amélie Roux,0,0.00,0.00,0.00,12,63.00,63.00"]
  })
}

test "that first price holds for someone who wasn't on its order, whatever prices says later"
    with scenarios {
  with_shifts(luc.replace(",,off", ",2027-02-28,off"), () => {
    _ = run_command("order co 2027-02")
    set_prices([samples.price("2027-03", "0.10", "0.05")])
    expect order_rows("order co 2027-03") == []
    set_prices([ten_euros])
    write_file("co/meals.csv", meals_header + "E2,2027-02-01,client\n")
    expect order_rows("payroll co 2027-04") == ["2027-04,E2,Luc,0,0.00,0.00,0.00,1,0.05,0.05"]
    _ = run_command("order co 2027-04")
    write_file("co/meals.csv", meals_header)
    expect order_rows("payroll co 2027-05") == ["2027-05,E2,Luc,0,0.00,0.00,0.00,-1,-0.05,-0.05"]
  })
}

const stocktaking_calendar = """
  == Karim Benali (E2): 16 vouchers for February 2027 ==
       16 earned this month
    =  16 in this order

  February 2027
    Mo    Tu    We    Th    Fr    Sa    Su
     1+    2+    3x    4+    5+    6     7
     8+    9+   10x   11+   12    13+   14
    15+   16+   17x   18+   19+   20x   21
    22+   23+   24x   25+   26    27+   28
    x Wed  3 Feb: did not work enough before and after a meal break
    + Fri  5 Feb: half day that earns a voucher
    x Wed 10 Feb: did not work enough before and after a meal break
    + Sat 13 Feb: worked before and after a meal break (stocktaking)
    x Wed 17 Feb: did not work enough before and after a meal break
    + Fri 19 Feb: half day that earns a voucher
    x Sat 20 Feb: absent (stocktaking, sick leave)
    x Wed 24 Feb: did not work enough before and after a meal break

  + voucher   - voucher taken back   x no voucher

  """

test "an extra Saturday counts once, and leaves alternating Fridays where they were"
    with scenarios {
  with_shifts(karim, () => {
    write_file("co/absences.csv", absences_header + "E2,2027-02-20,2027-02-20,day,sick leave\n")
    rows = """
      E2,2027-02-13,09:00-17:00,stocktaking
      E2,2027-02-13,09:00-17:00,stocktaking
      E2,2027-02-20,09:00-17:00,stocktaking
      E2,2027-02-27,22:00-06:00,
      """
    set_extra_shifts(rows)
    expect run_command("calendar co 2027-02").stdout == stocktaking_calendar
  })
}

test "a date is judged by all its hours together, each counted once" with scenarios {
  with_shifts(amelie + karim, () => {
    rows = """
      E2,2027-02-10,14:00-17:00,cover
      E2,2027-02-17,09:00-12:00,meeting
      E1,2027-02-06,11:00-13:00,fair
      E1,2027-02-06,11:00-13:00,fair
      E1,2027-02-13,09:00-12:00,fair
      E1,2027-02-20,10:00-12:00,fair
      E1,2027-02-20,14:00-15:00,fair
      """
    set_extra_shifts(rows)
    expect order_rows("show co 2027-02")
      == ["2027-02,E1,Amélie Roux,21,0,0,0,21,0", "2027-02,E2,Karim Benali,15,0,0,0,15,0"]
  })
}

test "extra hours count on a holiday that's off, and before a schedule begins" with scenarios {
  with_shifts(amelie + karim + "E5,Nina Girard,2027-03-15,,off,09:00-17:00,,,,,,\n", () => {
    write_file("co/rules.json", example_rules.replace("2027-02", "2027-03"))
    rows = """
      E1,2027-03-29,14:00-16:00,call-out
      E2,2027-03-29,09:00-17:00,Easter opening
      E5,2027-03-10,09:00-17:00,induction
      """
    set_extra_shifts(rows)
    expect order_rows("show co 2027-03") == [
      "2027-03,E1,Amélie Roux,22,0,0,0,22,0",
      "2027-03,E2,Karim Benali,16,0,0,0,16,0",
      "2027-03,E5,Nina Girard,3,0,0,0,3,0",
    ]
  })
}

const moved_saturday_calendar = """
  == Amélie Roux (E1): 22 vouchers for March 2027 ==
       22 earned this month
    +   1 given back for earlier months
    -   1 taken back for earlier months
    =  22 in this order

  Corrections to February 2027
    Mo    Tu    We    Th    Fr    Sa    Su
     1     2     3     4     5     6-    7
     8     9    10    11    12    13+   14
    15    16    17    18    19    20    21
    22    23    24    25    26    27    28
    - Sat  6 Feb: not scheduled to work
    + Sat 13 Feb: worked before and after a meal break (stocktaking); was not scheduled to work

  March 2027
    Mo    Tu    We    Th    Fr    Sa    Su
     1+    2+    3+    4+    5+    6     7
     8+    9+   10+   11+   12+   13    14
    15+   16+   17+   18+   19+   20    21
    22+   23+   24+   25+   26+   27    28
    29x   30+   31+
    x Mon 29 Mar: public holiday (Lundi de Pâques)

  + voucher   - voucher taken back   x no voucher

  """

test "an extra shift that's added or removed late is corrected in the next order" with scenarios {
  with_shifts(amelie, () => {
    set_extra_shifts("E1,2027-02-06,09:00-17:00,fair\n")
    expect order_rows("order co 2027-02") == ["2027-02,E1,Amélie Roux,21,0,0,0,21,0"]
    write_file(
      "co/extra-shifts.csv",
      "note;employee;date;hours\nstocktaking;E1;2027-02-13;09:00-17:00\n",
    )
    expect run_command("calendar co 2027-03").stdout == moved_saturday_calendar
  })
}

const stocktaking_comparison = """
  Old and new counts for February 2027, before any corrections

  Employee  Name         Old  New  Difference
  E1        Amélie Roux   20   21           1
  Total                   20   21           1

  == Amélie Roux (E1): old count 20 (its days add up to 20), new count 21 ==
  February 2027
    Mo    Tu    We    Th    Fr    Sa    Su
     1     2     3     4     5     6     7
     8     9    10    11    12    13*   14
    15    16    17    18    19    20    21
    22    23    24    25    26    27    28
    * Sat 13 Feb: old 0, new 1: worked before and after a meal break (stocktaking)

  """

test "only the new count knows of an extra shift" with scenarios {
  with_shifts(amelie, () => {
    set_extra_shifts("E1,2027-02-13,09:00-17:00,stocktaking\n")
    expect run_command("compare co 2027-02") == CommandResult { stdout: stocktaking_comparison }
  })
}

test "someone who has left still settles, whatever extra shifts they work" with scenarios {
  with_shifts(luc, () => {
    set_prices([ten_euros])
    _ = run_command("order co 2027-02")
    write_file("co/schedules.csv", schedules_header + luc.replace(",,off", ",2027-02-01,off"))
    set_extra_shifts("E2,2027-03-06,09:00-17:00,fair\n")
    expect order_rows("show co 2027-03") == ["2027-03,E2,Luc,1,0,3,0,0,0,2"]
  })
}

const day_off = absences_header + "E1,2027-02-26,2027-02-26,day,paid leave\n"

// Amélie is ordered February, and repays nine vouchers in March. Then it turns out that she stayed.
fn with_mistaken_leaver(scene: fn()) {
  with_shifts(amelie, () => {
    set_prices([ten_euros])
    write_file("co/absences.csv", day_off)
    expect order_rows("order co 2027-02") == ["2027-02,E1,Amélie Roux,19,0,0,0,19,0,0"]
    write_file("co/schedules.csv", schedules_header + amelie.replace(",,off", ",2027-02-14,off"))
    expect order_rows("order co 2027-03") == ["2027-03,E1,Amélie Roux,0,0,9,0,0,0,9"]
    write_file("co/schedules.csv", schedules_header + amelie)
    scene()
  })
}

test "someone who was marked as a leaver by mistake gets back what they repaid" with scenarios {
  with_mistaken_leaver(() => {
    expect order_rows("payroll co 2027-04")
      == ["2027-04,E1,Amélie Roux,44,440.00,264.00,176.00,-9,-54.00,122.00"]

    set_prices([ten_euros, samples.price("2027-04", "11.00", "6.50")])
    expect order_rows("order co 2027-04") == ["2027-04,E1,Amélie Roux,22,31,0,0,44,0,-9"]
    expect order_rows("payroll co 2027-04")
      == ["2027-04,E1,Amélie Roux,44,484.00,286.00,198.00,-9,-54.00,144.00"]
    expect run_command("calendar co 2027-04").stdout
      .contains("\n  -   9 refunded on the payslip (54.00 €)\n  =  44 in this order\n")
  })
}

test "someone who comes back is refunded only for the days that are given back" with scenarios {
  with_mistaken_leaver(() => {
    rows = amelie.replace(",,off", ",2027-02-17,off") + amelie.replace("2024-09-02", "2027-04-01")
    write_file("co/schedules.csv", schedules_header + rows)
    expect order_rows("order co 2027-04") == ["2027-04,E1,Amélie Roux,22,3,0,0,22,0,-3"]
    expect order_rows("show co 2027-05") == ["2027-05,E1,Amélie Roux,19,0,0,0,19,0,0"]
  })
}

test "a refund is never more than what would have been ordered" with scenarios {
  with_mistaken_leaver(() => {
    sick = "E1,2027-02-01,2027-02-05,day,sick leave\nE1,2027-03-01,2027-04-30,day,sick leave\n"
    write_file("co/absences.csv", day_off + sick)
    expect order_rows("order co 2027-04") == ["2027-04,E1,Amélie Roux,0,9,5,0,0,0,-4"]
  })
}

test "an order from when only leavers were refunded still opens, and prints as it did"
    with scenarios {
  with_mistaken_leaver(() => {
    _ = run_command("order co 2027-04")
    var april = saved_order("2027-04")
    edit settlement = april.lines[0].settlement
    settlement = account.Settlement { ..settlement, vouchers: 53, settled: 0, repayment: 0 }
    older = json.encode(april).replace(`,"had_extra_shifts":false`, "")
    write_file("co/orders/2027-04.json", older)
    write_file("co/order-copies/2027-04.json", older)
    expect order_rows("payroll co 2027-04")
      == ["2027-04,E1,Amélie Roux,53,530.00,318.00,212.00,0,0.00,212.00"]

    // The nine stand settled until other days are given back, whatever their cause.
    expect order_rows("show co 2027-05") == ["2027-05,E1,Amélie Roux,19,0,0,0,19,0,0"]
    write_file("co/absences.csv", absences_header)
    set_extra_shifts("E1,2027-04-10,09:00-17:00,fair\n")
    expect order_rows("show co 2027-05") == ["2027-05,E1,Amélie Roux,19,2,0,0,19,0,-2"]
  })
}
