// What an extra shift earns. Those that overlap another date's are in clashes.tests.
import server/scenarios { run_command, write_file }
import ../samples { absences_header, amelie, example_rules, karim }
import ./helpers { order_rows, set_extra_shifts, with_shifts }

const stocktaking_calendar = """
  == Karim Benali (E2): 16 vouchers for February 2027 ==
       16 earned this month
    =  16 in this order

  February 2027
    Mo    Tu    We    Th    Fr    Sa    Su
     1+    2+    3x    4+    5+    6     7
     8+    9+   10x   11+   12    13+   14
    15+   16+   17x   18+   19+   20x   21
    22+   23+   24x   25+   26    27+   28
    x Wed  3 Feb: did not work enough before and after a meal break
    + Fri  5 Feb: half day that earns a voucher
    x Wed 10 Feb: did not work enough before and after a meal break
    + Sat 13 Feb: worked before and after a meal break (stocktaking)
    x Wed 17 Feb: did not work enough before and after a meal break
    + Fri 19 Feb: half day that earns a voucher
    x Sat 20 Feb: absent (stocktaking, sick leave)
    x Wed 24 Feb: did not work enough before and after a meal break

  + voucher   - voucher taken back   x no voucher

  """

test "an extra Saturday counts once, and leaves alternating Fridays where they were"
    with scenarios {
  with_shifts(karim, () => {
    write_file("co/absences.csv", absences_header + "E2,2027-02-20,2027-02-20,day,sick leave\n")
    rows = """
      E2,2027-02-13,09:00-17:00,stocktaking
      E2,2027-02-13,09:00-17:00,stocktaking
      E2,2027-02-20,09:00-17:00,stocktaking
      E2,2027-02-27,22:00-06:00,
      """
    set_extra_shifts(rows)
    expect run_command("calendar co 2027-02").stdout == stocktaking_calendar
  })
}

test "a date is judged by all its hours together, each counted once" with scenarios {
  with_shifts(amelie + karim, () => {
    rows = """
      E2,2027-02-10,14:00-17:00,cover
      E2,2027-02-17,09:00-12:00,meeting
      E1,2027-02-06,11:00-13:00,fair
      E1,2027-02-06,11:00-13:00,fair
      E1,2027-02-13,09:00-12:00,fair
      E1,2027-02-20,10:00-12:00,fair
      E1,2027-02-20,14:00-15:00,fair
      """
    set_extra_shifts(rows)
    expect order_rows("show co 2027-02")
      == ["2027-02,E1,Amélie Roux,21,0,0,0,21,0", "2027-02,E2,Karim Benali,15,0,0,0,15,0"]
  })
}

test "extra hours count on a holiday that's off, and before a schedule begins" with scenarios {
  with_shifts(amelie + karim + "E5,Nina Girard,2027-03-15,,off,09:00-17:00,,,,,,\n", () => {
    write_file("co/rules.json", example_rules.replace("2027-02", "2027-03"))
    rows = """
      E1,2027-03-29,14:00-16:00,call-out
      E2,2027-03-29,09:00-17:00,Easter opening
      E5,2027-03-10,09:00-17:00,induction
      """
    set_extra_shifts(rows)
    expect order_rows("show co 2027-03") == [
      "2027-03,E1,Amélie Roux,22,0,0,0,22,0",
      "2027-03,E2,Karim Benali,16,0,0,0,16,0",
      "2027-03,E5,Nina Girard,3,0,0,0,3,0",
    ]
  })
}

const moved_saturday_calendar = """
  == Amélie Roux (E1): 22 vouchers for March 2027 ==
       22 earned this month
    +   1 given back for earlier months
    -   1 taken back for earlier months
    =  22 in this order

  Corrections to February 2027
    Mo    Tu    We    Th    Fr    Sa    Su
     1     2     3     4     5     6-    7
     8     9    10    11    12    13+   14
    15    16    17    18    19    20    21
    22    23    24    25    26    27    28
    - Sat  6 Feb: not scheduled to work
    + Sat 13 Feb: worked before and after a meal break (stocktaking); was not scheduled to work

  March 2027
    Mo    Tu    We    Th    Fr    Sa    Su
     1+    2+    3+    4+    5+    6     7
     8+    9+   10+   11+   12+   13    14
    15+   16+   17+   18+   19+   20    21
    22+   23+   24+   25+   26+   27    28
    29x   30+   31+
    x Mon 29 Mar: public holiday (Lundi de Pâques)

  + voucher   - voucher taken back   x no voucher

  """

test "an extra shift that's added or removed late is corrected in the next order" with scenarios {
  with_shifts(amelie, () => {
    set_extra_shifts("E1,2027-02-06,09:00-17:00,fair\n")
    expect order_rows("order co 2027-02") == ["2027-02,E1,Amélie Roux,21,0,0,0,21,0"]
    write_file(
      "co/extra-shifts.csv",
      "note;employee;date;hours\nstocktaking;E1;2027-02-13;09:00-17:00\n",
    )
    expect run_command("calendar co 2027-03").stdout == moved_saturday_calendar
  })
}
