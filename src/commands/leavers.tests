// What someone repays on their payslip when they leave, and what they're refunded.
import json
import server/scenarios { CommandResult, read_file, run_command, write_file }
import ../account
import ../ledger { Order }
import ../samples { absences_header, amelie, karim, luc, meals_header, schedules_header, ten_euros }
import ./helpers { order_rows, saved_order, set_extra_shifts, set_prices, with_shifts }

const priced_header =
  "month,employee,name,earned,given_back,taken_back,carried_in,order,carried_out,settled\n"

// Amélie is ordered February and March, turns out to have been ill, and leaves on 3 March. Then the
// prices are rewritten, and two of her days of sick leave are withdrawn.
fn with_leaver(scene: fn()) {
  with_shifts(amelie + karim, () => {
    set_prices([ten_euros, samples.price("2027-03", "11.00", "6.50")])
    expect run_command("order co 2027-02 --csv").stdout
      == priced_header
        + "2027-02,E1,Amélie Roux,20,0,0,0,20,0,0\n2027-02,E2,Karim Benali,14,0,0,0,14,0,0\n"

    write_file("co/absences.csv", absences_header + "E1,2027-02-02,2027-02-26,day,sick leave\n")
    expect run_command("order co 2027-03 --csv").stdout
      == priced_header
        + "2027-03,E1,Amélie Roux,22,0,19,0,3,0,0\n2027-03,E2,Karim Benali,15,0,0,0,15,0,0\n"

    left = amelie.replace(",,off", ",2027-03-03,off")
    write_file("co/schedules.csv", schedules_header + left + karim)
    expect run_command("order co 2027-04 --csv").stdout
      == priced_header
        + "2027-04,E1,Amélie Roux,0,0,19,0,0,0,19\n2027-04,E2,Karim Benali,16,0,0,0,16,0,0\n"

    set_prices([samples.price("2027-02", "12.00", "7.20")])
    write_file("co/absences.csv", absences_header + "E1,2027-02-02,2027-02-24,day,sick leave\n")
    scene()
  })
}

const april_settled = """
  Meal vouchers for April 2027

  Employee  Name          Earned  Given back  Taken back  Carried in  Order  Carried out  Settled
  E1        Amélie Roux        0           0          19           0      0            0       19
  E2        Karim Benali      16           0           0           0     16            0        0
  Total                       16           0          19           0     16            0       19

  """

const refund_calendar = """
  == Amélie Roux (E1): 0 vouchers for May 2027 ==
        0 earned this month
    +   2 given back for earlier months
    -   2 refunded on the payslip (12.00 €)
    =   0 in this order

  Corrections to February 2027
    Mo    Tu    We    Th    Fr    Sa    Su
     1     2     3     4     5     6     7
     8     9    10    11    12    13    14
    15    16    17    18    19    20    21
    22    23    24    25+   26+   27    28
    + Thu 25 Feb: worked before and after a meal break; was absent (sick leave)
    + Fri 26 Feb: worked before and after a meal break; was absent (sick leave)

  May 2027
    Mo    Tu    We    Th    Fr    Sa    Su
                                   1     2
     3     4     5     6     7     8     9
    10    11    12    13    14    15    16
    17    18    19    20    21    22    23
    24    25    26    27    28    29    30
    31

  + voucher   - voucher taken back   x no voucher

  """

test "a leaver settles once, is refunded for a withdrawn absence, and is then left out"
    with scenarios {
  with_leaver(() => {
    expect run_command("show co 2027-04") == CommandResult { stdout: april_settled }
    expect run_command("calendar co 2027-04 --employee E1").stdout
      .contains("\n  +  19 settled on the payslip (115.50 €)\n  =   0 in this order\n")
    expect run_command("calendar co 2027-05 --employee E1").stdout == refund_calendar
    expect order_rows("order co 2027-05")[0] == "2027-05,E1,Amélie Roux,0,2,0,0,0,0,-2"
    expect order_rows("order co 2027-06") == ["2027-06,E2,Karim Benali,15,0,0,0,15,0,0"]
  })
}

const payroll_header =
  "month,employee,name,vouchers,value,employer_share,employee_share,settled,repayment,deduction\n"

const april_payroll = """
  Meal voucher payroll for April 2027

  Employee  Name          Vouchers   Value  Employer share  Employee share  Settled  Repayment  Deduction
  E1        Amélie Roux          0    0.00            0.00            0.00       19     115.50     115.50
  E2        Karim Benali        16  176.00          104.00           72.00        0       0.00      72.00
  Total                         16  176.00          104.00           72.00       19     115.50     187.50

  """

test "payroll has a recorded order at its own price, and a draft at today's" with scenarios {
  with_leaver(() => {
    expect run_command("payroll co 2027-04") == CommandResult { stdout: april_payroll }
    expect run_command("payroll co 2027-04 --csv") == CommandResult {
      stdout: payroll_header
        + "2027-04,E1,Amélie Roux,0,0.00,0.00,0.00,19,115.50,115.50\n"
        + "2027-04,E2,Karim Benali,16,176.00,104.00,72.00,0,0.00,72.00\n",
    }

    expect run_command("payroll co 2027-05 --csv") == CommandResult {
      stdout: payroll_header
        + "2027-05,E1,Amélie Roux,0,0.00,0.00,0.00,-2,-12.00,-12.00\n"
        + "2027-05,E2,Karim Benali,13,156.00,93.60,62.40,0,0.00,62.40\n",
      stderr: "vouchers: this is a draft, and 2027-05 has not been ordered yet\n",
    }

    expect read_file("co/orders/2027-05.json") is none
  })
}

test "someone who has left still settles, whatever extra shifts they work" with scenarios {
  with_shifts(luc, () => {
    set_prices([ten_euros])
    _ = run_command("order co 2027-02")
    write_file("co/schedules.csv", schedules_header + luc.replace(",,off", ",2027-02-01,off"))
    set_extra_shifts("E2,2027-03-06,09:00-17:00,fair\n")
    expect order_rows("show co 2027-03") == ["2027-03,E2,Luc,1,0,3,0,0,0,2"]
  })
}

// Amélie's February, as it was saved before orders had prices.
fn order_without_price() -> Text {
  dates = samples.month(2).first_day().through(samples.month(2).last_day())
  changes = dates
    .filter(date => date.weekday() <= 5)
    .map(
      date => `{"date":"DATE","outcome":"around_meal_break","note":""}`.replace("DATE", "{date}")
    )
  `{"month":"2027-02","lines":[{"employee":"E1","name":"Amélie Roux","settlement":{"changes":[`
    + changes.join(",")
    + `],"carried_in":0,"vouchers":20,"carried_out":0},"missed":[]}]}`
    + "\n"
}

test "vouchers from before there were prices count at the first order's that has one"
    with scenarios {
  with_shifts(amelie.replace(",,off", ",2027-02-10,off"), () => {
    write_file("co/orders/2027-02.json", order_without_price())
    write_file("co/order-copies/2027-02.json", order_without_price())
    set_prices([samples.price("2027-02", "8.00", "4.00"), samples.price("2027-03", "9.50", "5.25")])
    expect order_rows("show co 2027-02") == ["2027-02,E1,Amélie Roux,20,0,0,0,20,0"]
    expect order_rows("payroll co 2027-03")
      == ["2027-03,E1,Amélie Roux,0,0.00,0.00,0.00,12,63.00,63.00"]
  })
}

test "that first price holds for someone who wasn't on its order, whatever prices says later"
    with scenarios {
  with_shifts(luc.replace(",,off", ",2027-02-28,off"), () => {
    _ = run_command("order co 2027-02")
    set_prices([samples.price("2027-03", "0.10", "0.05")])
    expect order_rows("order co 2027-03") == []
    set_prices([ten_euros])
    write_file("co/meals.csv", meals_header + "E2,2027-02-01,client\n")
    expect order_rows("payroll co 2027-04") == ["2027-04,E2,Luc,0,0.00,0.00,0.00,1,0.05,0.05"]
    _ = run_command("order co 2027-04")
    write_file("co/meals.csv", meals_header)
    expect order_rows("payroll co 2027-05") == ["2027-05,E2,Luc,0,0.00,0.00,0.00,-1,-0.05,-0.05"]
  })
}

const day_off = absences_header + "E1,2027-02-26,2027-02-26,day,paid leave\n"

// Amélie is ordered February, and repays nine vouchers in March. Then it turns out that she stayed.
fn with_mistaken_leaver(scene: fn()) {
  with_shifts(amelie, () => {
    set_prices([ten_euros])
    write_file("co/absences.csv", day_off)
    expect order_rows("order co 2027-02") == ["2027-02,E1,Amélie Roux,19,0,0,0,19,0,0"]
    write_file("co/schedules.csv", schedules_header + amelie.replace(",,off", ",2027-02-14,off"))
    expect order_rows("order co 2027-03") == ["2027-03,E1,Amélie Roux,0,0,9,0,0,0,9"]
    write_file("co/schedules.csv", schedules_header + amelie)
    scene()
  })
}

test "someone who was marked as a leaver by mistake gets back what they repaid" with scenarios {
  with_mistaken_leaver(() => {
    expect order_rows("payroll co 2027-04")
      == ["2027-04,E1,Amélie Roux,44,440.00,264.00,176.00,-9,-54.00,122.00"]

    set_prices([ten_euros, samples.price("2027-04", "11.00", "6.50")])
    expect order_rows("order co 2027-04") == ["2027-04,E1,Amélie Roux,22,31,0,0,44,0,-9"]
    expect order_rows("payroll co 2027-04")
      == ["2027-04,E1,Amélie Roux,44,484.00,286.00,198.00,-9,-54.00,144.00"]
    expect run_command("calendar co 2027-04").stdout
      .contains("\n  -   9 refunded on the payslip (54.00 €)\n  =  44 in this order\n")
  })
}

test "someone who comes back is refunded only for the days that are given back" with scenarios {
  with_mistaken_leaver(() => {
    rows = amelie.replace(",,off", ",2027-02-17,off") + amelie.replace("2024-09-02", "2027-04-01")
    write_file("co/schedules.csv", schedules_header + rows)
    expect order_rows("order co 2027-04") == ["2027-04,E1,Amélie Roux,22,3,0,0,22,0,-3"]
    expect order_rows("show co 2027-05") == ["2027-05,E1,Amélie Roux,19,0,0,0,19,0,0"]
  })
}

test "a refund is never more than what would have been ordered" with scenarios {
  with_mistaken_leaver(() => {
    sick = "E1,2027-02-01,2027-02-05,day,sick leave\nE1,2027-03-01,2027-04-30,day,sick leave\n"
    write_file("co/absences.csv", day_off + sick)
    expect order_rows("order co 2027-04") == ["2027-04,E1,Amélie Roux,0,9,5,0,0,0,-4"]
  })
}

test "an order from when only leavers were refunded still opens, and prints as it did"
    with scenarios {
  with_mistaken_leaver(() => {
    _ = run_command("order co 2027-04")
    var april = saved_order("2027-04")
    edit settlement = april.lines[0].settlement
    settlement = account.Settlement { ..settlement, vouchers: 53, settled: 0, repayment: 0 }
    older = json.encode(april).replace(`,"had_extra_shifts":false`, "")
    write_file("co/orders/2027-04.json", older)
    write_file("co/order-copies/2027-04.json", older)
    expect order_rows("payroll co 2027-04")
      == ["2027-04,E1,Amélie Roux,53,530.00,318.00,212.00,0,0.00,212.00"]

    // The nine stand settled until other days are given back, whatever their cause.
    expect order_rows("show co 2027-05") == ["2027-05,E1,Amélie Roux,19,0,0,0,19,0,0"]
    write_file("co/absences.csv", absences_header)
    set_extra_shifts("E1,2027-04-10,09:00-17:00,fair\n")
    expect order_rows("show co 2027-05") == ["2027-05,E1,Amélie Roux,19,2,0,0,19,0,-2"]
  })
}
