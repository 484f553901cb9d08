// Extra shifts that overlap the shift of the day before or after.
import server/scenarios { CommandResult, read_file, run_command, write_file }
import ../samples { absences_header, luc, meals_header, receipts_header, zoe }
import ./helpers { order_rows, refused, set_extra_shifts, with_shifts }

fn clash_of(id: Str, earlier: Str, later: Str, harm: Str) -> CommandResult {
  refused("extra-shifts.csv: the shifts of {id} on {earlier} and {later} overlap, and {harm}")
}

const counted_twice = "the same work would count for two vouchers"

test "an extra shift can't earn a second voucher with a neighbouring date's work" with scenarios {
  with_shifts(zoe, () => {
    (rows, earlier, later) = each(
      ("E3,2027-02-04,00:00-06:00,", "2027-02-03", "2027-02-04"),
      ("E3,2027-02-04,05:59-14:00,", "2027-02-03", "2027-02-04"),
      ("E3,2027-02-07,23:00-22:01,", "2027-02-07", "2027-02-08"),
      ("E3,2027-02-13,00:00-06:00,\nE3,2027-02-12,22:00-06:00,", "2027-02-12", "2027-02-13"),
    )
    set_extra_shifts(rows)
    expect run_command("{each("order", "show", "calendar", "compare")} co 2027-02")
      == clash_of("E3", earlier, later, counted_twice)
    expect read_file("co/orders/2027-02.json") is none
  })
}

test "an extra shift that overlaps counts in full, if no work earns twice" with scenarios {
  with_shifts(zoe, () => {
    (hours, absence, earned) = each(
      ("06:00-14:00", "", 13),
      ("05:00-07:00", "", 12),
      ("00:00-06:00", "E3,2027-02-03,2027-02-03,day,leave", 12),
      ("05:00-14:00", "E3,2027-02-04,2027-02-04,05:00-06:00,rest", 13),
    )
    set_extra_shifts("E3,2027-02-04,{hours},cover\n")
    write_file("co/absences.csv", absences_header + absence)
    expect order_rows("show co 2027-02") == ["2027-02,E3,Zoé Martin,{earned},0,0,0,{earned},0"]
  })
}

test "an extra shift may fill the night's pause, unless one receipt would cost both"
    with scenarios {
  with_shifts("A1,Six Hours,2027-02-01,2027-02-01,off,20:00-23:00 05:00-07:00,,,,,,\n", () => {
    set_extra_shifts("A1,2027-02-02,00:00-04:00,cover\n")
    expect order_rows("show co 2027-02") == ["2027-02,A1,Six Hours,2,0,0,0,2,0"]
    write_file("co/meals.csv", receipts_header + "A1,2027-02-02,04:00,depot\n")
    expect order_rows("show co 2027-02") == ["2027-02,A1,Six Hours,1,0,0,0,1,0"]
    write_file("co/meals.csv", receipts_header + "A1,2027-02-02,03:59,depot\n")
    expect run_command("show co 2027-02")
      == clash_of("A1", "2027-02-01", "2027-02-02", "one meal in meals.csv would cancel both")

    // With only one voucher at stake, the receipt takes that one.
    away = each("2027-02-01", "2027-02-02")
    write_file("co/absences.csv", absences_header + "A1,{away},{away},day,leave\n")
    expect order_rows("show co 2027-02") == ["2027-02,A1,Six Hours,0,0,0,0,0,0"]
  })
}

test "a night whose meal was reimbursed doesn't earn a voucher under the next date" with scenarios {
  with_shifts(zoe, () => {
    write_file("co/meals.csv", meals_header + "E3,2027-02-03,night meal\n")
    expect order_rows("show co 2027-02") == ["2027-02,E3,Zoé Martin,11,0,0,0,11,0"]
    set_extra_shifts("E3,2027-02-04,00:00-06:00,cover\n")
    expect run_command("{each("order", "show", "calendar", "compare")} co 2027-02")
      == clash_of("E3", "2027-02-03", "2027-02-04", counted_twice)
  })
}

test "such a night may still be followed by a short handover, or by more work" with scenarios {
  with_shifts(zoe, () => {
    meals = "E3,2027-02-03,night meal,14.50\nE3,2027-02-10,night meal,12.00\n"
    write_file("co/meals.csv", "employee,date,note,Amount\n" + meals)
    set_extra_shifts("E3,2027-02-04,05:00-07:00,handover\nE3,2027-02-11,06:00-13:00,stayed on\n")
    expect order_rows("show co 2027-02") == ["2027-02,E3,Zoé Martin,11,0,0,0,11,0"]
  })
}

test "a receipt belongs to the earlier date's shift, even an extra one that earns nothing"
    with scenarios {
  with_shifts("E5,Nina Girard,2027-02-01,,off,,06:00-14:00,,,,,\n", () => {
    write_file("co/absences.csv", absences_header + "E5,2027-02-01,2027-02-01,day,paid leave\n")
    meals = "E5,2027-02-02,05:30,depot\nE5,2027-02-09,05:30,depot\n"
    write_file("co/meals.csv", receipts_header + meals)
    expect order_rows("show co 2027-02") == ["2027-02,E5,Nina Girard,2,0,0,0,2,0"]
    set_extra_shifts("E5,2027-02-01,23:00-14:00,cover\n")
    expect order_rows("show co 2027-02") == ["2027-02,E5,Nina Girard,3,0,0,0,3,0"]
  })
}

test "a clash stops only the commands that count both of its dates" with scenarios {
  with_shifts(luc + zoe, () => {
    set_extra_shifts("E2,2027-01-31,22:00-10:00,\nE2,2027-02-28,22:00-10:00,\n")
    expect order_rows("order co 2027-02")[0] == "2027-02,E2,Luc,5,0,0,0,5,0"
    expect run_command("compare co 2027-03").exit_code == 0
    expect run_command("order co 2027-03")
      == clash_of("E2", "2027-02-28", "2027-03-01", counted_twice)
  })
}
