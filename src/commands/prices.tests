// Prices, and the orders that `payroll` accepts. What leavers repay is in leavers.tests.
import json
import server/scenarios { CommandResult, read_file, run_command, write_file }
import ../ledger { Order }
import ../samples { luc, ten_euros }
import ./helpers {
  february, late_absences, order_rows, refused, saved_order, set_prices, with_company, with_shifts,
}

test "a price that's out of bounds is refused, and says where it is" with scenarios {
  with_company(() => {
    set_prices([samples.price("2027-02", "10.00", "6.01")])
    expect run_command("{each("order", "show", "payroll", "calendar", "compare")} co 2027-02")
      == refused(
        "rules.json: \"prices[0]\": the value must be from 0.01 to 100.00, "
          + "and the employer's share from 50% to 60% of it"
      )
  })
}

test "an order is recorded with its month's price, and then every later one needs one"
    with scenarios {
  with_company(() => {
    set_prices([ten_euros.replace("2027-02", "2027-03")])
    expect run_command("order co 2027-02") == CommandResult { stdout: february }
    recorded = run_command("order co 2027-03")
    expect saved_order("2027-02").price is none
    expect saved_order("2027-03").price?.employer == 6

    set_prices(each([], [ten_euros.replace("2027-02", "2027-05")]))
    expect run_command("{each("order", "show", "payroll", "calendar")} co 2027-04")
      == refused("rules.json: prices has none for 2027-04, though an earlier order has one")
    expect read_file("co/orders/2027-04.json") is none
    expect run_command("show co 2027-03") == recorded
  })
}

test "a saved order that has lost its price is refused" with scenarios {
  with_company(() => {
    set_prices([ten_euros])
    _ = run_command("order co 2027-02")
    _ = run_command("order co 2027-03")
    write_file("co/orders/2027-03.json", json.encode(Order {
      ..saved_order("2027-03"),
      price: none,
    }))

    expect run_command("show co 2027-03")
      == refused("orders/2027-03.json: it has no price, though an earlier order has one")
  })
}

test "payroll refuses the months that show does, and an order with no price" with scenarios {
  with_company(() => {
    month = each("2027-01", "2027-03")
    expect run_command("payroll co {month}") == run_command("show co {month}")
    expect run_command("payroll co 2027-02") == refused("rules.json: prices has none for 2027-02")
    _ = run_command("order co 2027-02")
    set_prices([ten_euros])
    expect run_command("payroll co 2027-02") == refused(
      "2027-02 was ordered with no price, and prices in rules.json only applies to orders to come"
    )
  })
}

test "payroll leaves out someone who only carries an excess, and its totals may be zero"
    with scenarios {
  with_shifts(luc, () => {
    set_prices([ten_euros])
    _ = run_command("order co 2027-02")
    write_file("co/absences.csv", late_absences.replace("E1", "E2"))
    expect order_rows("show co 2027-03") == ["2027-03,E2,Luc,0,0,3,0,0,3,0"]
    expect order_rows("payroll co 2027-03") == []
    expect run_command("payroll co 2027-03").stdout.lines()[3].words().list()
      == ["Total", "0", "0.00", "0.00", "0.00", "0", "0.00", "0.00"]
  })
}
