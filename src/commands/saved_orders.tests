// Orders that are damaged, lost or interrupted, and the copies that guard them.
import json
import server/scenarios {
  CommandResult, check_all_or_nothing, check_concurrent, read_file, run_command, write_file,
}
import ../ledger { Order }
import ../samples { absences_header, ana, meals_header, schedules_header }
import ./helpers { february, late_absences, march, refused, remove_file, with_company }

test "orders that are damaged, or don't match the other files, are refused" with scenarios {
  with_company(() => {
    _ = run_command("order co 2027-02")
    write_file("co/schedules.csv", schedules_header + ana)
    expect run_command("order co 2027-03") == refused(
      "schedules.csv: E2 is in earlier orders, so keep their rows, and set until if they have left"
    )

    saved = read_file("co/orders/2027-02.json") else panic("it was ordered")
    write_file("co/orders/2027-02.json", saved.replace(`"vouchers":20`, `"vouchers":21`))
    expect run_command("order co 2027-03")
      == refused("orders/2027-02.json: the vouchers of E1 don't follow from the earlier orders")
    write_file("co/orders/2027-02.json", saved[..100])
    expect run_command("order co 2027-03").stderr.starts_with("vouchers: orders/2027-02.json: ")
    write_file("co/orders/2027-04.json", saved)
    expect run_command("order co 2027-03") == refused(
      "orders/2027-04.json: the orders must run from first_month, 2027-02, with none missing"
    )
    expect read_file("co/orders/2027-03.json") is none
  })
}

test "orders that can't be listed aren't taken to be none" with scenarios {
  with_company(() => {
    write_file("co/orders", "")
    expect run_command("show co 2027-02") == refused("\"co/orders\": it isn't a folder")
  })
}

test "a copy of one month's order doesn't pass for the next" with scenarios {
  with_company(() => {
    _ = run_command("order co 2027-02")
    saved = read_file("co/orders/2027-02.json") else panic("it was ordered")
    write_file("co/orders/2027-03.json", saved)
    expect run_command("order co 2027-03")
      == refused("orders/2027-03.json: it holds the order for 2027-02")
  })
}

// After each of these, what's left of the order may still add up.
type Accident = lost_line | lost_day | swapped_employees | lost_reasons | lost_file

fn Accident.strike(self, path: Str) {
  var order = json.decode_saved<Order>(read_file(path) else panic("it was ordered"))
  match self {
    :lost_line => _ = order.lines.remove(0)
    :lost_day => {
      _ = order.lines[0].settlement.changes.pop()
      order.lines[0].settlement.vouchers -= 1
    }
    :swapped_employees => swap(edit order.lines[0].employee, edit order.lines[1].employee)
    :lost_reasons => for edit line in order.lines { line.missed.clear() }
    :lost_file => return remove_file(path)
  }

  write_file(path, json.encode(order) + "\n")
}

test "a line that's lost from an old order isn't ordered again" with scenarios {
  with_company(() => {
    _ = run_command("order co 2027-02")
    _ = run_command("order co 2027-03")
    Accident.lost_line.strike("co/orders/2027-02.json")
    expect run_command("order co 2027-04") == refused(
      "orders/2027-02.json: it differs from its copy in order-copies, so undo the edit to one of them"
    )
  })
}

test "a month isn't ordered again when its file is lost" with scenarios {
  with_company(() => {
    _ = run_command("order co 2027-02")
    write_file("co/absences.csv", late_absences)
    remove_file("co/orders/2027-02.json")
    expect run_command("order co 2027-02")
      == refused("orders/2027-02.json: it's missing, so put it back from order-copies")

    kept = read_file("co/order-copies/2027-02.json") else panic("it was ordered")
    write_file("co/orders/2027-02.json", kept)
    expect run_command("order co 2027-03") == CommandResult { stdout: march }
  })
}

test "after an accident in orders/, a command prints what it would have, or names the file"
    with scenarios {
  with_company(() => {
    _ = run_command("order co 2027-02")
    write_file("co/absences.csv", each(absences_header, late_absences))
    _ = run_command("order co 2027-03")
    write_file("co/meals.csv", meals_header + "E1,2027-03-02,client lunch")
    month = each("2027-04", "2027-03", "2027-02")
    (command, preview) = each(("order", "show"), ("calendar", "calendar"))
    expected = run_command("{preview} co {month}").stdout

    damaged = each("2027-02", "2027-03")
    each(Accident.all).strike("co/orders/{damaged}.json")
    answer = run_command("{command} co {month}")
    if answer.exit_code == 0 {
      expect answer.stdout == expected
    } else {
      expect answer.exit_code == 1 and answer.stdout == ""
      expect answer.stderr.starts_with("vouchers: orders/{damaged}.json: ")
    }
  })
}

test "an order that has no copy is still read, and the next order copies it" with scenarios {
  with_company(() => {
    _ = run_command("order co 2027-02")
    remove_file("co/order-copies/2027-02.json")
    expect run_command("show co 2027-02") == CommandResult { stdout: february }
    expect run_command("order co {each("2027-02", "2027-03")}").exit_code == 0
    expect read_file("co/order-copies/2027-02.json") == read_file("co/orders/2027-02.json")
  })
}

table Concurrent | arguments: Str {
  order_february | "order co 2027-02"
  order_march    | "order co 2027-03"
  show_march     | "show co 2027-03"
}

test "two commands at once act as if one ran after the other" with scenarios {
  with_company(
    () => check_concurrent(each(Concurrent.all).arguments, each(Concurrent.all).arguments)
  )
}

test "whatever fails, an order is recorded whole or not at all" with scenarios {
  with_company(() => check_all_or_nothing("order co 2027-02", reads: ["show co 2027-03"]))
}
