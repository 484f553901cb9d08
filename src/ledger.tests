import ./price { Euros }
import ./samples { ana, luc, month }

fn Ledger.order(edit self, company: Company) -> Order {
  @order_next(company, month(2 + @months_ordered))
}

// Each line's vouchers, and what it carries forward.
fn Order.numbers(self) -> List<(Int, Int)> {
  @lines.map(line => (Int(line.settlement.vouchers), Int(line.settlement.carried_out)))
}

const sick = "E1,2027-02-15,2027-03-31,day,sick leave\n"

test "late absences and meals that overlap take each voucher back once" {
  var ledger = Ledger.new(month(2))
  expect ledger.order(samples.company(ana)).numbers() == [(20, 0)]

  late = "E1,2027-02-08,2027-02-09,day,leave\nE1,2027-02-09,2027-02-10,afternoon,sick\n"
  known = samples.company(ana, late, meals: "E1,2027-02-10,\nE1,2027-02-10,\n")
  march = ledger.order(known)
  expect march.lines[0].corrections(month(3)).map(day => day.date.day) == [8, 9, 10]
  expect march.numbers() == [(22 - 3, 0)]
  expect ledger.order(known).numbers() == [(22, 0)]
}

test "an excess is recovered from later orders" {
  var ledger = Ledger.new(month(2))
  _ = ledger.order(samples.company(ana))
  expect ledger.order(samples.company(ana, sick)).numbers() == [(0, 10)]
  expect ledger.order(samples.company(ana, sick)).numbers() == [(12, 0)]
}

test "someone who has left stays on the order while they owe, and can't be deleted" {
  var ledger = Ledger.new(month(2))
  _ = ledger.order(samples.company(ana + luc))
  left = samples.company(
    ana.replace(",,off", ",2027-02-28,off") + luc.replace(",,off", ",2027-02-15,off")
  )
  expect ledger.order(left).numbers() == [(0, 1)]
  expect ledger.order(left).numbers() == [(0, 1)]
  expect ledger.order(samples.company(ana)) fails MissingEmployee { id: "E2" }
}

test "a schedule that's entered late earns its days since the first month" {
  var ledger = Ledger.new(month(2))
  expect ledger.order(samples.company("")).numbers() == []
  expect ledger.order(samples.company(luc)).numbers() == [(4 + 4, 0)]
}

type Damage =
  | month
  | vouchers
  | carried
  | dropped_line
  | repeated_line
  | repeated_day
  | future_day
  | early_day
  | swapped_days
  | stray_missed_day

test "an order that doesn't follow from the earlier ones is refused" {
  var ledger = Ledger.new(month(2))
  _ = ledger.order(samples.company(ana))
  march = ledger.order(samples.company(ana, sick))
  var april = ledger.draft(samples.company(ana, sick), month(4))
  match each(Damage.all) {
    :month => april.month = month(5)
    :vouchers => april.lines[0].settlement.vouchers += 1
    :carried => april.lines[0].settlement.carried_in -= 1
    :dropped_line => april.lines.clear()
    :repeated_line => april.lines.push(april.lines[0])
    :repeated_day => {
      april.lines[0].settlement.changes.insert(0, march.lines[0].settlement.changes[0])
      april.lines[0].settlement.vouchers -= 1
    }
    :future_day => april.lines[0].settlement.changes[21].date = month(5).first_day()
    :early_day => april.lines[0].settlement.changes[0].date = month(1).last_day()
    :swapped_days => april.lines[0].settlement.changes.swap(0, 1)
    :stray_missed_day => april.lines[0].missed.push(march.lines[0].missed[0])
  }

  expect ledger.post(april) fails Mismatch(_)
}

fn priced(schedules: Str, absences: Str = "") -> Company {
  rules = samples.with_prices(samples.rules, [samples.ten_euros])
  samples.company(schedules, absences, rules_json: rules)
}

test "someone has left only if all their rows end before the month begins" {
  var ledger = Ledger.new(month(2))
  _ = ledger.order(priced(ana))
  (until, later_row, has_left) = each(
    ("2027-02-28", "", true),
    ("2027-03-01", "", false),
    ("2027-02-28", "E1,Ana,2030-01-01,2030-01-01,off,,,,,,,\n", false),
  )
  march = ledger.order(priced(later_row + ana.replace(",,off", ",{until},off"), sick))
  settlement = march.lines[0].settlement
  expect (settlement.settled, settlement.carried_out) == if has_left { (10, 0) } else { (0, 10) }
}

test "a saved line is refused if its repayment is wrong, or it has no price to settle at" {
  var ledger = Ledger.new(month(2))
  _ = ledger.order(samples.company(ana))
  var march = ledger.draft(priced(ana.replace(",,off", ",2027-02-28,off"), sick), month(3))
  edit settlement = march.lines[0].settlement
  match each(0..5) {
    0 => settlement.repayment += 0.01
    1 => settlement = Settlement { ..settlement, settled: 9, carried_out: 1, repayment: 54 }
    2 => settlement = Settlement { ..settlement, settled: 11, vouchers: 1, repayment: 66 }
    3 => march.price = Price { value: 10, employer: 5 }
    else => march.price = none
  }

  expect ledger.post(march) fails Mismatch(:wrong_line("E1"))
}

test "a saved refund has to be a leaver's, or else for just the days that were given back" {
  var ledger = Ledger.new(month(2))
  _ = ledger.order(priced(ana))
  _ = ledger.order(priced(ana.replace(",,off", ",2027-02-14,off")))
  back = ana.replace(",,off", ",2027-02-17,off") + ana.replace("2027-01-01", "2027-04-01")
  var april = ledger.draft(priced(back), month(4))
  edit settlement = april.lines[0].settlement
  expect (settlement.vouchers, settlement.settled) == (22, -3)

  settled = each(-2, -4, -11)
  share: Euros = 6
  settlement = Settlement {
    ..settlement,
    vouchers: 25 + settled,
    settled,
    repayment: share * settled,
  }

  expect ledger.post(april) fails Mismatch(:wrong_line("E1"))
}
