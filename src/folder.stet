// The company's folder: the files that people edit, and the orders that this command records.
//
// Each order is saved in orders/, and then again in order-copies/, so that it's noticed if one is
// lost or edited. An order may lack its copy, as after a kill between the two, until the next
// `order`.
import io
import json
import time
import ./company { Company, OverlappingShifts }
import ./ledger { Ledger, MissingEmployee, MissingPrice, Order }
import ./policy { Policy }
import ./schedules { Schedules }

// Why a command can't go on, in the user's words.
pub data Problem { message: Text }

fn problem_in(file: Str, message: Str) -> Problem { Problem { message: "{file}: {message}" } }

pub fn read_policy(dir: Path) -> Policy {
  text = io.read_text("{dir}/rules.json")
  Policy.read(text) catch e { fail problem_in("rules.json", "{e}") }
}

const put_it_back = "put it back, or leave just its header if no extra shift should count"

pub fn read_company(dir: Path, policy: Policy, needs_extra_shifts: Bool) -> Company {
  claim if succeeds and needs_extra_shifts { Company.add_extra_shifts returned _ }

  schedules_text = io.read_text("{dir}/schedules.csv")
  schedules = Schedules.read(schedules_text) catch e {
    fail problem_in("schedules.csv", "line {e.line}: {e.message}")
  }

  var company = Company.new(policy, schedules)
  absences = io.read_text("{dir}/absences.csv")
  company.add_absences(absences) catch e { fail problem_in("absences.csv", "{e}") }

  meals = io.read_text("{dir}/meals.csv")
  company.add_meals(meals) catch e { fail problem_in("meals.csv", "{e}") }

  extra_shifts = io.read_text("{dir}/extra-shifts.csv") catch io.Error { reason: :missing, .. } {
    if io.exists("{dir}/extra-shifts.csv") {
      fail problem_in(
        "extra-shifts.csv",
        "it's a link to a file that isn't there, so {put_it_back}",
      )
    }

    if not needs_extra_shifts { return company }
    fail problem_in(
      "extra-shifts.csv",
      "it's missing, though it had rows at the latest order, so {put_it_back}",
    )
  }

  company.add_extra_shifts(extra_shifts) catch e { fail problem_in("extra-shifts.csv", "{e}") }
  company
}

fn months_in(folder: Path) -> List<time.YearMonth> {
  names = io.list_names(folder) catch io.Error { reason: :missing, .. } { return [] }
  names.filter_map(name => time.YearMonth.parse(try name.strip_suffix(".json"))).sorted()
}

// The months that have been ordered, which have to run on from the first with no gap.
fn recorded_months(dir: Path, first_month: time.YearMonth) -> List<time.YearMonth> {
  claim if succeeds {
    every index, month in result { first_month.months_until(month) == index }
  }

  // The copies come first, so that an order which another run is saving doesn't seem lost.
  copied = months_in("{dir}/order-copies")
  months = months_in("{dir}/orders")
  if copied.first_where(month => not months.has(month)) is some(lost) {
    fail problem_in("orders/{lost}.json", "it's missing, so put it back from order-copies")
  }

  for index, month in months {
    if first_month.months_until(month) != index {
      fail problem_in(
        "orders/{month}.json",
        "the orders must run from first_month, {first_month}, with none missing",
      )
    }
  }

  months
}

// An order, with the ledger as it stands after it. Unless an earlier run had ordered the month, it
// was worked out from today's files.
pub data Found { order: Order, ledger: Ledger, was_already_ordered: Bool }

// Reads the month's order if it has been recorded, and otherwise drafts it from today's files.
pub fn find_order(dir: Path, month: time.YearMonth) -> Found {
  claim if succeeds { result.order.month == month }

  // A draft counts from the policy's first month, and never follows an order that was refused.
  claim before Ledger.order_next(ledger, company, _) {
    ledger.first_month == company.policy.first_month and Ledger.post never failed
  }

  // After an order with extra shifts, no draft is made without their file.
  claim before Ledger.order_next(ledger, _, _) {
    last read_company(_, _, needs) returned _ and needs == ledger.had_extra_shifts
  }

  // The order is the one that the ledger drafted, or else the last that it accepted.
  claim if succeeds and not result.was_already_ordered {
    last Ledger.order_next returned order and result.order == order
  }

  claim if succeeds and result.was_already_ordered {
    last Ledger.post(_, order) returned _ and result.order == order
  }

  policy = read_policy(dir)
  var ledger = Ledger.new(policy.first_month)
  for index, recorded in recorded_months(dir, policy.first_month) {
    invariant ledger.first_month == policy.first_month and ledger.months_ordered == index

    order = post_recorded(edit ledger, dir, recorded)
    if recorded == month { return Found { order, ledger, was_already_ordered: true } }
  }

  if month < policy.first_month {
    fail Problem { message: "{month} is before the first month, {policy.first_month}" }
  }

  if not ledger.is_next(month) {
    next = policy.first_month.plus_months(ledger.months_ordered) else panic("it's before `month`")
    fail Problem { message: "{next} has to be ordered before {month}" }
  }

  company = read_company(dir, policy, needs_extra_shifts: ledger.had_extra_shifts)
  order = ledger.order_next(company, month) catch e {
    match e {
      MissingEmployee { id } => fail problem_in(
        "schedules.csv",
        "{id} is in earlier orders, so keep their rows, and set until if they have left",
      )
      MissingPrice(_) => fail problem_in(
        "rules.json",
        "prices has none for {month}, though an earlier order has one",
      )
      OverlappingShifts(overlap) => fail overlap
    }
  }

  Found { order, ledger, was_already_ordered: false }
}

fn post_recorded(edit ledger: Ledger, dir: Path, month: time.YearMonth) -> Order {
  // The ledger moves on by one month, which is the order's.
  claim ledger.first_month == old ledger.first_month
  claim if succeeds {
    (old ledger).is_next(result.month) and ledger.months_ordered == old ledger.months_ordered + 1
  }

  // The order is the one that its copy holds, if it has a copy.
  claim if succeeds {
    last read_copy(_, month) returned kept
      and if kept is some(bytes) { json.decode_saved<Order>(bytes) == result }
  }

  name = "orders/{month}.json"
  saved = io.read("{dir}/orders/{month}.json")
  order = json.decode_saved<Order>(saved) catch e { fail problem_in(name, "{e}") }
  ledger.post(order) catch mismatch {
    fail problem_in(name, match mismatch {
      :wrong_month => "it holds the order for {order.month}"
      :no_price => "it has no price, though an earlier order has one"
      :wrong_line(id) => "the vouchers of {id} don't follow from the earlier orders"
    })
  }

  if read_copy(dir, month) is some(kept) and kept != saved {
    fail problem_in(
      name,
      "it differs from its copy in order-copies, so undo the edit to one of them",
    )
  }

  order
}

fn read_copy(dir: Path, month: time.YearMonth) -> List<u8>? {
  io.read("{dir}/order-copies/{month}.json") catch io.Error { reason: :missing, .. } { none }
}

// Records the month's order, unless that has been done. The result says which it was.
pub fn place_order(dir: Path, month: time.YearMonth) -> Found {
  claim before record(_, order) {
    last find_order returned found and not found.was_already_ordered and found.order == order
  }

  // What's returned is what was found, and a new order has been saved.
  claim if succeeds {
    last find_order returned found
      and found.order == result.order
      and found.was_already_ordered == result.was_already_ordered
  }

  claim if succeeds and not result.was_already_ordered { record returned _ }

  _lock = io.lock("{dir}/")
  found = find_order(dir, month)
  if found.was_already_ordered {
    // The run that saved it may have been killed before it was safely on the disk.
    io.sync("{dir}/orders")
  } else {
    record(dir, found.order)
  }

  copy_orders(dir, month)
  found
}

fn record(dir: Path, order: Order) {
  claim before io.save_new(_, saved) { saved == as_saved(order) }
  claim if succeeds { io.save_new returned _ }

  io.make_folders("{dir}/orders")
  io.save_new("{dir}/orders/{order.month}.json", as_saved(order))
}

// Copies each order up to `last` that has no copy yet. Later ones haven't been checked by this run.
fn copy_orders(dir: Path, last: time.YearMonth) {
  copies: Path = "{dir}/order-copies"
  io.make_folders(copies)
  copied = months_in(copies)
  for month in months_in("{dir}/orders") {
    if month > last or copied.has(month) { continue }
    io.save_new("{copies}/{month}.json", io.read("{dir}/orders/{month}.json"))
  }

  io.sync(copies)  // An earlier run may have been killed before its copy was safely on the disk.
}

fn as_saved(order: Order) -> Text {
  claim json.decode_saved<Order>(result) == order

  json.encode(order) + "\n"
}
