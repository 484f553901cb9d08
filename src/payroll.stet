// An order in euros, with a row for each employee whose payslip it affects.
import ./account { Settlement }
import ./ledger { Order }
import ./price { Euros, Price }
import ./report { Row }

// What an order comes to, for one employee or for all of them.
data Charge {
  vouchers: Int,
  value: Euros,
  employer_share: Euros,
  employee_share: Euros,
  settled: Int,
  repayment: Euros,
  deduction: Euros,  // what comes off the payslip
}

const headings = [
  "Vouchers", "Value", "Employer share", "Employee share", "Settled", "Repayment", "Deduction",
]

fn Charge.new(price: Price, vouchers: Int, settled: Int, repayment: Euros) -> Charge {
  // The two shares make up the value, and the employee pays theirs and the repayment.
  claim result.vouchers == vouchers and result.settled == settled and result.repayment == repayment
  claim result.value == price.value * vouchers
  claim result.employer_share == price.employer * vouchers
  claim result.employer_share + result.employee_share == result.value
  claim result.deduction == result.employee_share + repayment

  employee_share = (price.value - price.employer) * vouchers
  Charge {
    vouchers,
    value: price.value * vouchers,
    employer_share: price.employer * vouchers,
    employee_share,
    settled,
    repayment,
    deduction: employee_share + repayment,
  }
}

fn Charge.cells(self) -> List<Text> {
  [
    "{@vouchers}",
    "{@value}",
    "{@employer_share}",
    "{@employee_share}",
    "{@settled}",
    "{@repayment}",
    "{@deduction}",
  ]
}

fn rows(order: Order, price: Price) -> List<Row> {
  order.lines.filter_map(line => {
    Settlement { vouchers, settled, repayment, .. } = line.settlement
    if vouchers == 0 and settled == 0 { return none }
    cells = Charge(price, vouchers, settled, repayment).cells()
    Row { employee: line.employee, name: line.name, cells }
  })
}

// In both layouts, `price` is the order's own.
pub fn as_table(order: Order, price: Price) -> Text {
  total = Charge(
    price,
    order.lines.sum(line => Int(line.settlement.vouchers)),
    order.lines.sum(line => line.settlement.settled),
    order.lines.sum(line => line.settlement.repayment),
  )

  title = "Meal voucher payroll for {report.month_name(order.month)}"
  "{title}\n\n{report.format_table(headings, rows(order, price), total.cells())}"
}

pub fn as_csv(order: Order, price: Price) -> Text {
  report.format_csv(order.month, headings, rows(order, price))
}
