// What an order settles or refunds on one employee's payslip: how many vouchers, and for how much.
// Throughout, a negative number of vouchers or euros is a refund.
import time
import ./price { Euros, Price }
import ./voucher { Voucher, refund_earliest, settle_latest }

// Whether the employee had left before the order's month.
pub type Standing = staying | left

// An order that has a price. One that has none puts nothing on a payslip.
pub data Terms {
  month: time.YearMonth,
  price: Price,
  first_price: Price,  // at which the vouchers from orders with no price count
}

// Where an employee stands once their days are recounted, and before their payslip.
pub data Balance {
  due: Int,          // the vouchers that they would be ordered, or if negative, would carry out
  given_back: Int,   // the days of earlier months that this order gives back
  refundable: Size,  // the vouchers that stand settled
}

// How many vouchers a new order settles.
pub fn Balance.to_settle(self, standing: Standing) -> Int {
  match standing {
    // They settle all that they owe, or are refunded before they're ordered anything.
    :left => max(-@due, -@refundable)

    // They never settle, and are refunded only for days that are given back.
    :staying => -min(min(@given_back, max(@due, 0)), @refundable)
  }
}

// Whether a saved order may have settled this many. Today's schedules can't say who had left back
// then, so either rule will do. So will settling nothing, since older versions refunded only
// leavers.
pub fn Balance.allows(self, settled: Int) -> Bool {
  settled == 0 or settled == @to_settle(:left) or settled == @to_settle(:staying)
}

// Settles or refunds this many of the vouchers, and returns the repayment.
pub fn charge(edit vouchers: List<Voucher>, settled: Int) -> Euros {
  proved require -voucher.count_settled(vouchers) <= settled <= voucher.count_held(vouchers)

  if settled > 0 { return settle_latest(edit vouchers, settled) }
  if settled < 0 { -refund_earliest(edit vouchers, -settled) } else { 0 }
}
