// The vouchers that one employee was ordered, oldest first, and which of them stand settled.
import ./price { Euros }

// The share is from the price of the order that the voucher came in.
pub data Voucher { employer_share: Euros, is_settled: Bool = false }

// Settles the latest vouchers that aren't settled yet, and returns what's repaid for them.
pub fn settle_latest(edit vouchers: List<Voucher>, count: Size) -> Euros {
  var left = count, amount: Euros = 0
  for at in reverse 0..vouchers.size {
    if left > 0 and not vouchers[at].is_settled {
      vouchers[at].is_settled = true
      amount += vouchers[at].employer_share
      left -= 1
    }
  }

  amount
}

// Undoes the earliest vouchers that are settled, and returns what's refunded for them.
pub fn refund_earliest(edit vouchers: List<Voucher>, count: Size) -> Euros {
  var left = count, amount: Euros = 0
  for at in 0..vouchers.size {
    if left > 0 and vouchers[at].is_settled {
      vouchers[at].is_settled = false
      amount += vouchers[at].employer_share
      left -= 1
    }
  }

  amount
}
