// The vouchers that one employee was ordered, oldest first, and which of them stand settled.
import ./price { Euros, Price }

// The share is from the price of the order that the voucher came in.
pub data Voucher { employer_share: Euros, is_settled: Bool = false }

pub spec fn count_settled(vouchers: [Voucher]) -> Int { vouchers.count(each => each.is_settled) }
pub spec fn count_held(vouchers: [Voucher]) -> Int { vouchers.count(each => not each.is_settled) }

// The employer's share of the vouchers that stand settled.
pub spec fn cents_settled(vouchers: [Voucher]) -> Int {
  vouchers.sum(each => if each.is_settled { each.employer_share.units } else { 0 })
}

pub spec fn vouchers_at(price: Price, count: Int) -> [Voucher] {
  range_list(0, count).map(_ => Voucher { employer_share: price.employer })
}

// The vouchers after the latest `count` that weren't settled have been.
pub spec fn with_latest_settled(vouchers: [Voucher], count: Int) -> [Voucher] {
  range_list(0, vouchers.size).map(i => Voucher {
    ..vouchers[i],
    is_settled: vouchers[i].is_settled or count_held(vouchers[i + 1..]) < count,
  })
}

// The vouchers after the earliest `count` that were settled have been undone.
pub spec fn with_earliest_undone(vouchers: [Voucher], count: Int) -> [Voucher] {
  range_list(0, vouchers.size).map(i => Voucher {
    ..vouchers[i],
    is_settled: vouchers[i].is_settled and count_settled(vouchers[..i]) >= count,
  })
}

pub fn add(edit vouchers: List<Voucher>, price: Price, count: Size) {
  claim vouchers == old vouchers + vouchers_at(price, count)
  claim count_settled(vouchers) == count_settled(old vouchers)
  claim cents_settled(vouchers) == cents_settled(old vouchers)

  vouchers.grow_by(count, Voucher { employer_share: price.employer })
}

// Settles the latest vouchers that aren't settled yet, and returns what's repaid for them.
pub fn settle_latest(edit vouchers: List<Voucher>, count: Size) -> Euros {
  proved require count <= count_held(vouchers)
  claim vouchers == with_latest_settled(old vouchers, count)
  claim count_settled(vouchers) == count_settled(old vouchers) + count
  claim cents_settled(vouchers) == cents_settled(old vouchers) + result.units

  var left = count, amount: Euros = 0
  for at in reverse 0..vouchers.size {
    invariant left == max(count - count_held((old vouchers)[at..]), 0)
    invariant every i in 0..vouchers.size {
      vouchers[i]
        == if i < at { (old vouchers)[i] } else { with_latest_settled(old vouchers, count)[i] }
    }

    invariant count_settled(vouchers) == count_settled(old vouchers) + count - left

    if left > 0 and not vouchers[at].is_settled {
      vouchers[at].is_settled = true
      amount += vouchers[at].employer_share
      left -= 1
    }
  }

  amount
}

// Undoes the earliest vouchers that are settled, and returns what's refunded for them.
pub fn refund_earliest(edit vouchers: List<Voucher>, count: Size) -> Euros {
  proved require count <= count_settled(vouchers)
  claim vouchers == with_earliest_undone(old vouchers, count)
  claim count_settled(vouchers) == count_settled(old vouchers) - count
  claim cents_settled(vouchers) == cents_settled(old vouchers) - result.units

  var left = count, amount: Euros = 0
  for at in 0..vouchers.size {
    invariant left == max(count - count_settled((old vouchers)[..at]), 0)
    invariant every i in 0..vouchers.size {
      vouchers[i]
        == if i < at { with_earliest_undone(old vouchers, count)[i] } else { (old vouchers)[i] }
    }

    invariant count_settled(vouchers) == count_settled(old vouchers) - count + left

    if left > 0 and vouchers[at].is_settled {
      vouchers[at].is_settled = false
      amount += vouchers[at].employer_share
      left -= 1
    }
  }

  amount
}
