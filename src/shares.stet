// Shares a shipment's deposit among its orders, which are invoiced one by one.
import ./deposits { Euros }
import ./orders { Line, OrderId, buckets_on_line, buckets_ordered, by_order }

pub data Share { order: OrderId, buckets: Int, amount: Euros }

spec fn rises_with_buckets(shares: [Share]) -> Bool {
  every one in shares {
    every other in shares {
      if one.buckets > other.buckets { one.amount >= other.amount }
    }
  }
}

// Returns a share for each order, as the orders first appear.
pub fn shares_of(deposit: Euros, lines: [Line]) -> List<Share> {
  require not lines.is_empty()

  // Every order has one share, which counts all of that order's buckets.
  claim result.map(share => share.order) == by_order(lines).keys()
  claim every share in result {
    share.buckets == buckets_ordered(lines.filter(line => line.order == share.order))
  }

  // The invoices charge exactly the deposit, and none of them pays out.
  claim result.sum(share => share.amount.units) == deposit.units
  claim if deposit >= 0 {
    every share in result { share.amount >= 0 }
  }

  // A share is less than a cent from the order's exact part.
  spec whole = buckets_ordered(lines)
  claim every share in result {
    (share.amount.units * whole - deposit.units * share.buckets).abs() < whole
  }

  // More buckets never pay less. Below a cent a bucket, that depends on which shares are rounded
  // up, which `split_by_weights` documents but doesn't claim.
  claim if deposit.units >= whole or deposit == 0 { rises_with_buckets(result) }
  tested claim if deposit >= 0 { rises_with_buckets(result) }

  groups = by_order(lines)
  orders = groups.keys()
  buckets = groups.values().map(order => order.sum(line => line.buckets()))
  prove buckets == groups.values().map(order => buckets_ordered(order))
  proof sum_by_groups(lines, line => line.order, groups, line => buckets_on_line(line))
  prove buckets.sum() == whole

  // Rounding each share by itself could charge more or less than the deposit. This rounds up those
  // with the largest fractions of a cent, which gives the nearest cents whenever those add up.
  amounts = deposit.split_by_weights(buckets) else panic("every shipment has a bucket")
  List.filled_by(orders.size, at => Share {
    order: orders[at],
    buckets: buckets[at],
    amount: amounts[at],
  })
}
