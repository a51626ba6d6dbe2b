// Shares a shipment's deposit among its orders, which are invoiced one by one.
import ./deposits { Euros }
import ./orders { Line, OrderId, by_order }

pub data Share { order: OrderId, buckets: Int, amount: Euros }

// Returns a share for each order, as the orders first appear. There has to be a line.
pub fn shares_of(deposit: Euros, lines: [Line]) -> List<Share> {
  orders = by_order(lines).entry_list()
  buckets = orders.map(order => order.value.sum(line => line.buckets()))

  // Rounding each share by itself could charge more or less than the deposit. This rounds up those
  // with the largest fractions of a cent, which gives the nearest cents whenever those add up.
  amounts = deposit.split_by_weights(buckets) else panic("every shipment has a bucket")
  List.filled_by(orders.size, at => Share {
    order: orders[at].key,
    buckets: buckets[at],
    amount: amounts[at],
  })
}
