// Gathers the orders that travel together.
import ./buyers { Buyer }
import ./orders { Line, Order, OrderId, stems_ordered }
import ./products { Product }

// An order that names no shipment is loaded like a shipment of one, but is printed as an order.
// Only a shipment's reports say which order each product is for.
pub table Kind | title: Str | names_orders: Bool {
  order        | "Order"    | false
  shipment     | "Shipment" | true
}

// All that goes in one load. The lines come order by order, as the orders first appear.
pub data Shipment { kind: Kind, id: Text, buyer: Buyer, lines: List<Line> }

spec fn travel_together(one: Order, other: Order) -> Bool {
  one.shipment?.key == other.shipment?.key and (one.shipment is not none or one.id == other.id)
}

// The shipment is for this order's buyer, and has the lines of just the orders that travel with it.
spec fn is_led_by(shipment: Shipment, order: Order, orders: [Order]) -> Bool {
  shipment.buyer == order.buyer
    and shipment.lines
      == orders.filter(other => travel_together(order, other)).flat_map(other => other.lines)
}

// Returns the shipments as they first appear.
pub fn shipments_of(orders: [Order]) -> List<Shipment> {
  claim every shipment in result {
    any order in orders { is_led_by(shipment, order, orders) }
  }

  // No order is left behind, or shipped twice.
  claim every id: OrderId {
    every product: Product {
      result.sum(shipment => stems_ordered(shipment.lines, id, product))
        == orders.sum(order => stems_ordered(order.lines, id, product))
    }
  }

  groups = orders.group_by(order => load_key(order))
  together = groups.values()
  shipments = together.map(group => Shipment(group))
  prove every at in 0..shipments.size {
    together[at].size > 0
      and orders.has(together[at][0])
      and is_led_by(shipments[at], together[at][0], orders)
  } by {
    filter_same(
      orders,
      other => load_key(other) == load_key(together[at][0]),
      other => travel_together(together[at][0], other),
    )
  }

  prove every id: OrderId {
    every product: Product {
      shipments.sum(shipment => stems_ordered(shipment.lines, id, product))
        == orders.sum(order => stems_ordered(order.lines, id, product))
    }
  } by {
    sum_by_groups(
      orders,
      order => load_key(order),
      groups,
      order => stems_ordered(order.lines, id, product),
    )
  }

  shipments
}

fn load_key(order: Order) -> (Kind, Text) {
  if order.shipment?.key is some(key) { (:shipment, key) } else { (:order, order.id.value) }
}

fn Shipment.new(orders: [Order]) -> Shipment {
  claim result.buyer == orders[0].buyer
    and identical(result.lines, orders.flat_map(order => order.lines))
  claim every id: OrderId {
    every product: Product {
      stems_ordered(result.lines, id, product)
        == orders.sum(order => stems_ordered(order.lines, id, product))
    }
  }

  first = orders[0]
  Shipment {
    kind: if first.shipment is none { :order } else { :shipment },
    id: first.shipment?.text else first.id.value,
    buyer: first.buyer,
    lines: orders.flat_map(order => copy order.lines),
  }
}

// The same shipment, with only these lines.
pub fn Shipment.with_lines(self, take lines: List<Line>) -> Shipment {
  Shipment { kind: @kind, id: @id, buyer: @buyer, lines }
}
