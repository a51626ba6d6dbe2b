// Gathers the orders that travel together.
import unicode
import ./buyers { Buyer }
import ./orders { Line, Order, shipment_key }

// An order that names no shipment is loaded like a shipment of one, but is printed as an order.
pub table Kind | title: Str {
  order        | "Order"
  shipment     | "Shipment"
}

// All that goes in one load. The lines come order by order, as the orders first appear.
pub data Shipment { kind: Kind, id: Text, buyer: Buyer, lines: List<Line> }

// Returns the shipments as they first appear.
pub fn shipments_of(orders: [Order]) -> List<Shipment> {
  orders.group_by(order => load_key(order)).map((_, together) => Shipment(together))
}

fn load_key(order: Order) -> (Kind, Text) {
  if shipment_key(order.shipment) is some(key) {
    (:shipment, key)
  } else {
    (:order, unicode.name_key(order.id))
  }
}

fn Shipment.new(orders: [Order]) -> Shipment {
  first = orders[0]
  Shipment {
    kind: if first.shipment is none { :order } else { :shipment },
    id: first.shipment else first.id.value,
    buyer: first.buyer,
    lines: orders.flat_map(order => copy order.lines),
  }
}
