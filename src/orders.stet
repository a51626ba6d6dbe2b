// What a buyer has ordered.
import unicode
import ./buyers { Buyer }
import ./products { Count, Product }

// Every line and bucket names its order. Copying the text for each would slow the plan down.
pub type OrderId = Frozen<Text>

pub data Order { id: OrderId, buyer: Buyer, shipment: ShipmentId?, lines: List<Line> }

// Two ids name the same shipment if they have the same key.
pub type ShipmentId { pub readonly key: Text, pub readonly text: Text }
  claim @key == unicode.name_key(@text)

pub fn ShipmentId.new(take text: Text) -> ShipmentId {
  ShipmentId { key: unicode.name_key(text), text }
}

// Only the stems that are loaded have a limit on their total, so this may not fit an Int.
pub type OrderedStems = i128 where it >= 1

// How confirmed stems compare with the quantity. Several rows count as the one that strays
// furthest.
pub type Confirmation =
  | exact
  | rounded  // less than a bunch from the quantity, which therefore splits a bunch
  | changed  // a bunch or more from it

// All of an order's bunches of one product.
pub data Line {
  order: OrderId,
  product: Product,
  bunches: Count,
  ordered_stems: OrderedStems,  // the quantities on its rows, whatever was confirmed
  confirmation: Confirmation? = none,
  rows: Count = 1,  // the rows of the sheet that it adds up
}

pub spec fn stems_on_line(line: Line, order: OrderId, product: Product) -> Int {
  if line.order == order and line.product == product {
    line.bunches * product.stems_per_bunch
  } else {
    0
  }
}

pub spec fn stems_ordered(lines: [Line], order: OrderId, product: Product) -> Int {
  lines.sum(line => stems_on_line(line, order, product))
}

pub spec fn buckets_on_line(line: Line) -> Int {
  (line.bunches + line.product.bunches_per_bucket - 1) / line.product.bunches_per_bucket
}

// Each line takes the fewest buckets that hold its bunches.
pub spec fn buckets_ordered(lines: [Line]) -> Int {
  claim result >= 0

  lines.sum(line => buckets_on_line(line))
}

// Returns each order's lines, as the orders first appear.
pub fn by_order(lines: [Line]) -> Map<OrderId, List<Line>> {
  claim every line in lines { result.has(line.order) }
  claim every id, order in result {
    order.size > 0 and identical(order, lines.filter(line => line.order == id))
  }

  lines.group_by(line => line.order)
}

pub fn is_one_order(lines: [Line]) -> Bool {
  claim result == every one in lines {
    every other in lines { one.order == other.order }
  }

  lines.all(line => line.order == lines[0].order)
}

pub fn Line.stems(self) -> Count {
  claim result == stems_on_line(self, @order, @product)

  @bunches * @product.stems_per_bunch
}

pub fn Line.buckets(self) -> Count {
  claim result == buckets_on_line(self)

  @bunches.ceil_div(@product.bunches_per_bucket)
}

// No suggestion changes a confirmed line, unless it's only rounded.
pub fn Line.is_fixed(self) -> Bool { @confirmation is some(:exact | :changed) }

pub fn Confirmation.of(stems: Count, ordered: Count, product: Product) -> Confirmation {
  if stems == ordered { return :exact }
  if (stems - ordered).abs() < product.stems_per_bunch { :rounded } else { :changed }
}

pub table furthest(one: Confirmation, other: Confirmation) -> Confirmation {
  :changed | _        => :changed
  _        | :changed => :changed
  :exact   | :exact   => :exact
  _        | _        => :rounded
}
