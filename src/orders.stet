// What a buyer has ordered.
import ./buyers { Buyer }
import ./products { Count, Product }

pub data Order { id: Text, buyer: Buyer, lines: List<Line> }

// All of an order's bunches of one product. Once the buyer has confirmed a number, it's settled.
pub data Line { product: Product, bunches: Count, is_confirmed: Bool = false }

pub spec fn stems_on_line(line: Line, product: Product) -> Int {
  if line.product == product { line.bunches * product.stems_per_bunch } else { 0 }
}

pub spec fn stems_ordered(lines: [Line], product: Product) -> Int {
  lines.sum(line => stems_on_line(line, product))
}

pub fn Line.stems(self) -> Count { @bunches * @product.stems_per_bunch }

pub fn Line.buckets(self) -> Count { @bunches.ceil_div(@product.bunches_per_bucket) }
