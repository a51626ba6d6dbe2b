// Lines up a report's table of products. A shipment's has an Order column just before the product.
import unicode
import ./products { Product }
import ./shipments { Kind }

pub data Column { heading: Str, alignment: unicode.Align }

pub type ProductTable {
  names_orders: Bool,
  alignments: List<unicode.Align>,
  rows: List<List<Text>>,  // the header first
}

// The columns of numbers follow the product.
pub fn ProductTable.new(kind: Kind, numbers: [Str], leading: [Column] = []) -> ProductTable {
  var columns = copy leading
  if kind.names_orders { columns.push(Column { heading: "Order", alignment: :left }) }
  columns.push(Column { heading: "Product", alignment: :left })
  for heading in numbers { columns.push(Column { heading, alignment: :right }) }

  ProductTable {
    names_orders: kind.names_orders,
    alignments: columns.map(column => column.alignment),
    rows: [columns.map(column => Text(column.heading))],
  }
}

// A remark may follow the numbers.
pub fn ProductTable.add(
  edit self,
  order: Str,
  product: Product,
  take numbers: List<Text>,
  take leading: List<Text> = [],
) {
  var row = leading
  row.reserve(2 + numbers.size)
  if @names_orders { row.push(order) }
  row.push(product.name())
  row.append(numbers)
  @rows.push(row)
}

pub fn ProductTable.add_total(edit self, take numbers: List<Text>) {
  var row: List<Text> = ["Total"]
  row.grow_to(@alignments.size - numbers.size, "")
  @rows.push(row + numbers)
}

pub fn ProductTable.indent(edit self) {
  for edit row in @rows { row[0].insert(0, "  ") }
}

pub fn ProductTable.text(self) -> Text { unicode.format_table(@rows, @alignments) }
