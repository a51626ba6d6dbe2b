// Lines up a report's table of products. A shipment's has an Order column just before the product.
import unicode
import ./products { Product }
import ./shipments { Kind }

pub data Column { heading: Str, alignment: unicode.Align }

pub type ProductTable {
  names_orders: Bool,
  alignments: List<unicode.Align>,
  rows: List<List<Text>>,  // the header first
}

// The leading columns come before the order and the product, and those of numbers after them.
pub fn ProductTable.new(kind: Kind, numbers: [Str], leading: [Column] = []) -> ProductTable {
  var columns = List<Column>()
  columns.reserve_exact(leading.size + 2 + numbers.size)
  columns.extend(leading)
  if kind.names_orders { columns.push(Column { heading: "Order", alignment: :left }) }
  columns.push(Column { heading: "Product", alignment: :left })
  for heading in numbers { columns.push(Column { heading, alignment: :right }) }

  ProductTable {
    names_orders: kind.names_orders,
    alignments: columns.map(column => column.alignment),
    rows: [columns.map(column => Text(column.heading))],
  }
}

// The trailing cells are for what isn't a plain count, and may run past the headings.
pub fn ProductTable.add(
  edit self,
  order: Str,
  product: Product,
  counts: [Int],
  leading: [Text] = [],
  trailing: [Text] = [],
) {
  var row = List<Text>()
  row.reserve_exact(@alignments.size)
  row.extend(leading)
  if @names_orders { row.push(order) }
  row.push(product.name())
  for count in counts { row.push(count.with_commas()) }
  row.extend(trailing)
  @rows.push(row)
}

pub fn ProductTable.add_total(edit self, counts: [Int]) {
  var row: List<Text> = ["Total"]
  row.grow_to(@alignments.size - counts.size, "")
  for count in counts { row.push(count.with_commas()) }
  @rows.push(row)
}

pub fn ProductTable.indent(edit self) {
  for edit row in @rows { row[0].insert(0, "  ") }
}

pub fn ProductTable.text(self) -> Text { unicode.format_table(@rows, @alignments) }
