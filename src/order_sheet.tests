import ./samples { orders_header, sample_setup, shipments_header }

// Returns each order with the bunches on its lines, or else the mistakes.
fn summary(rows: Str, header: Str = orders_header) -> Text {
  setup = sample_setup()
  found = read_orders(header + rows, setup) catch e {
    return e.list.map(mistake => "{mistake.line}: {mistake.message}").join("\n")
  }

  found
    .map(order => {
      lines = order.lines.map(line => "{line.bunches} x {line.product.name()}")
      shipment = order.shipment.map(id => " in {id.text}") else ""
      "{order.id} for {order.buyer.name}{shipment}: {lines.join(", ")}"
    })
    .join("\n")
}

test "stems, bunches and buckets convert by the product's own counts" {
  expect summary("A,Meyer,Rose,90,{each("100,stems", "10,Bunches", "2,bucket")},")
    == "A for Meyer: 10 x Rose 90 cm"
  expect summary("A,Meyer,Rose,50,{each("160,stems", "8,bunch", "2,buckets")},")
    == "A for Meyer: 8 x Rose 50 cm"
}

test "an order's rows needn't be together, and those for one product add up" {
  rows = """
    A,Meyer,Rose,90,30,stems,
    B,Meyer,Rose,90,1,bunch,
    a,MEYER,Tulip,40,1,bunch,
    A,Meyer,rose,90,1,bucket,
    """
  expect summary(rows)
    == "A for Meyer: 8 x Rose 90 cm, 1 x Tulip 40 cm\nB for Meyer: 1 x Rose 90 cm"
}

test "each line names its order as it was first spelled" {
  rows = "Ab,Meyer,Rose,90,1,bunch,\naB,Meyer,Tulip,40,1,bunch,"
  expect read_orders(orders_header + rows, sample_setup())[0].lines
      .map(line => "{line.order}")
      .join(" ")
    == "Ab Ab"
}

test "the confirmed stems replace the quantity" {
  expect summary("A,Meyer,Rose,90,{each("255,stems", "9,buckets")},260")
    == "A for Meyer: 26 x Rose 90 cm"
}

test "a product's rows are confirmed together or not at all" {
  expect summary("A,Meyer,Rose,90,9,bunches,80\nA,Meyer,Rose,90,2,bunches,20")
    == "A for Meyer: 10 x Rose 90 cm"
  expect summary("A,Meyer,Rose,90,9,bunches,100\nA,Meyer,Rose,90,2,bunches,")
    == "3: Rose 90 cm is on several rows of order A: confirm each row's share, or none"
}

// Whether roses in bunches of 10 are fixed by these rows, each a quantity and its confirmed stems.
fn is_fixed_by(rows: [(Int, Int)]) -> Bool {
  text = rows.map(((quantity, stems)) => "A,Meyer,Rose,90,{quantity},stems,{stems}\n").join("")
  read_orders(orders_header + text, sample_setup())[0].lines[0].is_fixed()
}

test "a product is only rounded if a row splits a bunch, and every row is less than a bunch off" {
  expect not is_fixed_by([(each(91, 99, 101, 109), 100)])
  expect is_fixed_by([(each(89, 90, 100, 110, 111), 100)])

  expect not is_fixed_by([(100, 100), (95, 100), (100, 100)])
  expect not is_fixed_by([(95, 100), (95, each(90, 100))])
  expect is_fixed_by([(100, 100), (100, 100)])
  expect is_fixed_by([(95, 100), (100, 90), (95, 100)])
}

test "a split bunch is refused, with the choices that the buyer allows" {
  expect summary("A,Meyer,Rose,90,255,stems,")
    == "2: 255 stems of Rose 90 cm would split a bunch of 10: set confirmed_stems to 250 or 260"
  expect summary("A,Dupont,Rose,90,257,stems,").ends_with("set confirmed_stems to 260")
  expect summary("A,Dupont,Rose,90,{each(5, 55)},stems,")
    .ends_with("ask Dupont, since rounding it would be outside their tolerance")
}

test "a confirmed number that splits a bunch is rounded, and not undone" {
  expect summary("A,Meyer,Rose,90,250,stems,215").ends_with("set confirmed_stems to 210 or 220")
  expect summary("A,Meyer,Rose,90,250,stems,305").ends_with("set confirmed_stems to 300")
  expect summary("A,Dupont,Rose,90,250,stems,291").contains("ask Dupont")
}

test "each kind of mistake is reported" {
  rows = """
    A,Meyer,Rose,90,1,bunch,
    A,Dupont,Rose,90,1,bunch,
    B,Smith,Rose,90,1,bunch,
    B,Meyer,Rose,91,1,bunch,
    B,Meyer,Bamboo,191,1,bunch,
    B,Meyer,Rose,90,1,box,
    B,Meyer,Rose,90,1,bunch,yes
    """
  expect summary(rows) == """
    3: order A is for Meyer, and not Dupont
    4: Smith isn't among the buyers
    5: Rose 91 cm isn't among the products
    6: Bamboo 191 cm is too tall for a trolley
    7: unit must be stems, bunches or buckets, but is "box"
    8: confirmed_stems must be a whole number in plain digits, but is "yes"
    """
}

test "stems that would overflow are refused, on one row or over several" {
  expect summary("A,Meyer,Rose,90,{Int.max_value()},{each("stems", "buckets")},")
    == "2: there are too many stems to count"
  expect summary("A,Meyer,Rose,90,4000000000000000000,stems,\n".repeat(2))
    == "3: there are too many stems to count"
}

test "an order may name a shipment, in any case, or leave it blank" {
  rows = """
    A,Meyer,Rose,90,1,bunch,,Tue
    Tue,Dupont,Rose,90,1,bunch,,
    A,Meyer,Rose,90,1,bunch,,TUE
    """
  expect summary(rows, shipments_header)
    == "A for Meyer in Tue: 2 x Rose 90 cm\nTue for Dupont: 1 x Rose 90 cm"
}

test "a row that disagrees with an earlier one about a shipment is a mistake" {
  rows = """
    A,Meyer,Rose,90,1,bunch,,Tue
    B,Meyer,Rose,90,1,bunch,,
    C,Dupont,Rose,90,1,bunch,,TUE
    A,Meyer,Rose,90,1,bunch,,Wed
    A,Meyer,Rose,90,1,bunch,,
    B,Meyer,Rose,90,1,bunch,,Tue
    C,Dupont,Rose,90,1,bunch,,Wed
    """
  expect summary(rows, shipments_header) == """
    4: shipment Tue is for Meyer, and not Dupont
    5: order A is in shipment Tue, but this row names shipment Wed
    6: order A is in shipment Tue, but this row names no shipment
    7: order B is in no shipment, but this row names shipment Tue
    """
}

test "a shipment has one column, and an id on one line" {
  expect summary("", "Shipment," + shipments_header) == "1: two columns have the same name"
  expect summary("A,Meyer,Rose,90,1,bunch,,\"Tue\nWed\"", shipments_header)
    .starts_with("2: shipment must be a name on one line")
}

type StrayQuote = ditto | before | after

// A line of a sheet that's typed by hand, with the stray quotes in each of its ten cells.
data TypedLine { quotes: [StrayQuote?; 10], lacks_last_cell: Bool }

fn TypedLine.cells(self, start: Str, has_notes_first: Bool) -> List<Text> {
  plain = if has_notes_first { "x,y,z,{start}" } else { "{start},x,y,z" }
  var cells = plain.split(',').map(cell => Text(cell))
  for at, quote in @quotes {
    kind = quote else continue
    cells[at] = match kind {
      :ditto => "\""
      :before => "\"{cells[at]}"
      :after => "{cells[at]}\""
    }
  }

  if @lacks_last_cell { cells.truncate(9) }
  cells
}

// The rows order 1, 2, 4 and so on bunches, so the total says which of them were read.
fn expect_no_row_hidden(
  header: TypedLine,
  rows: [TypedLine],
  has_notes_first: Bool,
  separator: Str,
) {
  var lines: List<Text> = [header.cells(orders_header.trim(), has_notes_first).join(separator)]
  var complete = List<Int>()
  for at, row in rows {
    cells = row.cells("A,Meyer,Rose,90,{1 << at},bunches,", has_notes_first)
    lines.push(cells.join(separator))
    if cells.size == 10 and cells.has("{1 << at}") { complete.push(1 << at) }
  }

  orders = read_orders(lines.join("\n"), sample_setup()) catch _ { return }
  bunches = orders.sum(order => order.lines.sum(line => line.bunches))
  expect complete.all(quantity => (bunches & quantity) != 0)
}

test "ditto marks in any of the notes never hide a complete row" {
  (has_notes_first, separator) = each((false, ","), (false, "\t"), (true, ";"))
  choices = each(0..1 << 11)
  var lines = List.filled(3, TypedLine { quotes: [none; 10], lacks_last_cell: false })
  for bit in 0..11 {
    if ((choices >> bit) & 1) == 0 { continue }
    if bit < 9 {
      lines[bit / 3].quotes[bit % 3 + if has_notes_first { 0 } else { 7 }] = :ditto
    } else {
      lines[bit - 8].lacks_last_cell = true
    }
  }

  expect_no_row_hidden(lines[0], lines[1..], has_notes_first, separator)
}

test "no two stray quotes hide a complete row, wherever they are" {
  (has_notes_first, separator) = each((false, ";"), (true, "|"))
  short_row: Int? = each(none, 1, 2, 3)
  (opening, closing) = (each(StrayQuote.ditto, :before), each(StrayQuote.ditto, :after))
  first = each(0..40)
  for second in first + 1..40 {
    var lines =
      List.filled_by(4, at => TypedLine { quotes: [none; 10], lacks_last_cell: short_row == at })
    lines[first / 10].quotes[first % 10] = opening
    lines[second / 10].quotes[second % 10] = closing
    expect_no_row_hidden(lines[0], lines[1..], has_notes_first, separator)
  }
}

const noted_header = "order,buyer,variety,length_cm,quantity,unit,confirmed_stems,notes,more\n"

test "a cell that spans lines may have one separator fewer than the header" {
  note = each("a,b,c,d\ne,f,g,h,i", "a,b,c,d,e,f,g,h\r\ni", "a\nb,c,d,e,f,g,h,i", "\n,,,,,,,")
  expect summary("A,Meyer,Rose,90,1,bunch,,\"{note}\",\"{note}\"", noted_header)
    == "A for Meyer: 1 x Rose 90 cm"
  expect summary("A,Meyer,Rose,90,1,bunch,,\"{note},\",", noted_header)
    == "2: a quoted cell spans lines, so a stray quote may be hiding rows"
}

test "a note that spans lines may come before the quantity" {
  expect summary("\"Gate 4,\ndock 2\",A,Meyer,Rose,90,1,bunch,", "notes," + orders_header)
    == "A for Meyer: 1 x Rose 90 cm"
}

test "ditto marks in different columns are a mistake if they hold a complete row" {
  first = each("A,Meyer,Rose,90,1,bunch,,\"", "A,Meyer,Rose,90,1,bunch,,,\"")
  expect summary("{first}\nB,Meyer,Rose,90,1,bunch,,\",x\nC,Smith,Rose,90,1,bunch,,,", noted_header)
    == """
      2: a quoted cell spans lines, so a stray quote may be hiding rows
      4: Smith isn't among the buyers
      """
}
