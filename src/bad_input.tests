// Mistakes, damage and the largest numbers all get a report or a message, and never a crash.
import server/scenarios { CommandResult }
import ./main { output_of, result_of }
import ./products { Unit }
import ./samples {
  Files, equipment_with, example, orders_header, products_sheet, shipments_header, two_orders,
}

test "mistakes are listed by file and line, and nothing is planned" with scenarios {
  orders =
    orders_header + "A,Meyer,Rose,90,1,bunch,\nA,Meyer,Iris,60,1,bunch,\nB,Smith,Rose,90,1,bunch,\n"
  expect result_of("plan", Files(orders)) == CommandResult {
    exit_code: 1,
    stderr: "trolleys: orders.csv:3: Iris 60 cm isn't among the products\n"
      + "trolleys: orders.csv:4: Smith isn't among the buyers\n",
  }

  expect result_of("plan", Files(orders, buyers: "buyer\n")) == CommandResult {
    exit_code: 1,
    stderr: "trolleys: setup/buyers.csv:1: the header lacks tolerance_percent\n",
  }
}

test "a split bunch is refused, with the stems that could be confirmed" with scenarios {
  files = example(shipments_header + "A,Blumen Meyer,Rose Red Naomi,50,1790,stems,,")
  expect result_of("plan", files) == CommandResult {
    exit_code: 1,
    stderr: "trolleys: orders.csv:2: 1,790 stems of Rose Red Naomi 50 cm would split a bunch of 20: "
      + "set confirmed_stems to 1780 or 1800\n",
  }
}

test "a shipment has one buyer" with scenarios {
  rows = """
    K-1,Blumen Meyer,Rose Red Naomi,50,900,stems,,Tue
    K-2,Fleurs Dupont,Rose Red Naomi,50,900,stems,,TUE
    """
  expect result_of("plan", example(shipments_header + rows)) == CommandResult {
    exit_code: 1,
    stderr: "trolleys: orders.csv:3: shipment Tue is for Blumen Meyer, and not Fleurs Dupont\n",
  }
}

test "an order's rows all name the same shipment" with scenarios {
  rows = """
    L-1,Blumen Meyer,Rose Red Naomi,50,900,stems,,Tue
    L-2,Blumen Meyer,Rose Red Naomi,50,900,stems,,Tue
    L-1,Blumen Meyer,Lily Siberia,90,9,buckets,,
    """
  expect result_of("plan", example(shipments_header + rows)) == CommandResult {
    exit_code: 1,
    stderr: "trolleys: orders.csv:4: order L-1 is in shipment Tue, but this row names no shipment\n",
  }
}

const notes_header = "order,buyer,variety,length_cm,quantity,unit,confirmed_stems,shipment,notes\n"

const stray_quote_on_line_3 =
  "trolleys: orders.csv:3: a quoted cell spans lines, so a stray quote may be hiding rows\n"

test "two ditto marks under order are a mistake" with scenarios {
  rows = """
    A,Blumen Meyer,Lily Siberia,90,9,buckets,,
    ",Blumen Meyer,Rose Red Naomi,50,9,buckets,,
    ",Blumen Meyer,Tulip Strong Gold,40,9,buckets,,
    """
  expect result_of(each("plan", "load"), example(shipments_header + rows))
    == CommandResult { exit_code: 1, stderr: stray_quote_on_line_3 }
}

test "two ditto marks in a column of notes are a mistake" with scenarios {
  rows = """
    A,Blumen Meyer,Lily Siberia,90,9,buckets,,,keep cold
    B,Blumen Meyer,Lily Siberia,90,9,buckets,,,"
    C,Blumen Meyer,Lily Siberia,90,9,buckets,,,"
    """
  sheet = (notes_header + rows).replace(",", each(",", ";", "\t", "|"))
  expect result_of("plan", example(sheet))
    == CommandResult { exit_code: 1, stderr: stray_quote_on_line_3 }
}

test "two ditto marks in different columns are a mistake" with scenarios {
  sheet = """
    order,buyer,variety,length_cm,quantity,unit,confirmed_stems,shipment,notes,more
    A,Blumen Meyer,Lily Siberia,90,9,buckets,,,"
    B,Blumen Meyer,Lily Siberia,90,9,buckets,,,",keep cold
    """
  expect result_of("plan", example(sheet)) == CommandResult {
    exit_code: 1,
    stderr: "trolleys: orders.csv:2: a quoted cell spans lines, so a stray quote may be hiding rows\n",
  }
}

const quoted_notes_plan: Str = embed "../test/quoted_notes.plan"

test "a note may span lines, or have many separators" with scenarios {
  rows = """
    A,Nordic Flora,Lily Siberia,90,3,buckets,,Oslo,"Gate 4, dock 2,
    before noon"
    B,Nordic Flora,Lily Siberia,90,9,buckets,,Oslo,"a, b, c, d, e, f, g, h, i, j"
    C,Nordic Flora,Rose Red Naomi,50,4,buckets,,Oslo,
    D,Nordic Flora,Rose Red Naomi,50,13,buckets,,Oslo,
    """
  expect output_of("plan", example(notes_header + rows)) == quoted_notes_plan
}

test "confirmed rows may have ordered more stems than could be loaded" with scenarios {
  files = Files(orders_header + "A,Meyer,Rose,90,4000000000000000000,stems,10\n".repeat(3))
  expect output_of("plan", files)
    .contains("30 stems, outside the 20% tolerance of the 12,000,000,000,000,000,000 ordered.")
}

test "a deposit that overflows is an error" with scenarios {
  files = Files(orders_header + "A,Meyer,Rose,90,4000000000000000000,stems,")
  expect result_of("plan", files)
    == CommandResult { exit_code: 1, stderr: "trolleys: the deposit is too large to count\n" }
}

table Magnitude   | text: Str {
  one             | "1"
  small           | "7"
  large           | "3000000000"
  half_of_largest | "4611686018427387903"
  largest         | "9223372036854775807"
}

// Runs both commands, which have to print a report or else exit with 1 and say why.
fn expect_report_or_refusal(files: Files) {
  for command in ["plan", "load"] {
    result = result_of(command, files)
    if result.exit_code == 0 {
      expect result.stderr.is_empty()
    } else {
      expect result.exit_code == 1
        and result.stdout.is_empty()
        and result.stderr.starts_with("trolleys: ")
    }
  }
}

const tolerant_buyer = "buyer,tolerance_percent\nMeyer,100"

test "no number is too large to be answered" (sizes: [Magnitude; 8], unit: Unit) with scenarios {
  [trolley, clearance, bucket, places, length, stems, bunches, quantity] = sizes
  rows = "A,Meyer,Rose,{length.text},{quantity.text},{unit.name},\nA,Meyer,Iris,1,50,buckets,"
  equipment = equipment_with("{trolley.text},{clearance.text},{bucket.text},{places.text},0,0,0.01")
  products = """
    {products_sheet.lines()[0]}
    Rose,{length.text},{stems.text},{bunches.text}
    Iris,1,1,1
    """
  expect_report_or_refusal(Files(orders_header + rows, equipment, products, tolerant_buyer))
}

test "no number is too large for a shipment" (sizes: [Magnitude; 7]) with scenarios {
  [trolley, places, length, bunches, quantity, other_length, other_quantity] = sizes
  rows = """
    A,Meyer,Rose,{length.text},{quantity.text},stems,,Tue
    B,Meyer,Iris,{other_length.text},{other_quantity.text},stems,,Tue
    B,Meyer,Rose,{length.text},50,stems,,Tue
    """
  equipment = equipment_with("{trolley.text},1,1,{places.text},0,0,0.01")
  products = """
    {products_sheet.lines()[0]}
    Rose,{length.text},1,{bunches.text}
    Iris,{other_length.text},1,1
    """
  expect_report_or_refusal(Files(shipments_header + rows, equipment, products, tolerant_buyer))
}

// Changes one byte of the orders, or cuts them off there.
test "damaged orders are answered" (position: u16, new_byte: u8?) with scenarios {
  var sheet = (orders_header + two_orders).into_bytes()
  at = Int(position) % sheet.size
  if new_byte is some(byte) { sheet[at] = byte } else { sheet.truncate(at) }
  if sheet.utf8() is none {
    expect result_of("plan", Files(sheet)).exit_code == 2
  } else {
    expect_report_or_refusal(Files(sheet))
  }
}
