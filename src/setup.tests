import ./sheets { Mistake }

const products_header = "variety,length_cm,stems_per_bunch,bunches_per_bucket\n"
const buyers_header = "buyer,tolerance_percent\n"
const equipment_header = equipment_columns.join(";") + "\n"

test "a product is found by its variety, in any case, and its length" {
  catalog = read_catalog(products_header + "Rose,50,20,5\nRose,60,10,8\n")
  expect catalog.find("ROSE", 60)
    == Product { variety: "Rose", length_cm: 60, stems_per_bunch: 10, bunches_per_bucket: 8 }
  expect catalog.find("Rose", 70) is none
}

test "a product or a buyer that's listed twice is refused" {
  expect read_catalog(products_header + "Rose,50,20,5\nrose,50,10,8\n") fails Mistakes {
    list: [Mistake { line: 3, message: "rose 50 cm is listed twice" }],
  }

  expect read_buyers(buyers_header + "Émile,5\némile,10\n") fails Mistakes {
    list: [Mistake { line: 3, message: "émile is listed twice" }],
  }
}

test "a tolerance is a percentage, with or without its sign" {
  cell = each("2.5", "2.50%", "\"2,5 %\"")
  expect read_buyers(buyers_header + "Meyer,{cell}\n").find("meyer")
    == Buyer { name: "Meyer", tolerance: 2.5 }
}

test "a tolerance has to be stated, and in range" {
  cell = each("", "-1", "100.01", "some")
  expect read_buyers(buyers_header + "Meyer,{cell}\n") fails Mistakes {
    list: [Mistake { line: 2, .. }],
  }
}

test "the equipment is one row" {
  row = "200;10;30;4;100;7,50;0\n"
  (equipment, rates) = read_equipment(equipment_header + row)
  expect equipment == Equipment {
    trolley_height_cm: 200,
    shelf_clearance_cm: 10,
    bucket_height_cm: 30,
    buckets_per_shelf: 4,
  }

  expect rates == Rates { trolley: 100, shelf: 7.50, bucket: 0 }

  expect read_equipment(equipment_header) fails Mistakes { list: [Mistake { line: 1, .. }] }
  expect read_equipment(equipment_header + row + row) fails Mistakes {
    list: [Mistake { line: 3, .. }],
  }
}
