// Reads the sheets that seldom change: the equipment, the products and the buyers.
import unicode
import ./buyers { Buyer, Percent }
import ./deposits { Euros, Rates }
import ./equipment { Equipment }
import ./products { Count, Product }
import ./sheets { BadRow, Mistakes, Row, each_row, parse_hundredths }

// Names are looked up by `unicode.name_key`, so their case doesn't matter.
pub type Catalog { products: Map<(Text, Int), Product> }
  claim every key, product in @products {
    key.0 == unicode.name_key(product.variety) and key.1 == product.length_cm
  }

pub type Buyers { by_name: Map<Text, Buyer> }
  claim every key, buyer in @by_name { key == unicode.name_key(buyer.name) }

pub data Setup { equipment: Equipment, rates: Rates, catalog: Catalog, buyers: Buyers }

pub fn Catalog.find(self, variety: Str, length_cm: Count) -> read Product? {
  @products.get((unicode.name_key(variety), length_cm))
}

pub fn Buyers.find(self, name: Str) -> read Buyer? { @by_name.get(unicode.name_key(name)) }

const product_columns = ["variety", "length_cm", "stems_per_bunch", "bunches_per_bucket"]

pub fn read_catalog(text: Str) -> Catalog {
  var products = Map<(Text, Int), Product>()
  each_row(text, product_columns, row => {
    product = Product {
      variety: row.name("variety"),
      length_cm: row.count("length_cm"),
      stems_per_bunch: row.count("stems_per_bunch"),
      bunches_per_bucket: row.count("bunches_per_bucket"),
    }

    key: (Text, Int) = (unicode.name_key(product.variety), product.length_cm)
    if products.has(key) { fail BadRow { message: "{product.name()} is listed twice" } }
    products[key] = product
  })

  Catalog { products }
}

pub fn read_buyers(text: Str) -> Buyers {
  var by_name = Map<Text, Buyer>()
  each_row(text, ["buyer", "tolerance_percent"], row => {
    buyer = Buyer { name: row.name("buyer"), tolerance: percent(row, "tolerance_percent") }
    key = unicode.name_key(buyer.name)
    if by_name.has(key) { fail BadRow { message: "{buyer.name} is listed twice" } }
    by_name[key] = buyer
  })

  Buyers { by_name }
}

const equipment_columns = [
  "trolley_height_cm",
  "shelf_clearance_cm",
  "bucket_height_cm",
  "buckets_per_shelf",
  "trolley_deposit",
  "shelf_deposit",
  "bucket_deposit",
]

pub fn read_equipment(text: Str) -> (Equipment, Rates) {
  var found: (Equipment, Rates)? = none
  each_row(text, equipment_columns, row => {
    if found is not none {
      fail BadRow { message: "only one row may follow the header" }
    }

    equipment = Equipment {
      trolley_height_cm: row.count("trolley_height_cm"),
      shelf_clearance_cm: row.count("shelf_clearance_cm"),
      bucket_height_cm: row.count("bucket_height_cm"),
      buckets_per_shelf: row.count("buckets_per_shelf"),
    }

    rates = Rates {
      trolley: euros(row, "trolley_deposit"),
      shelf: euros(row, "shelf_deposit"),
      bucket: euros(row, "bucket_deposit"),
    }

    found = (equipment, rates)
  })

  found else fail Mistakes.one(1, "a row has to follow the header")
}

fn euros(row: Row, column: Str) -> Euros {
  amount =
    parse_hundredths(row.text(column)) else fail row.bad_cell(column, "an amount such as 7.50")
  Euros.units(amount.units)
}

fn percent(row: Row, column: Str) -> Percent {
  number = parse_hundredths(row.text(column).trim_suffix("%").trim())
  if number is some(hundredths) and Percent.of(hundredths) is some(share) { return share }
  fail row.bad_cell(column, "from 0 to 100, with at most two decimals")
}
