// Sheets, equipment and generated orders that several modules' tests share.
import ./buyers { Buyer, Percent }
import ./equipment { Equipment }
import ./orders { Line }
import ./packing { Lot }
import ./products { Count, Product }
import ./shipments { Shipment }
import ./setup { Setup, read_buyers, read_catalog, read_equipment }

// A shelf of 90 cm flowers takes half of this trolley's height.
pub const small_trolley = Equipment {
  trolley_height_cm: 200,
  shelf_clearance_cm: 10,
  bucket_height_cm: 30,
  buckets_per_shelf: 4,
}

// A line of flowers that come in bunches of 10, with 5 bunches to a bucket.
pub fn flowers(length_cm: Count, bunches: Count) -> Line {
  product = Product { variety: "Rose", length_cm, stems_per_bunch: 10, bunches_per_bucket: 5 }
  Line { order: Frozen.of("A"), product, bunches, ordered_stems: bunches * 10 }
}

// The same line, confirmed only to round these stems.
pub fn rounded(line: Line, ordered_stems: Count) -> Line {
  Line { ..line, ordered_stems, confirmation: :rounded }
}

pub fn in_order(order: Str, line: Line) -> Line { Line { ..line, order: Frozen.of(Text(order)) } }

pub fn one_by_one<T: Copy + Owned>(lots: [Lot<T>]) -> List<T> {
  lots.flat_map(lot => List.filled(lot.count, lot.item))
}

pub type Few = Int where 1 <= it <= 6
pub type Decimeters = Int where 1 <= it <= 19
pub type Bunches = Int where 1 <= it <= 60

pub data DrawnLine {
  length: Decimeters,
  stems_per_bunch: Few,
  bunches_per_bucket: Few,
  bunches: Bunches,
}

// Gives each line a variety of its own.
pub fn lines_of(drawn: [DrawnLine]) -> List<Line> {
  List.filled_by(drawn.size, at => Line {
    order: Frozen.of("A"),
    product: Product {
      variety: "Variety {at}",
      length_cm: drawn[at].length * 10,
      stems_per_bunch: drawn[at].stems_per_bunch,
      bunches_per_bucket: drawn[at].bunches_per_bucket,
    },
    bunches: drawn[at].bunches,
    ordered_stems: drawn[at].bunches * drawn[at].stems_per_bunch,
  })
}

// How far rounding, perhaps on many rows, took a line from its ordered stems.
pub type Drift = Int where -40 <= it <= 40

pub fn rounded_lines_of(drawn: [(DrawnLine, Drift)]) -> List<Line> {
  var lines = lines_of(drawn.map(((line, _)) => line))
  for at, (_, drift) in drawn {
    if drift != 0 and drift < lines[at].stems() {
      lines[at] = rounded(lines[at], lines[at].stems() - drift)
    }
  }

  lines
}

pub type Extra = Int where -7 <= it <= 2

pub data DrawnTightOrder { trolleys: Few, tall_extra: Extra, short_extra: Extra }

// Each order about fills small trolleys with shelves of 80, 60 and 60 cm. On the first trolley with
// room, those of 80 cm pair up instead, so a shipment of these often has to be restacked.
pub fn tight_orders(drawn: [DrawnTightOrder]) -> List<Line> {
  var lines = List<Line>()
  for at, order in drawn {
    lines.push(in_order("{at}", flowers(70, 20 * order.trolleys + order.tall_extra)))
    lines.push(in_order("{at}", flowers(50, 40 * order.trolleys + order.short_extra)))
  }

  lines
}

pub type NarrowTolerance = Percent where it <= 15

pub type Centimeters = Int where 1 <= it <= 60
pub type SpareHeight = Int where 0 <= it <= 400

pub data DrawnEquipment {
  spare_height_cm: SpareHeight,  // what's left of a trolley above the highest possible shelf
  shelf_clearance_cm: Centimeters,
  bucket_height_cm: Centimeters,
  buckets_per_shelf: Few,
}

// The trolley is high enough for each of these lines, and may be only just.
pub fn DrawnEquipment.for_lines(self, lines: [Line]) -> Equipment {
  tallest = lines.map(line => line.product.length_cm).max() else 0
  Equipment {
    trolley_height_cm: max(tallest, @bucket_height_cm) + @shelf_clearance_cm + @spare_height_cm,
    shelf_clearance_cm: @shelf_clearance_cm,
    bucket_height_cm: @bucket_height_cm,
    buckets_per_shelf: @buckets_per_shelf,
  }
}

// This is `small_trolley`.
pub const equipment_sheet = """
  trolley_height_cm,shelf_clearance_cm,bucket_height_cm,buckets_per_shelf,trolley_deposit,shelf_deposit,bucket_deposit
  200,10,30,4,100,7.50,1.35
  """

pub const products_sheet = """
  variety,length_cm,stems_per_bunch,bunches_per_bucket
  Rose,90,10,5
  Rose,50,20,4
  Tulip,40,10,20
  Bamboo,191,5,2
  """

pub const buyers_sheet = "buyer,tolerance_percent\nMeyer,20\nDupont,2\n"

pub const orders_header = "order,buyer,variety,length_cm,quantity,unit,confirmed_stems\n"

pub const shipments_header =
  "order,buyer,variety,length_cm,quantity,unit,confirmed_stems,shipment\n"

// A sheet of equipment with this row.
pub fn equipment_with(row: Str) -> Text { "{equipment_sheet.lines()[0]}\n{row}" }

// The four sheets that a command reads. The orders are bytes, so that they can be damaged.
pub data Files { orders: List<u8>, equipment: Text, products: Text, buyers: Text }

// The sheets that aren't given are the samples above.
pub fn Files.new(
  orders: [u8],
  equipment: Str = equipment_sheet,
  products: Str = products_sheet,
  buyers: Str = buyers_sheet,
) -> Files {
  Files { orders: copy orders, equipment, products, buyers }
}

const example_equipment: Str = embed "../example/setup/equipment.csv"
const example_products: Str = embed "../example/setup/products.csv"
const example_buyers: Str = embed "../example/setup/buyers.csv"

// These orders with the setup in example/.
pub fn example(orders: Str, equipment: Str = example_equipment) -> Files {
  Files(orders, equipment, example_products, example_buyers)
}

pub const two_orders = """
  A,Meyer,Tulip,40,3,bunches,
  A,Meyer,Rose,90,8,buckets,
  B,Dupont,Rose,50,1280,stems,
  """

pub fn sample_setup() -> Setup {
  (equipment, rates) = read_equipment(equipment_sheet)
  Setup {
    equipment,
    rates,
    catalog: read_catalog(products_sheet),
    buyers: read_buyers(buyers_sheet),
  }
}

pub fn order_of(tolerance: Percent, lines: [Line]) -> Shipment {
  Shipment { kind: :order, id: "A", buyer: Buyer { name: "Meyer", tolerance }, lines: copy lines }
}

pub fn shipment_of(tolerance: Percent, lines: [Line]) -> Shipment {
  Shipment { ..order_of(tolerance, lines), kind: :shipment, id: "Tue" }
}
