// Products, equipment and generated orders that several modules' tests share.
import ./equipment { Equipment }
import ./orders { Line }
import ./products { Count, Product }

// A shelf of 90 cm flowers takes half of this trolley's height.
pub const small_trolley = Equipment {
  trolley_height_cm: 200,
  shelf_clearance_cm: 10,
  bucket_height_cm: 30,
  buckets_per_shelf: 4,
}

// A line of flowers that come in bunches of 10, with 5 bunches to a bucket.
pub fn flowers(length_cm: Count, bunches: Count) -> Line {
  product = Product { variety: "Rose", length_cm, stems_per_bunch: 10, bunches_per_bucket: 5 }
  Line { product, bunches }
}

pub type Few = Int where 1 <= it <= 6
pub type Decimeters = Int where 1 <= it <= 19
pub type Bunches = Int where 1 <= it <= 60

pub data DrawnLine {
  length: Decimeters,
  stems_per_bunch: Few,
  bunches_per_bucket: Few,
  bunches: Bunches,
}

// Gives each line a variety of its own.
pub fn lines_of(drawn: [DrawnLine]) -> List<Line> {
  List.filled_by(drawn.size, at => Line {
    product: Product {
      variety: "Variety {at}",
      length_cm: drawn[at].length * 10,
      stems_per_bunch: drawn[at].stems_per_bunch,
      bunches_per_bucket: drawn[at].bunches_per_bucket,
    },
    bunches: drawn[at].bunches,
  })
}
