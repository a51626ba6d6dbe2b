// The exporter's trolleys, shelves and buckets.
import ./products { Count, Product }

pub data Equipment {
  trolley_height_cm: Count,   // the height that all of a trolley's shelves have to share
  shelf_clearance_cm: Count,  // the board, and the gap above the flowers
  bucket_height_cm: Count,
  buckets_per_shelf: Count,
}

// Flowers that are shorter than their bucket still need the bucket's height.
pub fn Equipment.shelf_height_cm(self, stem_length_cm: Count) -> Count {
  max(stem_length_cm, @bucket_height_cm) + @shelf_clearance_cm
}

pub fn Equipment.can_carry(self, product: Product) -> Bool {
  claim result
    == (max(product.length_cm, @bucket_height_cm) + @shelf_clearance_cm <= @trolley_height_cm)

  max(product.length_cm, @bucket_height_cm) <= @trolley_height_cm - @shelf_clearance_cm
}
