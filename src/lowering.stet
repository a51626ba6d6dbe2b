// Works out how many buckets have to come off before a shelf gets lower.
import ./equipment { Equipment }
import ./orders { Line }
import ./products { Count }

pub fn buckets_by_length(lines: [Line]) -> Map<Int, Int> {
  var by_length = Map<Int, Int>()
  for line in lines {
    by_length.get_or_insert(line.product.length_cm, 0) += line.buckets()
  }

  by_length
}

// Returns the numbers of buckets whose removal may lower a shelf or empty it. That
// happens when all the flowers of some length and above come to fill a whole number of shelves.
pub fn lowering_counts(by_length: Map<Int, Int>, equipment: Equipment) -> List<Count> {
  claim every count in result { count <= equipment.buckets_per_shelf }

  var counts = List<Count>(), tall_buckets = 0
  for length_cm in reverse by_length.keys().sorted() {
    tall_buckets += by_length[length_cm]
    counts.push_unique((tall_buckets - 1).floor_mod(equipment.buckets_per_shelf) + 1)
  }

  counts
}
