// Shows that filling shelves one after another, tallest first, takes the fewest of them.
part of loading

spec fn only_last_has_room(shelves: [Lot<Shelf>], equipment: Equipment) -> Bool {
  every at, shelf in shelves {
    shelf.count >= 1
      and 1 <= buckets_on(shelf.item) <= equipment.buckets_per_shelf
      and (buckets_on(shelf.item) == equipment.buckets_per_shelf
        or (at == shelves.size - 1 and shelf.count == 1))
  }
}

proof fn fewest_shelves(shelves: [Lot<Shelf>], equipment: Equipment) {
  require only_last_has_room(shelves, equipment)

  spec buckets = amount_in(shelves, :buckets)
  claim amount_in(shelves, :shelves) == shelves_for(buckets, equipment)
  claim amount_in(shelves, :loose_buckets(equipment.buckets_per_shelf))
    == buckets % equipment.buckets_per_shelf

  if shelves.size > 0 { all_full(shelves[..shelves.size - 1], equipment) }
}

proof fn all_full(shelves: [Lot<Shelf>], equipment: Equipment) {
  require every shelf in shelves { buckets_on(shelf.item) == equipment.buckets_per_shelf }
  claim amount_in(shelves, :buckets) == amount_in(shelves, :shelves) * equipment.buckets_per_shelf
  claim amount_in(shelves, :loose_buckets(equipment.buckets_per_shelf)) == 0
}

spec fn is_filled_tallest_first(shelves: [Lot<Shelf>]) -> Bool {
  every later in 0..shelves.size {
    every earlier in 0..=later {
      if comes_before(shelves, earlier, later) {
        is_no_shorter(shelves[earlier].item, shelves[later].item)
      }
    }
  }
}

spec fn is_no_shorter(shelf: Shelf, other: Shelf) -> Bool {
  every a in shelf.buckets {
    every b in other.buckets { a.item.product.length_cm >= b.item.product.length_cm }
  }
}

// If the last shelf has a tall bucket, then all the shelves before it are full of them.
proof fn fewest_tall_shelves(shelves: [Lot<Shelf>], length_cm: Count, equipment: Equipment) {
  require only_last_has_room(shelves, equipment), is_filled_tallest_first(shelves)
  claim amount_in(shelves, :tall_shelves(length_cm))
    == shelves_for(amount_in(shelves, :tall_buckets(length_cm)), equipment)

  if shelves.size == 0 { return }
  last = shelves[shelves.size - 1]
  before = shelves[..shelves.size - 1]
  tall = amount_in(last.item.buckets, :tall_buckets(length_cm))
  prove 0 <= tall <= buckets_on(last.item)
  if tall == 0 {
    fewest_tall_shelves(before, length_cm, equipment)
  } else {
    all_full_and_tall(before, length_cm, equipment)
    if last.count > 1 { all_tall(last.item, last.item, length_cm) }
  }
}

proof fn all_tall(shelf: Shelf, later: Shelf, length_cm: Count) {
  require is_no_shorter(shelf, later), amount_in(later.buckets, :tall_buckets(length_cm)) > 0
  claim amount_in(shelf.buckets, :tall_buckets(length_cm)) == buckets_on(shelf)
}

proof fn all_full_and_tall(shelves: [Lot<Shelf>], length_cm: Count, equipment: Equipment) {
  require every shelf in shelves {
    amount_in(shelf.item.buckets, :tall_buckets(length_cm)) == equipment.buckets_per_shelf
  }

  claim amount_in(shelves, :tall_buckets(length_cm))
    == amount_in(shelves, :tall_shelves(length_cm)) * equipment.buckets_per_shelf
}

spec fn tall_buckets_on(line: Line, length_cm: Int) -> Int {
  if line.product.length_cm >= length_cm { buckets_on_line(line) } else { 0 }
}

// The shortest flowers that need a shelf of at least this height.
spec fn length_for(height_cm: Count, equipment: Equipment) -> Count {
  length_cm = height_cm - equipment.shelf_clearance_cm
  if length_cm <= equipment.bucket_height_cm { 1 } else { length_cm }
}

// The buckets that need a shelf of at least this height.
spec fn high_buckets(lines: [Line], height_cm: Count, equipment: Equipment) -> Int {
  lines.sum(line => tall_buckets_on(line, length_for(height_cm, equipment)))
}

proof fn high_shelves_are_tall(shelves: [Lot<Shelf>], height_cm: Count, equipment: Equipment) {
  require every shelf in shelves {
    holds_its_buckets(shelf.item, equipment)
      and is_occupied(shelf.item.buckets)
      and wastes_no_height(shelf.item, equipment)
  }

  claim amount_in(shelves, :high_shelves(height_cm))
    == amount_in(shelves, :tall_shelves(length_for(height_cm, equipment)))
}
