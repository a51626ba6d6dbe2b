// Loads a shipment: bunches into buckets, buckets onto shelves, and shelves onto trolleys.
part loading_proofs

import ./equipment { Equipment }
import ./orders {
  Line, OrderId, buckets_on_line, buckets_ordered, by_order, is_one_order, stems_on_line,
  stems_ordered,
}
import ./packing {
  Cargo, Lot, Measure, amount_in, amount_packed, comes_before, is_first_fit, is_occupied,
  is_packed_tallest_first, is_tallest_first, pack, room_for,
}
import ./placing { needs_trolleys }
import ./products { Count, Product }
import ./restacking { restack }
import ./stacking { heights_of, max_rearranged_shelves, stack, unrolled }

// A bucket names one order and one product, and counts whole bunches. So it can't mix orders or
// varieties, or split a bunch.
pub type Bucket {
  pub readonly order: OrderId,
  pub readonly product: Product,
  pub readonly bunches: Count,
}
  claim @bunches <= @product.bunches_per_bucket

pub data Shelf { height_cm: Count, buckets: List<Lot<Bucket>> }

// A trolley's shelves, from the bottom up.
pub type Trolley = List<Lot<Shelf>>

pub data Load { trolleys: List<Lot<Trolley>> }

Bucket is Cargo {
  fn room(self) -> Count { 1 }
  spec fn tallness(self) -> Int { @product.length_cm }

  spec fn amount(self, measure: Measure) -> Int {
    match measure {
      :stems(order, product) => if @order == order and @product == product {
        @bunches * product.stems_per_bunch
      } else {
        0
      }
      :buckets => 1
      :tall_buckets(length_cm) => if @product.length_cm >= length_cm { 1 } else { 0 }
      :shelves | :high_shelves(_) | :loose_buckets(_) | :tall_shelves(_) => 0
    }
  }
}

pub Shelf is Cargo {
  fn room(self) -> Count { @height_cm }
  spec fn tallness(self) -> Int { @height_cm }

  spec fn amount(self, measure: Measure) -> Int {
    match measure {
      :stems(_, _) | :buckets | :tall_buckets(_) => amount_in(@buckets, measure)
      :shelves => 1
      :high_shelves(height_cm) => if @height_cm >= height_cm { 1 } else { 0 }
      :tall_shelves(length_cm) => min(amount_in(@buckets, :tall_buckets(length_cm)), 1)
      :loose_buckets(per_shelf) => if buckets_on(self) < per_shelf { buckets_on(self) } else { 0 }
    }
  }
}

// The claims about packing measure a shelf as the code does, so that has to be by its real height.
claim every shelf: Shelf {
  shelf.room() == shelf.height_cm and shelf.tallness() == shelf.height_cm
}

pub spec fn buckets_on(shelf: Shelf) -> Int { shelf.buckets.sum(lot => lot.count) }

// The fewest shelves that can hold this many buckets.
pub spec fn shelves_for(buckets: Int, equipment: Equipment) -> Int {
  (buckets + equipment.buckets_per_shelf - 1) / equipment.buckets_per_shelf
}

// The total over everything that leaves.
pub spec fn Load.amount(self, measure: Measure) -> Int { amount_packed(@trolleys, measure) }

pub spec fn Load.trolleys_used(self) -> Int { @trolleys.sum(trolley => trolley.count) }

spec fn Load.total_height_cm(self) -> Int {
  @trolleys.sum(
    trolley => trolley.count * trolley.item.sum(shelf => shelf.count * shelf.item.height_cm)
  )
}

// The shelf has a place for each of its buckets, and none of them touches the shelf above.
pub spec fn holds_its_buckets(shelf: Shelf, equipment: Equipment) -> Bool {
  buckets_on(shelf) <= equipment.buckets_per_shelf
    and equipment.bucket_height_cm + equipment.shelf_clearance_cm <= shelf.height_cm
    and every lot in shelf.buckets {
      lot.item.product.length_cm + equipment.shelf_clearance_cm <= shelf.height_cm
    }
}

// The shelf is no higher than its buckets, or its tallest flowers, need.
pub spec fn wastes_no_height(shelf: Shelf, equipment: Equipment) -> Bool {
  any lot in shelf.buckets {
    shelf.height_cm - equipment.shelf_clearance_cm
      <= max(lot.item.product.length_cm, equipment.bucket_height_cm)
  }
}

// Fills shelves with the tallest flowers first, and stacks them on trolleys. The lines are one
// order's or a shipment's, and the equipment has to be able to carry every line's product.
pub fn Load.new(lines: [Line], equipment: Equipment) -> Load {
  // No stem is lost, added or swapped for another order's or another product's.
  claim every order: OrderId {
    every product: Product {
      result.amount(:stems(order, product)) == stems_ordered(lines, order, product)
    }
  }

  // It takes the fewest buckets and shelves, and so at most one shelf isn't full.
  claim result.amount(:buckets) == buckets_ordered(lines)
  claim result.amount(:shelves) == shelves_for(buckets_ordered(lines), equipment)
  claim result.amount(:loose_buckets(equipment.buckets_per_shelf))
    == buckets_ordered(lines) % equipment.buckets_per_shelf

  // No trolley is too high, and its shelves are as far apart as their flowers need.
  claim every trolley in result.trolleys {
    trolley.item.sum(shelf => shelf.count * shelf.item.height_cm) <= equipment.trolley_height_cm
  }

  claim every trolley in result.trolleys {
    every shelf in trolley.item { holds_its_buckets(shelf.item, equipment) }
  }

  // No trolley or shelf leaves empty, and no shelf is higher than it has to be.
  claim every trolley in result.trolleys {
    trolley.count >= 1 and is_occupied(trolley.item) and every shelf in trolley.item {
      is_occupied(shelf.item.buckets) and wastes_no_height(shelf.item, equipment)
    }
  }

  // Shelves are filled tallest first, so tall flowers are never spread over more than they need.
  claim every length_cm: Count {
    result.amount(:tall_shelves(length_cm))
      == shelves_for(result.amount(:tall_buckets(length_cm)), equipment)
  }

  // A trolley's shelves get lower going up.
  claim every trolley in result.trolleys { is_tallest_first(trolley.item) }

  // It never takes more trolleys than its orders would apart, and is only restacked to keep to
  // that.
  spec usual = Load.stacked(lines, equipment)
  spec trolleys_apart = Load.apart(lines, equipment).trolleys_used()
  claim is_one_order(lines) or result.trolleys_used() <= trolleys_apart
  claim if is_one_order(lines) or usual.trolleys_used() <= trolleys_apart {
    identical(result, usual)
  }

  // There's no way to stack up to 24 shelves on fewer trolleys.
  claim if result.amount(:shelves) <= 24 {
    heights = heights_of(unrolled(fill_shelves(fill_buckets(lines), equipment)))
    needs_trolleys(heights, equipment.trolley_height_cm, result.trolleys_used())
  }

  spec shelves = fill_shelves(fill_buckets(lines), equipment)
  proof fewest_shelves(shelves, equipment)
  prove every length_cm: Count {
    amount_in(shelves, :tall_shelves(length_cm))
      == shelves_for(amount_in(shelves, :tall_buckets(length_cm)), equipment)
  } by {
    fewest_tall_shelves(shelves, length_cm, equipment)
  }

  load = Load.stacked(lines, equipment)
  if is_one_order(lines) { return load }

  apart = Load.apart(lines, equipment)
  if load.trolley_count() <= apart.trolley_count() { return load }
  Load { trolleys: restack(shelves_of(lines, equipment), apart.trolleys) }
}

// Stacks the shelves as one order's are.
fn Load.stacked(lines: [Line], equipment: Equipment) -> Load {
  // Each trolley starts with the highest shelf that's left, and its shelves get lower going up.
  claim is_packed_tallest_first(result.trolleys)

  // No shelf would have fitted on an earlier trolley.
  claim is_first_fit(result.trolleys, equipment.trolley_height_cm)

  Load { trolleys: stack(shelves_of(lines, equipment), equipment.trolley_height_cm) }
}

// All the trolleys that the orders would take if each were loaded by itself.
pub fn Load.apart(lines: [Line], equipment: Equipment) -> Load {
  spec each_order = by_order(lines).values()
  claim if every order in each_order { Load.stacked(order, equipment) returns _ } {
    identical(
      result.trolleys,
      each_order.flat_map(order => Load.stacked(order, equipment).trolleys),
    )
  }

  claim every trolley in result.trolleys {
    trolley.count >= 1 and room_for(trolley.item) <= equipment.trolley_height_cm
  }

  // Sharing shelves never makes more of them high.
  claim every height_cm: Count {
    shelves_for(high_buckets(lines, height_cm, equipment), equipment)
      <= result.amount(:high_shelves(height_cm))
  }

  groups = by_order(lines)
  orders = groups.values()
  var trolleys = List<Lot<Trolley>>()
  for at, order in orders {
    invariant every done in orders[..at] { Load.stacked(done, equipment) returns _ }
    invariant identical(
      trolleys,
      orders[..at].flat_map(done => Load.stacked(done, equipment).trolleys),
    )
    invariant every trolley in trolleys {
      trolley.count >= 1 and room_for(trolley.item) <= equipment.trolley_height_cm
    }

    invariant every height_cm: Count {
      orders[..at].sum(done => high_buckets(done, height_cm, equipment))
        <= amount_packed(trolleys, :high_shelves(height_cm)) * equipment.buckets_per_shelf
    }

    trolleys.append(Load.stacked(order, equipment).trolleys)
  }

  prove every height_cm: Count {
    orders.sum(order => high_buckets(order, height_cm, equipment))
      == high_buckets(lines, height_cm, equipment)
  } by {
    sum_by_groups(
      lines,
      line => line.order,
      groups,
      line => tall_buckets_on(line, length_for(height_cm, equipment)),
    )
  }

  Load { trolleys }
}

fn shelves_of(lines: [Line], equipment: Equipment) -> List<Lot<Shelf>> {
  claim every height_cm: Count {
    amount_in(result, :high_shelves(height_cm))
      == shelves_for(high_buckets(lines, height_cm, equipment), equipment)
  } by {
    fewest_tall_shelves(result, length_for(height_cm, equipment), equipment)
    high_shelves_are_tall(result, height_cm, equipment)
  }

  fill_shelves(fill_buckets(lines), equipment)
}

// Returns the buckets, tallest first. Those of one length keep the order of their lines.
fn fill_buckets(lines: [Line]) -> List<Lot<Bucket>> {
  claim every order: OrderId {
    every product: Product {
      amount_in(result, :stems(order, product)) == stems_ordered(lines, order, product)
    }
  }

  claim amount_in(result, :buckets) == buckets_ordered(lines)
  claim every length_cm: Count {
    amount_in(result, :tall_buckets(length_cm))
      == lines.sum(line => tall_buckets_on(line, length_cm))
  }

  claim is_tallest_first(result)

  var buckets = List<Lot<Bucket>>()
  for line in lines { buckets.append(buckets_for(line)) }
  buckets.sort_by(lot => -lot.item.product.length_cm)
  buckets
}

// Returns the line's full buckets, and then one for the bunches that are left over.
fn buckets_for(line: Line) -> List<Lot<Bucket>> {
  claim every order: OrderId {
    every other: Product {
      amount_in(result, :stems(order, other)) == stems_on_line(line, order, other)
    }
  }

  claim amount_in(result, :buckets) == buckets_on_line(line)
  claim every length_cm: Count {
    amount_in(result, :tall_buckets(length_cm)) == tall_buckets_on(line, length_cm)
  }

  product = line.product
  per_bucket = product.bunches_per_bucket
  full = line.bunches / per_bucket
  left_over = line.bunches % per_bucket

  var buckets = List<Lot<Bucket>>()
  if full > 0 {
    buckets.push(Lot {
      count: full,
      item: Bucket { order: line.order, product, bunches: per_bucket },
    })
  }

  if left_over > 0 {
    buckets.push(Lot { count: 1, item: Bucket { order: line.order, product, bunches: left_over } })
  }

  buckets
}

fn fill_shelves(buckets: [Lot<Bucket>], equipment: Equipment) -> List<Lot<Shelf>> {
  claim every order: OrderId {
    every product: Product {
      amount_in(result, :stems(order, product)) == amount_in(buckets, :stems(order, product))
    }
  }

  claim amount_in(result, :buckets) == amount_in(buckets, :buckets)
  claim every length_cm: Count {
    amount_in(result, :tall_buckets(length_cm)) == amount_in(buckets, :tall_buckets(length_cm))
  }

  claim only_last_has_room(result, equipment)
  claim if is_tallest_first(buckets) {
    is_tallest_first(result) and is_filled_tallest_first(result)
  }

  claim every shelf in result { holds_its_buckets(shelf.item, equipment) }
  claim every shelf in result {
    is_occupied(shelf.item.buckets) and wastes_no_height(shelf.item, equipment)
  }

  pack(buckets, equipment.buckets_per_shelf)
    .map(shelf => Lot { count: shelf.count, item: Shelf(shelf.item, equipment) })
}

fn Shelf.new(buckets: [Lot<Bucket>], equipment: Equipment) -> Shelf {
  tallest = buckets.max_by(lot => lot.item.product.length_cm) else panic("no shelf is empty")
  Shelf { height_cm: equipment.shelf_height_cm(tallest.item.product.length_cm), buckets }
}

pub fn Bucket.stems(self) -> Count {
  claim result == @amount(:stems(@order, @product))

  @bunches * @product.stems_per_bunch
}

pub fn Shelf.bucket_count(self) -> Int { @buckets.sum(lot => lot.count) }

pub fn Load.trolley_count(self) -> Int {
  claim result == @trolleys_used()

  @trolleys.sum(trolley => trolley.count)
}

// No stacking of these shelves takes fewer trolleys than this. Up to 24 are on their fewest
// already, and for more, it goes by height alone.
pub fn Load.least_trolleys(self, equipment: Equipment) -> Int {
  spec capacity = equipment.trolley_height_cm
  claim if @amount(:shelves) <= 24 {
    result == @trolleys_used()
  } else {
    (result - 1) * capacity < @total_height_cm() <= result * capacity
  }

  if @shelf_count() <= max_rearranged_shelves { return @trolley_count() }
  total_cm = @trolleys.sum(trolley => i128(trolley.count) * height_cm(trolley.item))
  prove total_cm == @total_height_cm()
  Int((total_cm - 1).floor_div(equipment.trolley_height_cm) + 1)
}

pub fn Load.shelf_count(self) -> Int {
  claim result == @amount(:shelves)

  @sum_over_shelves(_ => 1)
}

pub fn Load.bucket_count(self) -> Int {
  claim result == @amount(:buckets)

  @sum_over_shelves(shelf => shelf.bucket_count())
}

pub fn Load.stem_count(self) -> Int {
  @sum_over_shelves(shelf => shelf.buckets.sum(lot => lot.count * lot.item.stems()))
}

// The buckets on the one shelf that isn't full, if there is one.
pub fn Load.loose_buckets(self, equipment: Equipment) -> Int {
  claim result == @amount(:buckets) % equipment.buckets_per_shelf

  @bucket_count() % equipment.buckets_per_shelf
}

fn Load.sum_over_shelves(self, measure: fn(Shelf) -> Int) -> Int {
  @trolleys.sum(
    trolley => trolley.count * trolley.item.sum(shelf => shelf.count * measure(shelf.item))
  )
}

pub fn height_cm(trolley: Trolley) -> Int {
  trolley.sum(shelf => shelf.count * shelf.item.height_cm)
}

pub fn shelves_on(trolley: Trolley) -> Int { trolley.sum(shelf => shelf.count) }

pub fn Load.last_trolley(self) -> read Trolley {
  last = @trolleys.last() else panic("every order has a line")
  last.item
}
