// Changes an order by a number of buckets, within its buyer's tolerance.
import ./buyers { Buyer }
import ./orders { Line, Order, buckets_ordered }
import ./products { Count }

pub type Direction = fewer | more

// Which buckets are taken off or added first.
pub type Preference =
  | fewest_stems
  | lowest_shelves  // Take off the tallest flowers, or add the shortest.

// Buckets of one size that could be taken off a line, or added to it.
data Candidate { at: Size, bunches: Count, is_part_filled: Bool }

// A line that changes at all loses or gains this many buckets. It can't if `most` is below `least`.
data Span { least: Count, most: Int }

// Each line keeps its product, and a fixed line keeps its quantity. Any other that changes ends
// within the buyer's percentage of its ordered stems.
pub spec fn is_within_tolerance(order: Order, lines: [Line]) -> Bool {
  lines.size == order.lines.size
    and every at in 0..lines.size { is_allowed(order.lines[at], lines[at], order.buyer) }
}

spec fn is_allowed(before: Line, after: Line, buyer: Buyer) -> Bool {
  difference = after.bunches * after.product.stems_per_bunch - before.ordered_stems
  after.product == before.product
    and (after.bunches == before.bunches
      or (before.confirmation is none | some(:rounded)
        and difference.abs() * 10_000 <= before.ordered_stems * buyer.tolerance.units))
}

// The lines take exactly this many buckets fewer or more than the order's, and each has only lost
// or only gained whole buckets.
pub spec fn differs_by(order: Order, lines: [Line], direction: Direction, buckets: Int) -> Bool {
  buckets_ordered(lines) - buckets_ordered(order.lines) == signed(direction, buckets)
    and lines.size == order.lines.size
    and every at in 0..lines.size {
      is_whole_buckets(
        order.lines[at],
        direction,
        signed(direction, lines[at].bunches - order.lines[at].bunches),
      )
    }
}

spec fn signed(direction: Direction, count: Int) -> Int {
  if direction is :fewer { -count } else { count }
}

// These bunches make full buckets, and if they're taken off, perhaps the part-filled one.
spec fn is_whole_buckets(line: Line, direction: Direction, bunches: Int) -> Bool {
  per_bucket = line.product.bunches_per_bucket
  bunches >= 0
    and (bunches % per_bucket == 0
      or (direction is :fewer and bunches % per_bucket == line.bunches % per_bucket))
}

// Returns the order's lines with exactly this many buckets fewer or more, or none if the buyer
// doesn't allow that. It adds only full buckets.
pub fn adjust(
  order: Order,
  direction: Direction,
  buckets: Count,
  preference: Preference,
) -> List<Line>? {
  claim if result is some(lines) { is_within_tolerance(order, lines) }
  claim if result is some(lines) { differs_by(order, lines, direction, buckets) }

  spans = order.lines.map(line => movable_buckets(line, order.buyer, direction))

  // For each line, the buckets that have been taken off or added.
  var moved = List.filled(order.lines.size, 0), wanted: Int = buckets
  for candidate in candidates(order.lines, spans, direction, preference) {
    spare = spans[candidate.at].most - moved[candidate.at]
    count = min(spare, if candidate.is_part_filled { min(wanted, 1) } else { wanted })
    moved[candidate.at] += count
    wanted -= count
  }

  if wanted > 0 { return none }
  List.filled_by(moved.size, at => changed(order.lines[at], direction, moved[at]))
}

fn movable_buckets(line: Line, buyer: Buyer, direction: Direction) -> Span {
  if line.is_fixed() { return Span { least: 1, most: 0 } }

  (lowest, highest) = tolerated_bunches(line, buyer)
  per_bucket = line.product.bunches_per_bucket
  match direction {
    :fewer => Span {
      least: max(line.buckets() - highest / per_bucket, 1),
      most: line.buckets() - lowest.ceil_div(per_bucket),
    }
    :more => Span {
      least: max((lowest - line.bunches).ceil_div(per_bucket), 1),
      most: (highest - line.bunches).floor_div(per_bucket),
    }
  }
}

// Returns the fewest and the most bunches that a line may be changed to. Even a tolerance of 100%
// doesn't cancel it, or give it more stems than can be counted.
fn tolerated_bunches(line: Line, buyer: Buyer) -> (Int, Int) {
  leeway = buyer.leeway(line.ordered_stems)
  fewest_stems = Int(max(line.ordered_stems - leeway, 1))
  most_stems = Int(min(line.ordered_stems + leeway, Int.max_value()))
  (fewest_stems.ceil_div(line.product.stems_per_bunch), most_stems / line.product.stems_per_bunch)
}

// The part-filled bucket is the first to be taken off.
fn changed(line: Line, direction: Direction, buckets: Int) -> Line {
  if buckets == 0 { return line }
  per_bucket = line.product.bunches_per_bucket
  match direction {
    :fewer => Line { ..line, bunches: (line.buckets() - buckets) * per_bucket }
    :more => Line { ..line, bunches: line.bunches + buckets * per_bucket }
  }
}

// Returns the buckets of the lines that can move one at a time. By either preference, a line's
// part-filled bucket comes before its full ones.
fn candidates(
  lines: [Line],
  spans: [Span],
  direction: Direction,
  preference: Preference,
) -> List<Candidate> {
  var found = List<Candidate>()
  for at, line in lines {
    if spans[at].least > 1 or spans[at].most < 1 { continue }

    per_bucket = line.product.bunches_per_bucket
    left_over = line.bunches % per_bucket
    if direction is :fewer and left_over > 0 {
      found.push(Candidate { at, bunches: left_over, is_part_filled: true })
    }

    found.push(Candidate { at, bunches: per_bucket, is_part_filled: false })
  }

  found.sorted_by(candidate => {
    product = lines[candidate.at].product
    stems = candidate.bunches * product.stems_per_bunch
    height = if direction is :fewer { -product.length_cm } else { product.length_cm }
    match preference {
      :fewest_stems => (stems, height)
      :lowest_shelves => (height, stems)
    }
  })
}
