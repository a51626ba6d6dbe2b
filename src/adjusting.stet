// Changes an order by a number of buckets, within its buyer's tolerance.
part adjusting_proofs

import ./buyers { Buyer }
import ./orders { Line, Order, buckets_on_line, buckets_ordered }
import ./products { Count }

pub type Direction = fewer | more

// Which buckets are taken off or added first.
pub type Preference =
  | fewest_stems
  | lowest_shelves  // Take off the tallest flowers, or add the shortest.

// Buckets of one size that could be taken off a line, or added to it.
data Candidate { at: Size, bunches: Count, is_part_filled: Bool }

// Each line keeps its product, a confirmed line keeps its quantity, and no other line's stems
// change by more than the buyer's percentage.
pub spec fn is_within_tolerance(order: Order, lines: [Line]) -> Bool {
  lines.size == order.lines.size
    and every at in 0..lines.size { is_allowed(order.lines[at], lines[at], order.buyer) }
}

spec fn is_allowed(ordered: Line, line: Line, buyer: Buyer) -> Bool {
  ordered_stems = ordered.bunches * ordered.product.stems_per_bunch
  change = line.bunches * line.product.stems_per_bunch - ordered_stems
  line.product == ordered.product
    and (change == 0 or not ordered.is_confirmed)
    and change.abs() * 10_000 <= ordered_stems * buyer.tolerance.units
}

// The lines take exactly this many buckets fewer or more than the order's, and each has only lost
// or only gained whole buckets.
pub spec fn differs_by(order: Order, lines: [Line], direction: Direction, buckets: Int) -> Bool {
  buckets_ordered(lines) - buckets_ordered(order.lines) == signed(direction, buckets)
    and lines.size == order.lines.size
    and every at in 0..lines.size {
      is_whole_buckets(
        order.lines[at],
        direction,
        signed(direction, lines[at].bunches - order.lines[at].bunches),
      )
    }
}

spec fn signed(direction: Direction, count: Int) -> Int {
  if direction is :fewer { -count } else { count }
}

// These bunches make full buckets, and if they're taken off, perhaps the part-filled one.
spec fn is_whole_buckets(line: Line, direction: Direction, bunches: Int) -> Bool {
  per_bucket = line.product.bunches_per_bucket
  bunches >= 0
    and (bunches % per_bucket == 0
      or (direction is :fewer and bunches % per_bucket == line.bunches % per_bucket))
}

// Returns the order's lines with exactly this many buckets fewer or more, or none if the buyer
// doesn't allow that. It adds only full buckets.
pub fn adjust(
  order: Order,
  direction: Direction,
  buckets: Count,
  preference: Preference,
) -> List<Line>? {
  claim if result is some(lines) { is_within_tolerance(order, lines) }
  claim if result is some(lines) { differs_by(order, lines, direction, buckets) }

  // For each line, the bunches that have been taken off or added.
  var moved = List.filled(order.lines.size, 0), wanted: Int = buckets
  choices = candidates(order.lines, direction, preference)
  spec var buckets_moved = List.filled(order.lines.size, 0)
  for done, candidate in choices {
    invariant wanted >= 0
      and buckets_moved.size == moved.size
      and buckets_moved.sum() + wanted == buckets
    invariant every at in 0..moved.size {
      is_whole_buckets(order.lines[at], direction, moved[at])
        and buckets_moved[at] == buckets_for(moved[at], order.lines[at])
    }

    // A line's part-filled bucket is only taken off once.
    invariant every next in done..choices.size {
      if choices[next].is_part_filled {
        moved[choices[next].at] % order.lines[choices[next].at].product.bunches_per_bucket == 0
      }
    }

    invariant every at in 0..moved.size {
      0 <= moved[at] <= movable_bunches(order.lines[at], order.buyer, direction)
    }

    spare = movable_bunches(order.lines[candidate.at], order.buyer, direction) - moved[candidate.at]
    count =
      min(spare / candidate.bunches, if candidate.is_part_filled { min(wanted, 1) } else { wanted })
    proof moving_adds_up(
      order.lines[candidate.at],
      direction,
      moved[candidate.at],
      candidate,
      count,
    )
    spec buckets_moved[candidate.at] += count
    moved[candidate.at] += count * candidate.bunches
    wanted -= count
  }

  if wanted > 0 { return none }
  lines = List.filled_by(moved.size, at => changed(order.lines[at], direction, moved[at]))
  prove every at in 0..lines.size {
    buckets_on_line(lines[at]) - buckets_on_line(order.lines[at])
      == signed(direction, buckets_moved[at])
  } by {
    line_changes_by(order.lines[at], lines[at], direction, moved[at])
  }

  proof changes_add_up(order.lines, lines, direction, buckets_moved)
  lines
}

// A line always keeps a bunch, so that even a tolerance of 100% doesn't cancel it.
fn movable_bunches(line: Line, buyer: Buyer, direction: Direction) -> Int {
  if line.is_confirmed { return 0 }
  leeway = Int(buyer.leeway(line.bunches))
  match direction {
    :fewer => min(leeway, line.bunches - 1)
    :more => leeway
  }
}

fn changed(line: Line, direction: Direction, bunches: Int) -> Line {
  match direction {
    :fewer => Line { ..line, bunches: line.bunches - bunches }
    :more => Line { ..line, bunches: line.bunches + bunches }
  }
}

// By either preference, a line's part-filled bucket comes before its full ones, which leaves the
// most leeway for the rest.
fn candidates(lines: [Line], direction: Direction, preference: Preference) -> List<Candidate> {
  claim every candidate in result {
    candidate.at < lines.size and is_bucket_of(candidate, lines[candidate.at], direction)
  }

  claim has_no_repeats(result)

  var found = List<Candidate>()
  for at, line in lines {
    per_bucket = line.product.bunches_per_bucket
    left_over = line.bunches % per_bucket
    if direction is :fewer and left_over > 0 {
      found.push(Candidate { at, bunches: left_over, is_part_filled: true })
    }

    // No tolerance reaches a bucket that's larger than the whole line.
    if per_bucket <= line.bunches {
      found.push(Candidate { at, bunches: per_bucket, is_part_filled: false })
    }
  }

  found.sorted_by(candidate => {
    product = lines[candidate.at].product
    stems = candidate.bunches * product.stems_per_bunch
    height = if direction is :fewer { -product.length_cm } else { product.length_cm }
    match preference {
      :fewest_stems => (stems, height)
      :lowest_shelves => (height, stems)
    }
  })
}
