// Lists every change that NOTES.md allows, by trial and error. It uses none of the program's code.
import ./adjusting { Direction }
import ./buyers { Percent }
import ./orders { Line }
import ./shipments { Shipment }

pub fn bucket_count(line: Line, bunches: Int) -> Int {
  bunches.ceil_div(line.product.bunches_per_bucket)
}

// The bunches that a line may have once it has lost or gained 0, 1, 2 or more buckets. Of all the
// ways to move that many, it's the tolerated one that changes the least.
fn allowed_steps(line: Line, tolerance: Percent, direction: Direction, buckets: Int) -> List<Int> {
  per_bucket = line.product.bunches_per_bucket
  part_filled = line.bunches % per_bucket
  var allowed: List<Int> = [line.bunches]
  for count in 1..=buckets {
    var ways: List<Int> = [
      if direction is :more { count * per_bucket } else { -count * per_bucket },
    ]
    if direction is :fewer and part_filled > 0 {
      ways.push(-(count - 1) * per_bucket - part_filled)
    }

    ways.retain(change => {
      difference = (line.bunches + change) * line.product.stems_per_bunch - line.ordered_stems
      line.bunches + change > 0
        and difference.abs() * 10_000 <= line.ordered_stems * tolerance.units
    })

    if ways.min_by(change => change.abs()) is some(change) { allowed.push(line.bunches + change) }
  }

  allowed
}

// The stems that a change moves, and the length of each bucket, lowest shelves first.
pub data Tried { bunches: List<Int> = [], stems: Int = 0, lengths: List<Int> = [] }

// Changes to the earlier lines come first, so that they win a tie.
pub fn every_change(order: Shipment, direction: Direction, buckets: Int) -> List<Tried> {
  var changes: List<Tried> = [Tried {}]
  for line in order.lines {
    length = line.product.length_cm * if direction is :fewer { -1 } else { 1 }
    steps = allowed_steps(line, order.buyer.tolerance, direction, buckets)
    changes = changes.flat_map(earlier => steps.map(bunches => {
      moved = (bucket_count(line, bunches) - bucket_count(line, line.bunches)).abs()
      Tried {
        bunches: earlier.bunches + [bunches],
        stems: earlier.stems + (bunches - line.bunches).abs() * line.product.stems_per_bunch,
        lengths: (earlier.lengths + List.filled(moved, length)).sorted(),
      }
    }))

    changes.retain(change => change.lengths.size <= buckets)
  }

  changes.filter(change => change.lengths.size == buckets).reversed()
}
