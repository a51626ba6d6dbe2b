// Decides which numbers of buckets are tried, to drop a trolley. A shelf may hold too many to try
// them all, but taking off the tallest can only save a trolley where some shelf gets lower.
import ./adjusting { Allowance }
import ./equipment { Equipment }
import ./loading { Load }
import ./lowering { buckets_by_length, lowering_counts }
import ./orders { OrderId, by_order, is_one_order }
import ./products { Count }
import ./spreading { Quota, fewest_to_take_off }
import ./stacking { max_rearranged_shelves }

// A number of the tallest buckets to take off. Spreading them over the orders is slow, so a trial
// only allows it where it may help.
pub data Trial { buckets: Count, may_spread: Bool }

// Returns the trials that may save one of this load's trolleys, the fewest buckets first. The
// allowance is for taking buckets off.
pub fn trials_for(allowance: Allowance, load: Load, equipment: Equipment) -> List<Trial> {
  claim every trial in result { trial.buckets <= equipment.buckets_per_shelf }

  if is_one_order(allowance.shipment.lines) {
    order_trials(allowance, equipment)
  } else {
    shipment_trials(allowance, load, equipment)
  }
}

// A line that has to jump may start one bucket short of a count, and pass it by the rest.
fn order_trials(allowance: Allowance, equipment: Equipment) -> List<Trial> {
  counts = lowering_counts(buckets_by_length(allowance.shipment.lines), equipment)
  with_overshoot(counts, allowance.longest_jump() - 1, equipment)
    .map(buckets => Trial { buckets, may_spread: false })
}

// A shipment takes no more trolleys than its orders apart, so their own shelves count too.
fn shipment_trials(allowance: Allowance, load: Load, equipment: Equipment) -> List<Trial> {
  var counts = lowering_counts(buckets_by_length(allowance.shipment.lines), equipment)
  counts.append(orders_lowering_counts(allowance, equipment))
  spread_count = fewest_when_spread(allowance, load, equipment)
  if spread_count is some(count) { counts.push(count) }

  // Other orders' jumps may all come on top of a count. Without any, spreading saves nothing below
  // `spread_count`.
  jumping = allowance.total_jump()
  with_overshoot(counts, jumping, equipment)
    .map(buckets => Trial { buckets, may_spread: jumping > 0 or spread_count == buckets })
}

// Returns each count and the next `overshoot` numbers, up to a shelf's worth, in ascending order.
fn with_overshoot(counts: [Count], overshoot: Int, equipment: Equipment) -> List<Count> {
  claim every count in result { count <= equipment.buckets_per_shelf }

  var found = List<Count>()
  for count in counts {
    for extra in 0..=min(overshoot, equipment.buckets_per_shelf - count) {
      found.push_unique(count + extra)
    }
  }

  found.sorted()
}

// Returns the numbers of the shipment's tallest buckets that lower a shelf which one of its orders
// would have by itself. It adds those at which another line takes its turn, since a jump may come
// in there.
fn orders_lowering_counts(allowance: Allowance, equipment: Equipment) -> List<Count> {
  orders = by_order(allowance.shipment.lines)
  var counts: List<Count> = [1], taken_from = Map<OrderId, Int>(), done = 0
  for run in allowance.moving_order() {
    if done >= equipment.buckets_per_shelf { break }

    edit taken = taken_from.get_or_insert(run.item, 0)
    for count in lowering_counts(buckets_by_length(orders[run.item]), equipment) {
      if taken < count <= taken + run.count { counts.push(done + count - taken) }
    }

    taken += run.count
    done += run.count
    counts.push(done)
  }

  counts
}

// The fewest of the tallest buckets, up to a shelf's worth, that save a trolley if they're spread
// over the orders. Returns none too if the usual stacking is sure to do as well.
fn fewest_when_spread(allowance: Allowance, load: Load, equipment: Equipment) -> Int? {
  if load.shelf_count() <= max_rearranged_shelves { return none }

  max_trolleys = load.trolley_count() - 1
  shipment = allowance.shipment
  by_length = shipment.lines.group_by(line => line.product.length_cm)
  var quotas = List<Quota>(), left: Int = equipment.buckets_per_shelf
  for length_cm in reverse by_length.keys().sorted() {
    part = shipment.with_lines(by_length[length_cm])
    buckets = min(Allowance(part, :fewer).spare_buckets(), left)
    if buckets == 0 { continue }

    quotas.push(Quota { length_cm, buckets })
    left -= buckets
    if fewest_to_take_off(allowance, quotas, equipment, max_trolleys) is some(count) {
      return count
    }
  }

  none
}
