import ./adjusting { Allowance, Direction, Preference }
import ./adjusting_model { Tried, every_change }
import ./buyers { Percent }
import ./orders { Line }
import ./products { Product }
import ./samples {
  DrawnEquipment, DrawnLine, DrawnTightOrder, Drift, NarrowTolerance, flowers, in_order, lines_of,
  order_of, rounded, rounded_lines_of, shipment_of, small_trolley, tight_orders,
}

// Each goal, with the bunches that are suggested for each line and the trolleys that they take.
fn advice_for(tolerance: Percent, lines: [Line]) -> Text {
  advise(order_of(tolerance, lines), small_trolley)
    .map(advice => {
      suggestion = advice.suggestion else return "{advice.goal.name}: no way"
      "{advice.goal.name}: {suggestion.lines.map(line => line.bunches)} on {suggestion.load.trolley_count()}"
    })
    .join(", ")
}

test "one bucket too many can be dropped, or its shelf filled" {
  expect advice_for(40, [flowers(90, 41)]) == "drop_shelf: [40] on 1, fill_shelf: [56] on 2"
  expect advice_for(3, [flowers(90, 41)]) == "drop_shelf: [40] on 1, fill_shelf: no way"
  expect advice_for(0, [flowers(90, 41)]) == "drop_shelf: no way, fill_shelf: no way"
}

test "full shelves need no advice, unless one has a trolley to itself" {
  expect advice_for(50, [flowers(90, each(20, 40, 80))]) == ""
  expect advice_for(50, [flowers(90, 60)]) == "drop_trolley: [40] on 1"
}

test "an order's only shelf is never dropped" {
  expect advice_for(100, [flowers(90, 15)]) == "fill_shelf: [20] on 1"
}

test "a lone full shelf is dropped when the loose buckets are on an earlier trolley" {
  expect advice_for(40, [flowers(70, 60), flowers(30, 5)])
    == "drop_shelf: [55, 5] on 2, drop_trolley: [40, 5] on 1, fill_shelf: [75, 5] on 2"
}

test "a lone full shelf is left alone if dropping the loose buckets saves its trolley" {
  expect advice_for(25, [flowers(100, 25), flowers(40, 16)])
    == "drop_shelf: [20, 16] on 1, fill_shelf: no way"
}

test "a trolley is saved by taking off the one tall bucket that makes a shelf high" {
  // Without the fifth tall bucket, the second shelf is 50 cm high, and not 110.
  expect advice_for(5, [flowers(100, 21), flowers(40, each(10, 15))])
    .contains("drop_trolley: [20, ")
}

test "a trolley is saved by taking off more than the loose buckets" {
  // The loose bucket is a short one, and the shelf before it is high for the sake of two tall ones.
  expect advice_for(25, [flowers(100, 26), flowers(40, 15)])
    == "drop_shelf: [25, 15] on 2, drop_trolley: [20, 15] on 1, fill_shelf: no way"
}

test "a trolley is saved by a rounded line that has to lose more than the loose bucket" {
  // One bucket fewer is 400 or 360 stems, and both are more than 5% above the 340 ordered.
  expect advice_for(5, [rounded(flowers(90, 41), 340)])
    == "drop_shelf: no way, drop_trolley: [35] on 1, fill_shelf: no way"
}

test "a shelf is dropped by a full bucket where the loose one isn't enough" {
  // Without the loose bucket, 400 stems would still be more than 5% above the 360 ordered.
  expect advice_for(5, [rounded(flowers(90, 41), 360)])
    == "drop_shelf: [36] on 1, fill_shelf: no way"
}

test "a larger change is chosen if it saves a trolley" {
  // The smallest change is the short line's one left-over bunch, but that leaves two tall shelves.
  expect advice_for(25, [flowers(100, 25), flowers(40, 16)])
    .starts_with("drop_shelf: [20, 16] on 1")
}

test "the smallest change is chosen if a larger one saves no more trolleys" {
  expect advice_for(25, [flowers(90, 25), flowers(40, 16)]).starts_with("drop_shelf: [25, 15] on 1")
}

test "a shelf isn't filled with flowers so tall that they need another trolley" {
  expect advice_for(25, [flowers(100, 20), flowers(40, 15)]).ends_with("fill_shelf: no way")
  expect advice_for(34, [flowers(100, 20), flowers(40, 15)]).ends_with("fill_shelf: [20, 20] on 1")
}

test "a suggestion does what it says" (
  first: DrawnLine,
  rest: List<DrawnLine>,
  tolerance: Percent,
  drawn_equipment: DrawnEquipment,
) {
  order = order_of(tolerance, lines_of([first].list() + rest))
  equipment = drawn_equipment.for_lines(order.lines)
  before = Load(order.lines, equipment)
  for advice in advise(order, equipment) {
    suggestion = advice.suggestion else continue
    after = Load(suggestion.lines, equipment)
    expect (after.bucket_count() - before.bucket_count()).abs() == advice.buckets
    match advice.goal {
      :drop_shelf => expect after.shelf_count() == before.shelf_count() - 1
        and after.loose_buckets(equipment) == 0
      :drop_trolley => expect after.trolley_count() < before.trolley_count()
      :fill_shelf =>
        expect after.shelf_count() == before.shelf_count() and after.loose_buckets(equipment) == 0
    }
  }
}

test "a change that's found is suggested: the smallest, unless the other takes fewer trolleys" (
  first: DrawnLine,
  rest: List<DrawnLine>,
  tolerance: Percent,
  drawn_equipment: DrawnEquipment,
) {
  order = order_of(tolerance, lines_of([first].list() + rest))
  equipment = drawn_equipment.for_lines(order.lines)
  before = Load(order.lines, equipment).trolley_count()
  for advice in advise(order, equipment) {
    limit = if advice.goal is :drop_trolley { before - 1 } else { before }
    changes = [Preference.fewest_stems, Preference.lowest_shelves]
      .filter_map(
        preference => Allowance(order, advice.goal.direction).adjust(advice.buckets, preference)
      )
      .filter(lines => Load(lines, equipment).trolley_count() <= limit)
    expect advice.suggestion?.lines
      == changes.min_by(lines => Load(lines, equipment).trolley_count())
  }
}

// Takes off the tallest bucket that the buyer allows, one at a time and up to a shelf's worth.
// Returns how many are off when a trolley is first saved.
fn buckets_off_by_hand(order: Shipment, equipment: Equipment) -> Int? {
  trolleys = Load(order.lines, equipment).trolley_count()
  var lines = copy order.lines
  for taken in 1..=equipment.buckets_per_shelf {
    var allowed = List<(Int, Int, Int, Int)>()
    for at, line in lines {
      ordered = order.lines[at].bunches
      bunches = (line.bunches - 1) % line.product.bunches_per_bucket + 1
      left = line.bunches - bunches
      if left > 0 and (ordered - left) * 10_000 <= ordered * order.buyer.tolerance.units {
        allowed.push((-line.product.length_cm, bunches * line.product.stems_per_bunch, at, left))
      }
    }

    (_, _, at, left) = try allowed.min()
    lines[at].bunches = left
    if Load(lines, equipment).trolley_count() < trolleys { return taken }
  }

  none
}

test "no trolley leaves unremarked that a few of the tallest buckets would save" (
  first: DrawnLine,
  rest: List<DrawnLine>,
  tolerance: Percent,
  drawn_equipment: DrawnEquipment,
) {
  order = order_of(tolerance, lines_of([first].list() + rest))
  equipment = drawn_equipment.for_lines(order.lines)
  before = Load(order.lines, equipment).trolley_count()
  buckets = buckets_off_by_hand(order, equipment) else return
  expect advise(order, equipment).any(
    advice => advice.buckets <= buckets
      and advice.suggestion is some(suggestion)
      and suggestion.load.trolley_count() < before
  )
}

fn expect_no_count_skipped(shipment: Shipment, equipment: Equipment) {
  before = Load(shipment.lines, equipment).trolley_count()
  saving = advise(shipment, equipment).filter(
    advice => advice.suggestion is some(suggestion) and suggestion.load.trolley_count() < before
  )
  for buckets in 1..=equipment.buckets_per_shelf {
    lines = Allowance(shipment, :fewer).adjust(buckets, :lowest_shelves) else continue
    if Load(lines, equipment).trolley_count() < before {
      expect saving.any(advice => advice.buckets <= buckets)
    }
  }
}

test "with rounded lines, no number of the tallest buckets that would save a trolley is skipped" (
  drawn: [(DrawnLine, Drift); 2],
  tolerance: NarrowTolerance,
  drawn_equipment: DrawnEquipment,
) {
  order = order_of(tolerance, rounded_lines_of(drawn))
  expect_no_count_skipped(order, drawn_equipment.for_lines(order.lines))
}

test "a shipment's trolley is saved by a change that only lowers a shelf of one order apart" {
  // Apart, A takes 7 trolleys for the sake of one tall bucket, and B takes 6. Together, it would
  // take two buckets to lower a shelf, and the first trolley with room takes 14.
  lines = [
    flowers(70, 121),
    flowers(50, 235),
    in_order("B", flowers(70, 105)),
    in_order("B", flowers(50, 255)),
  ]
  expect advice_for(1, lines) == "drop_trolley: [120, 235, 105, 255] on 12"
}

fn drifted(take lines: List<Line>, drifts: [Drift?]) -> List<Line> {
  for at, drift in drifts {
    if drift is some(stems) {
      lines[at] = rounded(lines[at], lines[at].stems() - 3 * stems)
    }
  }

  lines
}

test "in a shipment, no number of the tallest buckets that would save a trolley is skipped" (
  drawn: [DrawnTightOrder; 4],
  drifts: [Drift?; 8],
  tolerance: NarrowTolerance,
) {
  expect_no_count_skipped(
    shipment_of(tolerance, drifted(tight_orders(drawn), drifts)),
    small_trolley,
  )
}

test "dropping a trolley changes no line that the rest of the suggestion can do without" (
  drawn: [DrawnTightOrder; 4],
  drifts: [Drift?; 8],
) {
  shipment = shipment_of(each(3, 6, 12), drifted(tight_orders(drawn), drifts))
  for advice in advise(shipment, small_trolley) {
    if advice.goal is not :drop_trolley { continue }
    suggestion = advice.suggestion else continue
    for at, line in shipment.lines {
      if suggestion.lines[at] == line { continue }
      var rest = copy suggestion.lines
      rest[at] = line
      expect Load(rest, small_trolley).trolley_count() > suggestion.load.trolley_count()
    }
  }
}

// Fewer trolleys rank first, then fewer stems, and then more of a change to an earlier line.
fn rank_of(lines: [Line], trolleys: Int, shipment: Shipment) -> (Int, Int, List<Int>) {
  changes =
    List.filled_by(lines.size, at => -(lines[at].stems() - shipment.lines[at].stems()).abs())
  (trolleys, -changes.sum(), changes)
}

// Tries every way to take off the tallest flowers or add the shortest, from whichever orders. Each
// is judged by the usual stacking or by its orders apart, whichever takes fewer trolleys.
fn best_by_hand(
  shipment: Shipment,
  direction: Direction,
  buckets: Int,
  equipment: Equipment,
) -> (Int, Int, List<Int>)? {
  changes = every_change(shipment, direction, buckets)
  lowest = try changes.min_by(change => copy change.lengths)
  changes
    .filter(change => change.lengths == lowest.lengths)
    .map(change => {
      lines = List.filled_by(change.bunches.size, at => Line {
        ..shipment.lines[at],
        bunches: change.bunches[at],
      })

      usual = Load(lines.map(line => in_order("all", line)), equipment).trolley_count()
      rank_of(lines, min(usual, Load.apart(lines, equipment).trolley_count()), shipment)
    })
    .min()
}

fn expect_no_order_overlooked(shipment: Shipment, equipment: Equipment) {
  before = Load(shipment.lines, equipment).trolley_count()
  found = advise(shipment, equipment)
  for advice in found {
    best = best_by_hand(shipment, advice.goal.direction, advice.buckets, equipment) else continue
    if best.0 > before or (best.0 == before and advice.goal is :drop_trolley) { continue }
    suggestion = advice.suggestion else panic("there's a way to {advice.goal.name}")
    expect suggestion.load.trolley_count() <= best.0

    // A change to other flowers is tried too, and wins if it does as well with no more stems.
    rank = rank_of(suggestion.lines, suggestion.load.trolley_count(), shipment)
    expect rank <= best
      or (rank.0, rank.1) == (best.0, best.1)
        and suggestion.lines
          == Allowance(shipment, advice.goal.direction).adjust(advice.buckets, :fewest_stems)
  }

  for buckets in 1..=equipment.buckets_per_shelf {
    if best_by_hand(shipment, :fewer, buckets, equipment) is some(best) and best.0 < before {
      expect found.any(
        advice => advice.buckets <= buckets
          and advice.suggestion is some(suggestion)
          and suggestion.load.trolley_count() < before
      )
    }
  }
}

test "every order's tallest or shortest flowers count for a suggestion" (
  drawn: [DrawnTightOrder; 4],
  drifts: [Drift?; 8]?,
) {
  lines = drifted(tight_orders(drawn), drifts else [none; 8])
  expect_no_order_overlooked(shipment_of(each(6, 15), lines), small_trolley)
}

test "another order's flowers are found, however many buckets a shelf holds" {
  // Apart, B takes a seventh trolley for the sake of a quarter of a shelf of tall flowers.
  bunches = each(20, 20_000_000_000)  // on a full shelf
  lines = [
    flowers(70, 6 * bunches),
    flowers(50, 12 * bunches),
    in_order("B", flowers(70, 6 * bunches + bunches / 4)),
    in_order("B", flowers(50, 12 * bunches - bunches / 4)),
  ]
  equipment = Equipment { ..small_trolley, buckets_per_shelf: bunches / 5 }
  [advice] = advise(shipment_of(10, lines), equipment) else panic("no bucket is loose")
  suggestion = advice.suggestion else panic("there's a way")
  expect advice.buckets == bunches / 20 and suggestion.lines[2].bunches == 6 * bunches
  expect suggestion.load.trolley_count() == 12
}

type Shelves = Int where 4 <= it <= 12
type ExtraBunches = Int where -12 <= it <= 45

// With this many places on a shelf, most counts of buckets are never tried.
test "every order's flowers count on wide shelves too" (
  drawn: [(Shelves, ExtraBunches, ExtraBunches); 3],
  tolerance: NarrowTolerance,
) {
  var lines = List<Line>()
  for at, (shelves, tall_extra, short_extra) in drawn {
    lines.push(in_order("{at}", flowers(70, 80 * (shelves / 2) + tall_extra)))
    lines.push(in_order("{at}", flowers(50, 80 * shelves + short_extra)))
  }

  expect_no_order_overlooked(shipment_of(tolerance, lines), Equipment {
    ..small_trolley,
    buckets_per_shelf: 16,
  })
}

type Small = Int where 6 <= it <= 24
type Step = Int where 0 <= it <= 3

// Such lines take a quota only in part, so that several lengths can be spread at once.
test "every order's flowers count where small lines of several lengths have to jump" (
  drawn: [DrawnTightOrder; 3],
  extras: [(Step, Small, Drift); 6],
  per_shelf: Step,
) {
  var lines = List<Line>()
  for at, line in tight_orders(drawn) {
    (step, bunches, drift) = extras[at]
    small = in_order(line.order, flowers([70, 50, 72, 48][step], bunches))
    lines.push(Line { ..line, bunches: line.bunches * 2, ordered_stems: line.ordered_stems * 2 })
    lines.push(
      rounded(
        Line { ..small, product: Product { ..small.product, variety: "Small {at}" } },
        max(small.stems() - 3 * drift, 1),
      )
    )
  }

  expect_no_order_overlooked(shipment_of(each(2, 6), lines), Equipment {
    ..small_trolley,
    trolley_height_cm: 204,
    buckets_per_shelf: 4 + per_shelf,
  })
}
