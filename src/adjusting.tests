import ./adjusting_model { bucket_count, every_change }
import ./buyers { Percent }
import ./orders { Confirmation }
import ./samples {
  DrawnLine, Drift, Few, NarrowTolerance, flowers, lines_of, order_of, rounded, rounded_lines_of,
}

fn bunches_after(
  order: Shipment,
  direction: Direction,
  buckets: Count,
  preference: Preference = :fewest_stems,
) -> Text {
  lines = Allowance(order, direction).adjust(buckets, preference) else return "refused"
  "{lines.map(line => line.bunches)}"
}

test "a change may reach the tolerance, but not pass it" {
  expect bunches_after(order_of(10, [flowers(50, 50)]), :fewer, 1) == "[45]"
  expect bunches_after(order_of(10, [flowers(50, 50)]), :more, 1) == "[55]"
  expect bunches_after(order_of(9.99, [flowers(50, 50)]), each(Direction.all), 1) == "refused"
}

test "part-filled buckets go first, from as many lines as it takes" {
  expect bunches_after(order_of(10, [flowers(90, 50), flowers(50, 22), flowers(40, 11)]), :fewer, 2)
    == "[50, 20, 10]"
}

test "for low shelves, the tallest go and the shortest are added" {
  order = order_of(20, [flowers(50, 51), flowers(90, 50), flowers(40, 50)])
  expect bunches_after(order, :fewer, 1, :lowest_shelves) == "[51, 45, 50]"
  expect bunches_after(order, :more, 1, :lowest_shelves) == "[51, 50, 55]"
}

test "a fixed line is left alone" {
  confirmation = each(Confirmation.exact, Confirmation.changed)
  order = order_of(50, [Line { ..flowers(50, 51), confirmation }, flowers(90, 50)])
  expect bunches_after(order, :fewer, 1) == "[51, 45]"
}

test "a rounded line changes from its confirmed stems, within the tolerance of the ordered ones" {
  expect bunches_after(order_of(10, [rounded(flowers(50, 50), 499)]), :fewer, 1) == "[45]"
  expect bunches_after(order_of(10, [rounded(flowers(50, 50), 499)]), :more, 1) == "refused"
  expect bunches_after(order_of(10, [rounded(flowers(50, 50), 501)]), :fewer, 1) == "refused"
  expect bunches_after(order_of(10, [rounded(flowers(50, 50), 501)]), :more, 1) == "[55]"
}

test "a line that was rounded out of the tolerance may stay as it is" {
  expect bunches_after(order_of(10, [rounded(flowers(50, 1), 5), flowers(90, 50)]), :fewer, 1)
    == "[1, 45]"
}

test "a line that was rounded down may gain a bucket that's larger than itself" {
  expect bunches_after(order_of(100, [rounded(flowers(50, 4), 45)]), :more, 1) == "[9]"
}

test "a line that's several buckets outside the tolerance moves all of them, or none" {
  // Only 500 or 450 stems are within 10% of 480.
  order = order_of(10, [rounded(flowers(50, 56), 480), flowers(90, 50)])
  expect [1, 2, 3, 4, 5].map(buckets => bunches_after(order, :fewer, buckets)).join(" ")
    == "[56, 45] [50, 50] [50, 45] [45, 45] refused"
}

test "the part-filled bucket stays only where just the full ones end within the tolerance" {
  // From 520 stems, one bucket fewer is 500 or 470, and two are 450 or 420.
  order = order_of(5, [rounded(flowers(50, 52), 460)])
  expect [1, 2, 3].map(buckets => bunches_after(order, :fewer, buckets)).join(" ")
    == "[47] [45] refused"
  expect bunches_after(order_of(5, [rounded(flowers(50, 52), 485)]), :fewer, 1) == "[50]"
  expect bunches_after(order_of(0, [rounded(flowers(50, 52), 420)]), :fewer, 2) == "[42]"
}

test "a smaller jump is passed over if only a larger one moves the right number of buckets" {
  order = order_of(1, [rounded(flowers(50, 40), 501), rounded(flowers(90, 35), 501)])
  expect bunches_after(order, :more, 3, each(Preference.all)) == "[40, 50]"
  expect bunches_after(order, :more, 4, each(Preference.all)) == "refused"
  expect bunches_after(order, :more, 5, each(Preference.all)) == "[50, 50]"
}

test "no line gains more stems than can be counted" {
  bunch = 2_000_000_000_000_000_000
  product = Product {
    variety: "Rose",
    length_cm: 50,
    stems_per_bunch: bunch,
    bunches_per_bucket: 1,
  }

  order = order_of(100, [rounded(Line { ..flowers(50, 2), product }, 4 * bunch - 2)])
  expect bunches_after(order, :more, 2) == "[4]"
  expect bunches_after(order, :more, 3) == "refused"
}

test "no line is canceled" {
  expect bunches_after(order_of(100, [flowers(50, 5)]), :fewer, 1) == "refused"
}

// Tries every quantity of every line, and returns the fewest stems that a change can be made with.
fn least_change(lines: [Line], tolerance: Percent, buckets: Int) -> Int? {
  var best = Map.of_pairs([(0, 0)])  // from the change in buckets to the change in stems
  for line in lines {
    var next = Map<Int, Int>()
    for bunches in 1..=2 * line.bunches {
      change = bunches - line.bunches
      if change * buckets < 0 or change.abs() * 10_000 > line.bunches * tolerance.units { continue }
      if change > 0 and change % line.product.bunches_per_bucket != 0 { continue }
      for so_far, stems in best {
        key = so_far + bucket_count(line, bunches) - bucket_count(line, line.bunches)
        if key.abs() > buckets.abs() { continue }
        total = stems + change.abs() * line.product.stems_per_bunch
        next[key] = min(total, next.get(key) else total)
      }
    }

    best = next
  }

  best.get(buckets)
}

test "a change is found if there is one, and moves the fewest stems" (
  drawn: List<DrawnLine>,
  tolerance: Percent,
  direction: Direction,
  buckets: Few,
  preference: Preference,
) {
  ordered = lines_of(drawn)
  wanted = if direction is :fewer { -buckets } else { buckets }
  least = least_change(ordered, tolerance, wanted)
  lines = Allowance(order_of(tolerance, ordered), direction).adjust(buckets, preference) else {
    expect least is none
    return
  }

  expect lines.sum(line => bucket_count(line, line.bunches))
    == ordered.sum(line => bucket_count(line, line.bunches)) + wanted
  stems = (lines.sum(line => line.stems()) - ordered.sum(line => line.stems())).abs()
  if preference is :fewest_stems { expect least == stems }
}

test "with rounded lines, a change is found if there is one, and is the preferred one" (
  drawn: [(DrawnLine, Drift); 4],
  tolerance: NarrowTolerance,
) {
  order = order_of(tolerance, rounded_lines_of(drawn))
  for direction in Direction.all {
    for buckets in 1..=6 {
      changes = every_change(order, direction, buckets)
      fewest = changes.min_by(change => (change.stems, change.lengths))
      lowest = changes.min_by(change => (change.lengths, change.stems))
      expect bunches_after(order, direction, buckets, :fewest_stems)
        == (fewest.map(change => "{change.bunches}") else "refused")
      expect bunches_after(order, direction, buckets, :lowest_shelves)
        == (lowest.map(change => "{change.bunches}") else "refused")
    }
  }
}
