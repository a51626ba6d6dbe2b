// Runs both commands on drawn sheets, reads their reports back, and checks those against the sheets
// and against each other.
import server/scenarios
import ./drawn_sheets { DrawnSheets, Sheets, is_fixed, is_tolerated }
import ./main { output_of }
import ./printed_list { PrintedBucket, PrintedLoad, PrintedShelf, numbers_in, read_list }
import ./printed_plan { PlannedLoad, PrintedSuggestion, Table, read_plan }
import ./stacking_model { fewest_by_hand }

fn expect_sound_shelf(shelf: PrintedShelf, sheets: Sheets) {
  expect 1 <= shelf.buckets.size <= sheets.buckets_per_shelf

  var tallest = sheets.bucket_height_cm
  for bucket in shelf.buckets {
    flower = sheets.flower(bucket.product)
    expect 1 <= bucket.bunches <= flower.bunches_per_bucket
    expect bucket.stems == bucket.bunches * flower.stems_per_bunch
    tallest = max(tallest, flower.length_cm)
  }

  expect shelf.height_cm == tallest + sheets.clearance_cm
}

// The line that says where an order is, as the trolleys above it have it.
fn whereabouts(order: Str, load: PrintedLoad) -> Text {
  var stems = 0, buckets = 0, numbers = List<Int>()
  for at, trolley in load.trolleys {
    for bucket in trolley.shelves.flat_map(shelf => copy shelf.buckets) {
      if not bucket.product.starts_with("{order}: ") { continue }
      stems += bucket.stems
      buckets += 1
      numbers.push_unique(at + 1)
    }
  }

  var places = if numbers.size == 1 { "trolley " } else { "trolleys " }
  for at, number in numbers {
    if not numbers.has(number - 1) {
      places.add(if at == 0 { "{number}" } else { ", {number}" })
    } else if not numbers.has(number + 1) {
      places.add("-{number}")
    }
  }

  "order {order}: {stems.with_noun("stem")} in {buckets.with_noun("bucket")}, on {places}."
}

// The printed list has the confirmed order's stems, and can be loaded as it says.
fn expect_sound_load(load: PrintedLoad, sheets: Sheets) {
  expect load.stems() == sheets.stems_of(load.id)
  expect load.in_all
    == [load.stems().values().sum(), load.buckets().size, load.trolleys.size].list()
  expect sheets.rows.all(row => row.load() != load.id or row.buyer == load.buyer)

  orders = if load.id.starts_with("shipment ") { sheets.orders_in(load.id) } else { [] }
  expect load.orders == orders.map(order => whereabouts(order, load))

  for trolley in load.trolleys {
    expect trolley.limit_cm == sheets.trolley_height_cm
    expect trolley.height_cm == trolley.shelves.sum(shelf => shelf.height_cm)
    expect 0 < trolley.height_cm <= sheets.trolley_height_cm
    expect trolley.shelves.map(shelf => -shelf.height_cm).is_sorted()
    for shelf in trolley.shelves { expect_sound_shelf(shelf, sheets) }
  }
}

test "the printed loading list carries the stems on the sheet" (drawn: DrawnSheets) with scenarios {
  sheets = drawn.sheets()
  loads = read_list(output_of("load", sheets.files()))
  expect loads.map(load => load.id) == sheets.loads()
  for load in loads { expect_sound_load(load, sheets) }
}

// The counts of trolleys, shelves and buckets on a loading list.
fn containers_on(load: PrintedLoad) -> List<Int> {
  [load.trolleys.size, load.shelves().size, load.buckets().size]
}

fn deposit_on(load: PrintedLoad, sheets: Sheets) -> Int {
  counts = containers_on(load)
  counts[0] * sheets.rates[0] + counts[1] * sheets.rates[1] + counts[2] * sheets.rates[2]
}

fn loose_buckets_on(load: PrintedLoad, sheets: Sheets) -> Int {
  load.shelves()
    .map(shelf => shelf.buckets.size)
    .filter(count => count < sheets.buckets_per_shelf)
    .sum()
}

fn stems_bunches_and_buckets(buckets: [PrintedBucket]) -> List<Int> {
  [buckets.sum(bucket => bucket.stems), buckets.sum(bucket => bucket.bunches), buckets.size]
}

fn expect_plan_for(planned: PlannedLoad, load: PrintedLoad, sheets: Sheets) {
  var products = Table()
  for name, buckets in load.buckets().group_by(bucket => bucket.product) {
    products[name] = stems_bunches_and_buckets(buckets)
  }

  products["Total"] = stems_bunches_and_buckets(load.buckets())
  expect planned.products == products
  expect planned.products.keys() == sheets.stems_of(load.id).keys() + ["Total"]

  var returnable = Table()
  for at, name in ["Trolleys", "Shelves", "Buckets"] {
    count = containers_on(load)[at]
    returnable[name] = [count, sheets.rates[at], count * sheets.rates[at]]
  }

  returnable["Total"] = [deposit_on(load, sheets)]
  expect planned.returnable == returnable

  last = load.trolleys[load.trolleys.size - 1]
  expect planned.last_trolley == [last.shelves.size, last.height_cm, last.limit_cm].list()
  expect planned.loose_buckets == loose_buckets_on(load, sheets)
}

// The orders' invoices charge for just what's on the loading list, each by its own buckets there.
fn expect_shares_for(planned: PlannedLoad, load: PrintedLoad, sheets: Sheets) {
  orders = sheets.orders_in(load.id)
  if orders.size == 1 {
    expect planned.shares.is_empty()
    return
  }

  expect planned.shares.keys() == orders
  deposit = deposit_on(load, sheets)
  expect planned.shares.values().sum(row => row[1]) == deposit

  whole = load.buckets().size
  for order, row in planned.shares {
    [buckets, share] = row else panic("a share's row has two numbers")
    expect buckets == load.buckets().count(bucket => bucket.product.starts_with("{order}: "))
    expect (share * whole - deposit * buckets).abs() < whole
    expect planned.shares.all((_, other) => buckets <= other[0] or share >= other[1])
  }
}

test "the plan counts and charges for what's on the loading list" (drawn: DrawnSheets)
    with scenarios {
  sheets = drawn.sheets()
  plan = read_plan(output_of("plan", sheets.files()))
  expect plan.loads.map(planned => planned.id) == sheets.loads()

  var summary = Table()
  for at, load in read_list(output_of("load", sheets.files())) {
    expect_plan_for(plan.loads[at], load, sheets)
    expect_shares_for(plan.loads[at], load, sheets)
    summary[load.id] = [load.stems().values().sum()].list()
      + containers_on(load)
      + [loose_buckets_on(load, sheets), deposit_on(load, sheets)]
  }

  rows = summary.values()
  summary["total"] = List.filled_by(6, column => rows.sum(row => row[column]))
  expect plan.summary == summary
}

// Whether the plan has to warn is judged from the loading list. If it doesn't, then either the
// shelves are too high together for one trolley fewer, or trial and error finds no better stacking.
test "a load that takes more trolleys than it needs has a warning" (drawn: DrawnSheets)
    with scenarios {
  sheets = drawn.sheets()
  plan = read_plan(output_of("plan", sheets.files()))
  for at, load in read_list(output_of("load", sheets.files())) {
    heights = load.shelves().map(shelf => shelf.height_cm).sorted().reversed()
    capacity = sheets.trolley_height_cm
    if plan.loads[at].may_do is some(fewer) {
      expect heights.size > 24 and fewer < load.trolleys.size
      expect (fewer - 1) * capacity < heights.sum() <= fewer * capacity
    } else if heights.sum() <= (load.trolleys.size - 1) * capacity {
      expect heights.size <= 24
      expect fewest_by_hand(heights, capacity).max() == load.trolleys.size - 1
    }
  }
}

test "a shipment says what its orders take apart, and takes no more trolleys" (drawn: DrawnSheets)
    with scenarios {
  sheets = drawn.sheets()
  plan = read_plan(output_of("plan", sheets.files()))
  alone = read_list(output_of("load", sheets.apart().files()))
  for planned in plan.loads {
    loads = alone.filter(load => sheets.orders_in(planned.id).has(load.id))
    trolleys = loads.sum(load => load.trolleys.size)
    expect planned.returnable["Trolleys"][0] <= trolleys
    expect planned.apart
      == if loads.size == 1 {
        List<Int>()
      } else {
        [trolleys, loads.sum(load => deposit_on(load, sheets))].list()
      }
  }
}

test "the plan checks just the products that are confirmed outside the tolerance" (
  drawn: DrawnSheets,
) with scenarios {
  sheets = drawn.sheets()
  for planned in read_plan(output_of("plan", sheets.files())).loads {
    var outside = sheets.stems_of(planned.id)
    outside.retain(
      (product, stems) => not is_tolerated(stems, sheets.rows_for(planned.id, product))
    )
    expect planned.checks.size == outside.size
    for at, product in outside.keys() {
      stems = outside[product].with_noun("stem")
      ordered = sheets.rows_for(planned.id, product).sum(row => row.ordered_stems)
      name = if product.contains(": ") { "in order {product.replace(":", ",")}" } else { product }
      expect planned.checks[at].replace("order A-", "order a-")
        .starts_with("Check: {name} is confirmed as {stems}, outside ")
      expect planned.checks[at].ends_with("% tolerance of the {ordered.with_commas()} ordered.")
    }
  }
}

// Returns the sheets with the suggestion confirmed, which the buyer's tolerance has to allow.
fn confirmed(suggestion: PrintedSuggestion, id: Str, sheets: Sheets) -> Sheets {
  var changed = copy sheets
  for product, numbers in suggestion.changes {
    [stems, suggested, change, ..] = numbers else panic("a change starts with three numbers")
    expect sheets.stems_of(id).get(product) == stems
    expect change == suggested - stems and change != 0 and suggested > 0

    // Whoever confirms it is told how many rows share the stems, unless there's just one.
    rows = sheets.rows_for(id, product)
    expect numbers[3..] == [rows.size].filter(count => count > 1)
    expect not is_fixed(rows) and is_tolerated(suggested, rows)

    changed.confirm(id, product, suggested)
  }

  changed
}

fn load_of(id: Str, sheets: Sheets) -> PrintedLoad {
  read_list(output_of("load", sheets.files())).first_where(load => load.id == id)
    else panic("{id} is missing")
}

fn expect_promise_kept(suggestion: PrintedSuggestion, id: Str, sheets: Sheets) {
  before = load_of(id, sheets)
  changed = confirmed(suggestion, id, sheets)
  after = load_of(id, changed)
  expect_sound_load(after, changed)
  expect after.trolleys.size == suggestion.trolleys
  expect after.trolleys.size <= before.trolleys.size == suggestion.trolleys_before
  expect deposit_on(after, sheets) == suggestion.deposit

  summary = read_plan(output_of("plan", changed.files())).summary[id]
  expect summary[1] == suggestion.trolleys and summary[5] == suggestion.deposit

  buckets_saved = before.buckets().size - after.buckets().size
  shelves_saved = before.shelves().size - after.shelves().size
  loose = loose_buckets_on(after, sheets)
  match suggestion.action {
    "drop the last shelf by taking off" =>
      expect buckets_saved == suggestion.buckets and shelves_saved == 1 and loose == 0
    "drop the last trolley by taking off" =>
      expect buckets_saved == suggestion.buckets and after.trolleys.size < before.trolleys.size
    "fill the last shelf by adding" =>
      expect buckets_saved == -suggestion.buckets and shelves_saved == 0 and loose == 0
    else => panic("{suggestion.action} is no known action")
  }
}

test "a confirmed suggestion takes the trolleys and the deposit that it promised" (
  drawn: DrawnSheets,
) with scenarios {
  sheets = drawn.sheets()
  for planned in read_plan(output_of("plan", sheets.files())).loads {
    for suggestion in planned.suggestions { expect_promise_kept(suggestion, planned.id, sheets) }
  }
}

// Whether the buckets that this line of the plan names can be moved, on the terms that it states.
fn can_be_moved(dead_end: Str, id: Str, sheets: Sheets) -> Bool {
  wanted = numbers_in(dead_end)[0]
  sign = if dead_end.contains("taking off") { -1 } else { 1 }
  var totals = Set.of([0])
  for product, stems in sheets.stems_of(id) {
    rows = sheets.rows_for(id, product)
    if is_fixed(rows) and dead_end.contains("confirmed stems") { continue }

    per_bunch = rows[0].flower.stems_per_bunch
    per_bucket = rows[0].flower.bunches_per_bucket * per_bunch
    step = if dead_end.contains("full bucket") { per_bucket } else { per_bunch }
    earlier = totals.keys()
    for steps in 1..=wanted * per_bucket / step {
      after = stems + sign * steps * step
      if after <= 0 or not is_tolerated(after, rows) { continue }

      // Only whole buckets are taken off, with or without the part-filled one.
      if sign < 0 and after % per_bucket != 0 and (stems - after) % per_bucket != 0 { continue }
      moved = (after.ceil_div(per_bucket) - stems.ceil_div(per_bucket)).abs()
      totals.extend(earlier.map(total => total + moved))
    }
  }

  totals.has(wanted)
}

test "where the plan finds no way, there's none on the terms that it states" (drawn: DrawnSheets)
    with scenarios {
  // Everything fits on one trolley, so that only the quantities can be in the way.
  sheets = Sheets { ..drawn.sheets(), trolley_height_cm: 1_000_000_000 }
  for planned in read_plan(output_of("plan", sheets.files())).loads {
    for dead_end in planned.dead_ends {
      expect not can_be_moved(dead_end, planned.id, sheets)
      expect dead_end.contains("without changing confirmed stems")
        == sheets.stems_of(planned.id)
          .any((product, _) => is_fixed(sheets.rows_for(planned.id, product)))
    }
  }
}
