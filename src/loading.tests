import ./samples {
  Bunches, DrawnEquipment, DrawnTightOrder, DrawnLine, flowers, in_order, lines_of, one_by_one,
  small_trolley, tight_orders,
}
import ./stacking_model { fewest_by_hand }

// The height of each shelf on each trolley.
fn heights(lines: [Line]) -> Text {
  trolleys = one_by_one(Load(lines, small_trolley).trolleys)
  "{trolleys.map(trolley => one_by_one(trolley).map(shelf => shelf.height_cm))}"
}

test "taller flowers leave room for fewer shelves" {
  expect heights([flowers(40, 80)]) == "[[50, 50, 50, 50]]"
  expect heights([flowers(90, 80)]) == "[[100, 100], [100, 100]]"
  expect heights([flowers(91, 40)]) == "[[101], [101]]"
}

test "the tallest bucket sets a shelf's height" {
  expect heights([flowers(40, 35), flowers(70, 5)]) == "[[80, 50]]"
}

test "a short stem still needs its bucket's height" { expect heights([flowers(15, 1)]) == "[[40]]" }

test "a short shelf goes in the gap on an earlier trolley" {
  expect heights([flowers(100, 40), flowers(70, 40)]) == "[[110, 80], [110, 80]]"
}

test "left-over bunches of two products don't share a bucket" {
  expect Load([flowers(40, 1), flowers(50, 1)], small_trolley).bucket_count() == 2
}

test "two orders share a shelf but not a bucket, and the earlier order goes first" {
  lines = [
    in_order("B", flowers(40, 6)),
    in_order("A", flowers(40, 1)),
    in_order("A", flowers(50, 1)),
  ]
  [shelf] = Load(lines, small_trolley).last_trolley() else panic("four buckets take one shelf")
  expect as_model(shelf.item)
      .map(bucket => "{bucket.order}: {bucket.bunches} x {bucket.length_cm}")
      .join(", ")
    == "A: 1 x 50, B: 5 x 40, B: 1 x 40, A: 1 x 40"
}

test "a trolley carries flowers up to its height, less the clearance" {
  expect small_trolley.can_carry(flowers(190, 1).product)
  expect not small_trolley.can_carry(flowers(each(191, Int.max_value()), 1).product)
}

// The model handles one bunch, bucket and shelf at a time, as a packer would.
data ModelBucket { order: Text, variety: Text, length_cm: Int, bunches: Int }

fn model_height(shelf: [ModelBucket], equipment: Equipment) -> Int {
  max(shelf[0].length_cm, equipment.bucket_height_cm) + equipment.shelf_clearance_cm
}

type ModelShelf = List<ModelBucket>

fn model_shelves(lines: [Line], equipment: Equipment) -> List<ModelShelf> {
  var buckets = List<ModelBucket>()
  for line in lines.sorted_by(line => -line.product.length_cm) {
    product = line.product
    for bunch in 0..line.bunches {
      if bunch % product.bunches_per_bucket == 0 {
        buckets.push(ModelBucket {
          order: line.order,
          variety: product.variety,
          length_cm: product.length_cm,
          bunches: 0,
        })
      }

      buckets[buckets.size - 1].bunches += 1
    }
  }

  buckets.chunks(equipment.buckets_per_shelf).map(shelf => copy shelf)
}

fn model_stack(shelves: [ModelShelf], equipment: Equipment) -> List<List<ModelShelf>> {
  var trolleys = List<List<ModelShelf>>()
  if shelves.size <= 24 {
    shelf_heights = shelves.map(shelf => model_height(shelf, equipment))
    for at, place in fewest_by_hand(shelf_heights, equipment.trolley_height_cm) {
      if place == trolleys.size { trolleys.push([]) }
      trolleys[place].push(copy shelves[at])
    }

    return trolleys
  }

  for shelf in shelves {
    fits = trolleys.find_where(
      held => held.sum(other => model_height(other, equipment)) + model_height(shelf, equipment)
        <= equipment.trolley_height_cm
    )
    if fits is some(at) { trolleys[at].push(copy shelf) } else { trolleys.push([copy shelf]) }
  }

  trolleys
}

fn model_apart(lines: [Line], equipment: Equipment) -> List<List<ModelShelf>> {
  Set.of(lines.map(line => line.order))
    .keys()
    .flat_map(
      order => model_stack(
        model_shelves(lines.filter(line => line.order == order), equipment),
        equipment,
      )
    )
}

fn model_load(lines: [Line], equipment: Equipment) -> List<List<ModelShelf>> {
  shelves = model_shelves(lines, equipment)
  usual = model_stack(shelves, equipment)
  apart = model_apart(lines, equipment)
  if shelves.size <= 24 or usual.size <= apart.size { return usual }

  // As README.md says, each shelf takes the first free place that's high enough.
  var free = copy apart, trolleys = List.filled(apart.size, List<ModelShelf>())
  for shelf in shelves {
    height = model_height(shelf, equipment)
    at = free.find_where(places => places.size > 0 and model_height(places[0], equipment) >= height)
      else panic("every shelf has a place")
    _ = free[at].remove(0)
    trolleys[at].push(shelf)
  }

  trolleys.filter(trolley => trolley.size > 0)
}

fn as_model(shelf: Shelf) -> List<ModelBucket> {
  one_by_one(shelf.buckets).map(bucket => ModelBucket {
    order: bucket.order,
    variety: bucket.product.variety,
    length_cm: bucket.product.length_cm,
    bunches: bucket.bunches,
  })
}

fn expect_packers_load(lines: [Line], equipment: Equipment) {
  load = Load(lines, equipment)
  expected = model_load(lines, equipment)
  expect one_by_one(load.trolleys).map(trolley => one_by_one(trolley).map(shelf => as_model(shelf)))
    == expected

  shelves = expected.flat_map(trolley => copy trolley)
  expect load.trolley_count() == expected.size
  expect load.trolley_count()
    <= Load.apart(lines, equipment).trolley_count()
    == model_apart(lines, equipment).size
  expect load.shelf_count() == shelves.size
  expect load.bucket_count() == shelves.sum(shelf => shelf.size)
  expect load.bucket_count() == lines.sum(line => line.buckets())
  expect load.loose_buckets(equipment)
    == shelves.filter(shelf => shelf.size < equipment.buckets_per_shelf).sum(shelf => shelf.size)
}

test "a load matches a packer's, bunch by bunch" (
  drawn: List<DrawnLine>,
  drawn_equipment: DrawnEquipment,
) {
  lines = lines_of(drawn)
  expect_packers_load(lines, drawn_equipment.for_lines(lines))
}

// Two to four shelves of these lengths fill a trolley, so it often matters how they're stacked.
type AwkwardLength = Int where 35 <= it <= 80

test "a load of up to 24 awkward shelves matches a packer's" (
  drawn: [(AwkwardLength, Bunches); 4],
) {
  expect_packers_load(drawn.map(((length, bunches)) => flowers(length, 2 * bunches)), small_trolley)
}

test "a shipment's load matches a packer's" (
  drawn: [List<DrawnLine>; 3],
  drawn_equipment: DrawnEquipment,
) {
  lines = [0, 1, 2].flat_map(at => lines_of(drawn[at]).map(line => in_order("{at}", line)))
  expect_packers_load(lines, drawn_equipment.for_lines(lines))
}

test "a shipment of orders that stack well apart matches a packer's" (drawn: [DrawnTightOrder; 5]) {
  expect_packers_load(tight_orders(drawn), small_trolley)
}

test "a huge shipment is restacked without counting out its shelves" {
  // Apart, A's trolleys have shelves of 110, 45 and 45 cm, and B's four of 50. Together, a shelf of
  // 50 cm would take the first room beside each of 110, and leave 40 cm unused.
  many = 1_000_000_000_000
  lines = [flowers(100, 20 * many), flowers(35, 40 * many), in_order("B", flowers(40, 80 * many))]
  trolleys = Load(lines, small_trolley).trolleys
  expect trolleys
      .map(lot => "{lot.count} x {one_by_one(lot.item).map(shelf => shelf.height_cm)}")
      .join(", ")
    == "{many} x [110, 45, 45], {many} x [50, 50, 50, 50]"
}
