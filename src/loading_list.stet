// Writes the loading list: what goes on each shelf of each trolley.
import ./equipment { Equipment }
import ./loading { Load, Trolley, height_cm }
import ./orders { OrderId }
import ./product_table { Column, ProductTable }
import ./shipments { Shipment }

// Where to find one order of a shipment.
data Whereabouts { stems: Int = 0, buckets: Int = 0, trolleys: List<Run> = [] }

// Consecutive trolleys, by their numbers.
data Run { first: Int, last: Int }

pub fn loading_list(shipments: [Shipment], equipment: Equipment) -> Text {
  var sections = List<Text>()
  for shipment in shipments {
    load = Load(shipment.lines, equipment)
    sections.push(
      "== Loading list: {shipment.kind.name} {shipment.id} for {shipment.buyer.name} ==\n"
    )

    var done = 0
    for trolley in load.trolleys {
      label = numbered("Trolley", "trolleys", done, trolley.count)
      height = "{height_cm(trolley.item)} of {equipment.trolley_height_cm} cm"
      sections.push(
        "{label} ({height}), from the bottom up:\n{shelves_table(trolley.item, shipment)}"
      )
      done += trolley.count
    }

    stems = load.stem_count().with_noun("stem")
    buckets = load.bucket_count().with_noun("bucket")
    orders = if shipment.kind.names_orders { describe_orders(load, shipment) } else { "" }
    sections.push("{orders}In all: {stems} in {buckets} on {done.with_noun("trolley")}.\n")
  }

  sections.join("\n")
}

fn shelves_table(trolley: Trolley, shipment: Shipment) -> Text {
  var products = ProductTable(shipment.kind, ["Buckets", "Bunches each", "Stems"], leading: [
    Column { heading: "Where", alignment: :left },
    Column { heading: "Height", alignment: :right },
  ])

  var done = 0
  for shelf in trolley {
    for at, lot in shelf.item.buckets {
      place: [Text; 2] = if at == 0 {
        [numbered("Shelf", "shelves", done, shelf.count), "{shelf.item.height_cm} cm"]
      } else {
        ["", ""]
      }

      bucket = lot.item
      counts = [lot.count, bucket.bunches, lot.count * bucket.stems()]
      products.add(bucket.order, bucket.product, counts, leading: place)
    }

    done += shelf.count
  }

  products.text()
}

// Adds up each order from the trolleys, so that its line agrees with the tables above it.
fn describe_orders(load: Load, shipment: Shipment) -> Text {
  var orders: Map<OrderId, Whereabouts> =
    Map.of(shipment.lines, line => (line.order, Whereabouts {}))
  var done = 0
  for trolley in load.trolleys {
    for shelf in trolley.item {
      for lot in shelf.item.buckets {
        buckets = trolley.count * shelf.count * lot.count
        edit order = orders[lot.item.order]
        order.buckets += buckets
        order.stems += buckets * lot.item.stems()
        order.include(Run { first: done + 1, last: done + trolley.count })
      }
    }

    done += trolley.count
  }

  orders.map((id, order) => "Order {id}: {order.text()}.\n").join("")
}

fn Whereabouts.include(edit self, run: Run) {
  if @trolleys.last() is some(latest) and latest.last + 1 >= run.first {
    @trolleys[@trolleys.size - 1].last = run.last
  } else {
    @trolleys.push(run)
  }
}

fn Whereabouts.text(self) -> Text {
  numbers = @trolleys.map(run => if run.first == run.last {
    "{run.first}"
  } else {
    "{run.first}-{run.last}"
  })

  noun = if @trolleys.sum(run => run.last - run.first + 1) == 1 { "trolley" } else { "trolleys" }
  "{@stems.with_noun("stem")} in {@buckets.with_noun("bucket")}, on {noun} {numbers.join(", ")}"
}

// Names the next `count` shelves or trolleys, which are all loaded alike.
fn numbered(one: Str, several: Str, done: Int, count: Int) -> Text {
  if count == 1 { "{one} {done + 1}" } else { "Each of {several} {done + 1}-{done + count}" }
}
