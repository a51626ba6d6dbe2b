// Writes the loading list: what goes on each shelf of each trolley.
import unicode
import ./equipment { Equipment }
import ./loading { Load, Trolley, height_cm }
import ./orders { Order }

pub fn loading_list(orders: [Order], equipment: Equipment) -> Text {
  var sections = List<Text>()
  for order in orders {
    load = Load(order.lines, equipment)
    sections.push("== Loading list: order {order.id} for {order.buyer.name} ==\n")

    var done = 0
    for trolley in load.trolleys {
      label = numbered("Trolley", "trolleys", done, trolley.count)
      height = "{height_cm(trolley.item)} of {equipment.trolley_height_cm} cm"
      sections.push("{label} ({height}), from the bottom up:\n{shelves_table(trolley.item)}")
      done += trolley.count
    }

    stems = load.stem_count().with_noun("stem")
    buckets = load.bucket_count().with_noun("bucket")
    sections.push("In all: {stems} in {buckets} on {done.with_noun("trolley")}.\n")
  }

  sections.join("\n")
}

fn shelves_table(trolley: Trolley) -> Text {
  var rows: List<List<Text>> = [["Where", "Height", "Product", "Buckets", "Bunches each", "Stems"]]
  var done = 0
  for shelf in trolley {
    for at, lot in shelf.item.buckets {
      rows.push([
        if at == 0 { numbered("Shelf", "shelves", done, shelf.count) } else { "" },
        if at == 0 { "{shelf.item.height_cm} cm" } else { "" },
        lot.item.product.name(),
        lot.count.with_commas(),
        lot.item.bunches.with_commas(),
        (lot.count * lot.item.stems()).with_commas(),
      ])
    }

    done += shelf.count
  }

  unicode.format_table(rows, [:left, :right, :left, :right, :right, :right])
}

// Names the next `count` shelves or trolleys, which are all loaded alike.
fn numbered(one: Str, several: Str, done: Int, count: Int) -> Text {
  if count == 1 { "{one} {done + 1}" } else { "Each of {several} {done + 1}-{done + count}" }
}
