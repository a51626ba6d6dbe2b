// Reads a printed loading list back, as a packer would, with each trolley, shelf and bucket by
// itself.

pub data PrintedBucket { product: Text, bunches: Int, stems: Int }
pub data PrintedShelf { height_cm: Int, buckets: List<PrintedBucket> }
pub data PrintedTrolley { height_cm: Int, limit_cm: Int, shelves: List<PrintedShelf> }

pub data PrintedLoad {
  id: Text,  // an order's, or "shipment" and its id, in lower case
  buyer: Text,
  trolleys: List<PrintedTrolley> = [],
  orders: List<Text> = [],  // the lines that say where a shipment's orders are, in lower case
  in_all: List<Int> = [],   // the stems, buckets and trolleys on the last line
}

pub fn read_list(text: Str) -> List<PrintedLoad> {
  var loads = List<PrintedLoad>()
  for section in text.split_text("\n\n") {
    lines = section.lines()
    if lines[0].strip_prefix("== Loading list: ") is some(title) {
      (id, buyer) = id_and_buyer(title)
      loads.push(PrintedLoad { id, buyer })
      continue
    }

    edit load = loads[loads.size - 1]
    if lines[lines.size - 1].starts_with("In all: ") {
      load.orders = lines[..lines.size - 1].map(line => line.lower_ascii())
      load.in_all = numbers_in(lines[lines.size - 1])
      continue
    }

    (label, some(heights)) = lines[0].cut('(') else panic("{lines[0]} isn't a trolley")
    [height_cm, limit_cm] = numbers_in(heights) else panic("{heights} isn't two heights")
    trolley = PrintedTrolley { height_cm, limit_cm, shelves: read_shelves(rows_of(lines[1..])) }
    load.trolleys.grow_by(repeats(label, load.trolleys.size), trolley)
  }

  loads
}

fn read_shelves(rows: [List<Text>]) -> List<PrintedShelf> {
  var shelves = List<PrintedShelf>(), first_alike = 0
  for cells in rows {
    if cells is [label, height, _, _, _, _] {
      first_alike = shelves.size
      shelves.grow_by(repeats(label, shelves.size), PrintedShelf {
        height_cm: number_in(height),
        buckets: [],
      })
    }

    [product, count, bunches, stems] = cells.last_items(4) else panic("{cells} is too short")
    buckets = number_in(count)
    expect number_in(stems) % buckets == 0
    bucket = PrintedBucket {
      product,
      bunches: number_in(bunches),
      stems: number_in(stems) / buckets,
    }

    for edit shelf in shelves[first_alike..] { shelf.buckets.grow_by(buckets, bucket) }
  }

  shelves
}

// How many a label such as "Each of shelves 2-4" stands for. It has to number on from the last.
fn repeats(label: Str, done: Int) -> Int {
  numbers = numbers_in(label.replace("-", " "))
  expect numbers[0] == done + 1
  numbers[numbers.size - 1] - done
}

pub fn PrintedLoad.shelves(self) -> List<PrintedShelf> {
  @trolleys.flat_map(trolley => copy trolley.shelves)
}

pub fn PrintedLoad.buckets(self) -> List<PrintedBucket> {
  @shelves().flat_map(shelf => copy shelf.buckets)
}

pub fn PrintedLoad.stems(self) -> Map<Text, Int> {
  var stems = Map<Text, Int>()
  for bucket in @buckets() { stems.get_or_insert(bucket.product, 0) += bucket.stems }
  stems
}

// Reads the end of a title, such as "order A-1 for Meyer ==".
pub fn id_and_buyer(title: Str) -> (Text, Text) {
  (id, some(buyer)) = title.trim_suffix(" ==").cut_text(" for ") else panic("{title} has no buyer")
  (id.lower_ascii().trim_prefix("order "), buyer)
}

// Returns the cells of each row below the header. If there's an order before the product, it
// becomes the start of the product's name.
pub fn rows_of(lines: [Str]) -> List<List<Text>> {
  (some(order_at), some(product_at)) = (
    lines[0].find_bytes("Order "),
    lines[0].find_bytes("Product "),
  ) else return lines[1..].map(line => cells_of(line))

  // Both columns are aligned left, so their cells start right below their headings.
  lines[1..].map(line => {
    if line[product_at] == ' ' { return cells_of(line) }  // A total has no product.
    order = line[order_at..product_at].trim().lower_ascii()
    cells_of("{line[..order_at]}{order}: {line[product_at..]}")
  })
}

// A table's cells are at least two spaces apart. Blank ones are left out.
pub fn cells_of(row: Str) -> List<Text> {
  row.split_text("  ").filter(cell => not cell.is_blank()).map(cell => Text(cell.trim()))
}

// The words that are numbers. Euros are read as cents.
pub fn numbers_in(text: Str) -> List<Int> {
  text.words().filter_map(word => word.trim_prefix("€").replace(",", "").replace(".", "").to_int())
}

pub fn number_in(text: Str) -> Int {
  [number] = numbers_in(text) else panic("{text} isn't one number")
  number
}
