// Reads the sheet of orders, and converts each row to whole bunches.
import unicode
import ./buyers { Buyer }
import ./order_book { Entry, OrderBook, max_stems, too_many_stems }
import ./orders { Confirmation, Line, Order, ShipmentId }
import ./products { Count, Product, Unit }
import ./setup { Setup }
import ./sheets { BadRow, Row, each_row, handle_row }
import ./stray_quotes { refuse_stray_quotes }

// confirmed_stems is required though it's often blank. If it were optional, a misspelled heading
// would silently load what was first asked for, and not what was confirmed.
const columns = ["order", "buyer", "variety", "length_cm", "quantity", "unit", "confirmed_stems"]

// Returns the orders as they first appear.
pub fn read_orders(text: Str, setup: Setup) -> List<Order> {
  // Each row that's read goes into the book once, and the orders are the book's.
  claim after read_entry(_, _) returned entry { OrderBook.add(_, entry) called }
  claim before OrderBook.add(_, entry) { last read_entry returned entry }
  claim before OrderBook.add(_, _) { OrderBook.add.calls.size < read_entry.calls.size }
  claim if succeeds { OrderBook.orders returned result }

  // A row that's refused stops the whole sheet.
  claim handle_row failed _ or (read_entry never failed and OrderBook.add never failed)
  claim if succeeds { handle_row never failed }

  var book = OrderBook()
  each_row(
    text,
    columns,
    row => book.add(read_entry(row, setup)),
    optional_columns: ["shipment"],
    screen: row => refuse_stray_quotes(row, "quantity"),
  )
  book.orders()
}

fn read_entry(row: Row, setup: Setup) -> Entry {
  claim if succeeds {
    result.key == unicode.name_key(row.text("order"))
      and result.buyer == read_buyer(row, setup)
      and result.line == read_line(row, setup, row.name("order"), result.buyer)
  }

  claim if succeeds {
    if result.shipment is some(id) {
      id.text == row.text("shipment") and not id.text.is_empty()
    } else {
      row.is_blank("shipment")
    }
  }

  order = row.name("order")
  buyer = read_buyer(row, setup)
  line = read_line(row, setup, order, buyer)
  shipment = if row.text("shipment").is_empty() { none } else { ShipmentId(row.name("shipment")) }
  Entry(buyer, shipment, line)
}

fn read_buyer(row: Row, setup: Setup) -> Buyer {
  claim if succeeds {
    unicode.name_key(result.name) == unicode.name_key(row.text("buyer"))
      and setup.buyers.find(row.text("buyer")) == result
  }

  name = row.name("buyer")
  setup.buyers.find(name) else fail BadRow { message: "{name} isn't among the buyers" }
}

fn read_line(row: Row, setup: Setup, take order: Text, buyer: Buyer) -> Line {
  claim if succeeds {
    read_product(row, setup) returns product
      and result.product == product
      and (result.confirmation is none) == row.is_blank("confirmed_stems")
  }

  // The line has the confirmed stems, or if that cell is blank, the quantity in its unit.
  claim if succeeds {
    stems = result.bunches * result.product.stems_per_bunch
    if row.is_blank("confirmed_stems") {
      read_unit(row) returns unit and any quantity: Count {
        row.says("quantity", quantity) and stems == quantity * result.product.stems_per(unit)
      }
    } else {
      row.says("confirmed_stems", stems)
    }
  }

  // Its ordered stems are the quantity, whatever is confirmed.
  claim if succeeds {
    read_unit(row) returns unit and any quantity: Count {
      row.says("quantity", quantity)
        and result.ordered_stems == quantity * result.product.stems_per(unit)
    }
  }

  // It's rounded if the quantity splits a bunch, and less than a bunch from it is confirmed.
  claim if succeeds and result.confirmation is some(confirmation) {
    per_bunch = result.product.stems_per_bunch
    is_near = (result.bunches * per_bunch - result.ordered_stems).abs() < per_bunch
    (confirmation is :changed) == (not is_near)
      and (confirmation is :rounded) == (is_near and result.ordered_stems % per_bunch != 0)
  }

  product = read_product(row, setup)
  ordered = product.stems_in(row.count("quantity"), read_unit(row)) else fail too_many_stems()
  is_confirmed = not row.text("confirmed_stems").is_empty()
  stems = if is_confirmed { row.count("confirmed_stems") } else { ordered }
  if max(stems, ordered) > max_stems { fail too_many_stems() }

  bunches = product.whole_bunches(stems) else fail BadRow {
    message: "{stems.with_noun("stem")} of {product.name()} would split a bunch of {product.stems_per_bunch}: "
      + split_bunch_advice(product, stems, ordered, buyer),
  }

  confirmation = if is_confirmed { Confirmation.of(stems, ordered, product) } else { none }
  Line { order: Frozen.of(order), product, bunches, ordered_stems: ordered, confirmation }
}

fn read_product(row: Row, setup: Setup) -> Product {
  claim if succeeds {
    row.says("length_cm", result.length_cm)
      and unicode.name_key(result.variety) == unicode.name_key(row.text("variety"))
      and setup.catalog.find(row.text("variety"), result.length_cm) == result
      and setup.equipment.can_carry(result)
  }

  variety = row.name("variety")
  length_cm = row.count("length_cm")
  product = setup.catalog.find(variety, length_cm)
    else fail BadRow { message: "{variety} {length_cm} cm isn't among the products" }
  if not setup.equipment.can_carry(product) {
    fail BadRow { message: "{product.name()} is too tall for a trolley" }
  }

  product
}

fn read_unit(row: Row) -> Unit {
  match row.text("unit").lower_ascii() {
    "stem" | "stems" => :stems
    "bunch" | "bunches" => :bunches
    "bucket" | "buckets" => :buckets
    else => fail row.bad_cell("unit", "stems, bunches or buckets")
  }
}

fn split_bunch_advice(product: Product, stems: Count, ordered: Count, buyer: Buyer) -> Text {
  choices = nearest_whole_bunches(product, stems, ordered, buyer).map(choice => "{choice}")
  if choices.is_empty() {
    return "ask {buyer.name}, since rounding it would be outside their tolerance"
  }

  "set confirmed_stems to {choices.join(" or ")}"
}

// Returns the whole bunches on either side of these stems, as stems, if they're within the buyer's
// tolerance of what was ordered.
fn nearest_whole_bunches(
  product: Product,
  stems: Count,
  ordered: Count,
  buyer: Buyer,
) -> List<Int> {
  claim every choice: Int {
    result.has(choice)
      == (choice > 0
        and choice % product.stems_per_bunch == 0
        and (choice - stems).abs() < product.stems_per_bunch
        and (choice - ordered).abs() * 10_000 <= ordered * buyer.tolerance.units)
  }

  per_bunch = product.stems_per_bunch
  below = stems - stems % per_bunch
  above = below + per_bunch

  var choices = List<Int>()
  if below > 0 and buyer.tolerates(below, ordered) { choices.push(below) }
  if below < stems and buyer.tolerates(above, ordered) { choices.push(above) }
  choices
}
