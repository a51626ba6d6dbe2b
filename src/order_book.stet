// Adds up the rows of a sheet into orders.
import unicode
import ./buyers { Buyer }
import ./orders { Confirmation, Line, Order, OrderId, ShipmentId, furthest }
import ./products { Product }
import ./sheets { BadRow }

// No count of stems overflows, even if a suggestion doubles every line.
pub const max_stems = Int.max_value() / 2

// One row of the sheet. Rows whose ids have the same key belong to one order.
pub type Entry {
  pub readonly key: Text,
  pub readonly buyer: Buyer,
  pub readonly shipment: ShipmentId?,
  pub readonly line: Line,
}
  claim @key == unicode.name_key(@line.order)

type Draft { id: OrderId, buyer: Buyer, shipment: ShipmentId?, lines: Map<Product, Line> = Map() }
  claim every product, line in @lines { line.order == @id and line.product == product }

// A shipment as its first row has it.
data Booking { id: Text, buyer: Buyer }

pub type OrderBook {
  drafts: Map<Text, Draft> = Map(),
  bookings: Map<Text, Booking> = Map(),
  total_stems: Int = 0,
  entries: ProofOnly<List<Entry>> = proof_only([]),  // all that were added
}
  claim every key, draft in @drafts { key == unicode.name_key(draft.id) }
  claim every _, draft in @drafts {
    if draft.shipment?.key is some(key) { @bookings.get(key)?.buyer == draft.buyer }
  }
  claim every key: Text {
    every product: Product {
      bunches_in(@drafts, key, product) == bunches_entered(@entries, key, product)
    }
  }
  claim every key, draft in @drafts {
    every _, line in draft.lines { keeps_what_was_ordered(line, key, @entries) }
  }
  claim every entry in @entries {
    @drafts.get(entry.key) is some(draft)
      and draft.buyer == entry.buyer
      and draft.shipment?.key == entry.shipment?.key
      and draft.lines.get(entry.line.product) is some(line)
      and (line.confirmation is none) == (entry.line.confirmation is none)
  }

spec fn bunches_in(drafts: Map<Text, Draft>, key: Text, product: Product) -> Int {
  if drafts.get(key) is some(draft) and draft.lines.get(product) is some(line) {
    line.bunches
  } else {
    0
  }
}

spec fn bunches_entered(entries: [Entry], key: Text, product: Product) -> Int {
  entries.sum(entry => if entry.key == key and entry.line.product == product {
    entry.line.bunches
  } else {
    0
  })
}

// The line has the ordered stems of all its rows. It's only rounded if one of them is, and none is
// changed.
spec fn keeps_what_was_ordered(line: Line, key: Text, entries: [Entry]) -> Bool {
  rows = rows_for(entries, key, line.product)
  line.ordered_stems == rows.sum(row => row.line.ordered_stems)
    and (line.confirmation is some(:changed)) == has_row(:changed, rows)
    and (line.confirmation is some(:rounded))
      == (has_row(:rounded, rows) and not has_row(:changed, rows))
}

spec fn rows_for(entries: [Entry], key: Text, product: Product) -> [Entry] {
  entries.filter(entry => entry.key == key and entry.line.product == product)
}

proof fn one_more_row(line: Line, earlier: Line?, entries: [Entry], entry: Entry) {
  require if earlier is some(before) {
    before.product == line.product
      and keeps_what_was_ordered(before, entry.key, entries)
      and if line.product == entry.line.product {
        is_sum_of(line, before, entry.line)
      } else {
        identical(line, before)
      }
  } else {
    rows_for(entries, entry.key, line.product).size == 0
      and identical(line, Line { ..entry.line, order: line.order })
  }

  claim keeps_what_was_ordered(line, entry.key, entries + [entry])
}

spec fn has_row(confirmation: Confirmation, rows: [Entry]) -> Bool {
  rows.count(row => row.line.confirmation == confirmation) > 0
}

pub fn Entry.new(take buyer: Buyer, take shipment: ShipmentId?, take line: Line) -> Entry {
  Entry { key: unicode.name_key(line.order), buyer, shipment, line }
}

pub fn OrderBook.new() -> OrderBook { OrderBook {} }

// An order's rows for one product become one line, so that they share buckets.
pub fn OrderBook.add(edit self, entry: Entry) {
  claim if succeeds { @entries == old @entries + [entry] }

  if entry.line.stems() > max_stems - @total_stems { fail too_many_stems() }
  @total_stems += entry.line.stems()

  @admit(entry)
  spec earlier = @drafts.get(entry.key)?.lines.get(entry.line.product)
  prove earlier is not none or rows_for(@entries, entry.key, entry.line.product).size == 0
  edit draft = @drafts.get_or_insert(entry.key, Draft {
    id: entry.line.order,
    buyer: entry.buyer,
    shipment: entry.shipment,
  })

  prove every _, line in draft.lines { keeps_what_was_ordered(line, entry.key, @entries) }
  spec before = draft.lines
  draft.add(entry.line)
  prove every product, line in draft.lines {
    keeps_what_was_ordered(line, entry.key, @entries + [entry])
  } by {
    one_more_row(line, before.get(product), @entries, entry)
  }

  @entries = proof_only(@entries + [entry])
}

// Refuses a row that disagrees with its order or its shipment, and books a shipment that's new.
fn OrderBook.admit(edit self, entry: Entry) {
  claim identical(self, OrderBook { ..old self, bookings: @bookings })
  claim if succeeds {
    if @drafts.get(entry.key) is some(draft) {
      draft.buyer == entry.buyer and draft.shipment?.key == entry.shipment?.key
    } else {
      entry.shipment is not some(id) or @bookings.get(id.key)?.buyer == entry.buyer
    }
  }

  if @drafts.get(entry.key) is some(earlier) {
    earlier.check_agrees_with(entry)
  } else if entry.shipment is some(id) {
    booking = @bookings.get_or_insert(id.key, Booking { id: id.text, buyer: entry.buyer })
    if booking.buyer != entry.buyer {
      fail BadRow {
        message: "shipment {booking.id} is for {booking.buyer.name}, and not {entry.buyer.name}",
      }
    }
  }
}

// Returns the orders as they first appear.
pub fn OrderBook.orders(self) -> List<Order> {
  // A line has the bunches of all its rows, and no others.
  claim every order in result {
    every line in order.lines {
      line.bunches == bunches_entered(@entries, unicode.name_key(order.id), line.product)
    }
  }

  claim every order in result {
    every line in order.lines {
      keeps_what_was_ordered(line, unicode.name_key(order.id), @entries)
    }
  }

  // Every row is on a line, which is confirmed if the row is, in an order for the row's buyer and
  // shipment.
  claim if every order in result { unicode.name_key(order.id) returns _ } {
    every entry in @entries {
      any order in result { has_line_for(order, entry) }
    }
  }

  // A line names its order, as the first row spelled it.
  claim every order in result {
    every line in order.lines { line.order == order.id }
  }

  // A shipment has one buyer.
  claim every one in result {
    every other in result {
      if one.shipment is not none and one.shipment?.key == other.shipment?.key {
        one.buyer == other.buyer
      }
    }
  }

  // No order is listed twice, and no order lists a product twice.
  claim every i in 0..result.size {
    every j in 0..i {
      unicode.name_key(result[i].id) != unicode.name_key(result[j].id)
    }
  }

  claim every order in result {
    every i in 0..order.lines.size {
      every j in 0..i { order.lines[i].product != order.lines[j].product }
    }
  }

  @drafts.map((_, draft) => Order {
    id: draft.id,
    buyer: draft.buyer,
    shipment: draft.shipment,
    lines: draft.lines.values(),
  })
}

spec fn has_line_for(order: Order, entry: Entry) -> Bool {
  unicode.name_key(order.id) == entry.key
    and order.buyer == entry.buyer
    and order.shipment?.key == entry.shipment?.key
    and any line in order.lines {
      line.product == entry.line.product
        and (line.confirmation is none) == (entry.line.confirmation is none)
    }
}

spec fn is_sum_of(sum: Line, one: Line, other: Line) -> Bool {
  sum.bunches == one.bunches + other.bunches
    and sum.ordered_stems == one.ordered_stems + other.ordered_stems
    and match (one.confirmation, other.confirmation) {
      (none, none) => sum.confirmation is none
      (some(a), some(b)) => sum.confirmation == furthest(a, b)
      else => false
    }
}

fn Draft.check_agrees_with(self, entry: Entry) {
  if @buyer != entry.buyer {
    fail BadRow { message: "order {@id} is for {@buyer.name}, and not {entry.buyer.name}" }
  }

  if @shipment?.key != entry.shipment?.key {
    fail BadRow {
      message: "order {@id} is in {name_of(@shipment)}, but this row names {name_of(entry.shipment)}",
    }
  }
}

fn name_of(shipment: ShipmentId?) -> Text {
  shipment.map(id => "shipment {id.text}") else "no shipment"
}

fn Draft.add(edit self, line: Line) {
  claim identical(self, Draft { ..old self, lines: @lines })
  claim if fails { identical(@lines, old @lines) }
  claim every other: Product {
    other == line.product or identical(@lines.get(other), (old @lines).get(other))
  }

  claim if succeeds {
    @lines.get(line.product) is some(now)
      and if (old @lines).get(line.product) is some(earlier) {
        is_sum_of(now, earlier, line)
      } else {
        identical(now, Line { ..line, order: @id })
      }
  }

  if edit @lines.get(line.product) is some(earlier) {
    earlier.confirmation = match (earlier.confirmation, line.confirmation) {
      (none, none) => none
      (some(one), some(other)) => furthest(one, other)
      // A suggestion gives a line's total. Confirmed on just one row, it would be added to the
      // others.
      else => fail BadRow {
        message: "{line.product.name()} is on several rows of order {@id}: confirm each row's share, or none",
      }
    }

    earlier.bunches += line.bunches
    earlier.ordered_stems += line.ordered_stems
    earlier.rows += line.rows
  } else {
    @lines[line.product] = Line { ..line, order: @id }
  }
}

pub fn too_many_stems() -> BadRow { BadRow { message: "there are too many stems to count" } }
