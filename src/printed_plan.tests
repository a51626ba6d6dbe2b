// Reads a printed plan back. Money is in cents.
import ./printed_list { id_and_buyer, number_in, numbers_in, rows_of }

// From each row's first cell to the numbers in its others.
pub type Table = Map<Text, List<Int>>

pub data PrintedSuggestion {
  action: Text,  // such as "drop the last shelf by taking off"
  buckets: Int,
  changes: Table,  // each product's stems, suggested stems, difference, and rows if it has several
  trolleys: Int,
  trolleys_before: Int,
  deposit: Int,
}

// The plan for an order, or for a whole shipment.
pub data PlannedLoad {
  id: Text,  // an order's, or "shipment" and its id, in lower case
  products: Table = Map(),
  checks: List<Text> = [],
  returnable: Table = Map(),
  shares: Table = Map(),  // each order's buckets and share, by its id in lower case
  loose_buckets: Int = 0,
  last_trolley: List<Int> = [],  // its shelves, the height that they use, and its own
  may_do: Int? = none,           // the trolleys that a warning gives by height alone
  apart: List<Int> = [],         // the trolleys and the deposit that a shipment's orders would take
  suggestions: List<PrintedSuggestion> = [],
  dead_ends: List<Text> = [],  // the lines that say that no way was found
}

pub data PrintedPlan { loads: List<PlannedLoad> = [], summary: Table = Map() }

pub fn read_plan(text: Str) -> PrintedPlan {
  var plan = PrintedPlan {}
  for section in text.split_text("\n\n") {
    lines = section.lines()
    if lines[0] == "== Summary ==" { continue }
    if lines[0].strip_prefix("== ") is some(title) {
      plan.loads.push(PlannedLoad { id: id_and_buyer(title).0 })
    } else if lines[0].starts_with("Order ") and lines[0].contains(" Buyer ") {
      plan.summary = read_table_of_ids(lines)
    } else {
      plan.loads[plan.loads.size - 1].read(lines)
    }
  }

  plan
}

const warning = "Above 24 shelves, fewer trolleys may do. By height alone, these need at least "

fn PlannedLoad.read(edit self, lines: [Str]) {
  if lines[0].ends_with(" Buckets") {
    @products = read_table(lines)
  } else if lines[0].starts_with("Check: ") {
    expect @products.size > 0 and @checks.is_empty() and @returnable.size == 0
    @checks = lines.map(line => Text(line))
  } else if lines[0].starts_with("Returnable ") {
    @returnable = read_table(lines)
  } else if lines[0].ends_with(" Share of deposit") {
    expect @returnable.size > 0 and @shares.is_empty() and @last_trolley.is_empty()
    @shares = read_table_of_ids(lines)
  } else if lines[0].contains("loose bucket") {
    @loose_buckets = if lines[0].starts_with("No ") { 0 } else { numbers_in(lines[0])[0] }
    @last_trolley = numbers_in(lines[1])
    @may_do = lines.get(2)?.strip_prefix(warning).map(rest => number_in(rest))
    @apart = lines[if @may_do is none { 2 } else { 3 }..].flat_map(line => numbers_in(line))
  } else if lines[0].starts_with("Suggestion: ") {
    @suggestions.push(read_suggestion(lines))
  } else {
    expect lines.size == 1 and lines[0].starts_with("Found no way to ")
    @dead_ends.push(lines[0])
  }
}

fn read_suggestion(lines: [Str]) -> PrintedSuggestion {
  noun = if lines[0].contains("by adding") { " full bucket" } else { " bucket" }
  (action, buckets) = lines[0].trim_prefix("Suggestion: ").cut_text(noun).0.cut_last(' ')
  outcome = numbers_in(lines[lines.size - 1])
  PrintedSuggestion {
    action,
    buckets: number_in(buckets else ""),
    changes: read_table(lines[1..lines.size - 1]),
    trolleys: outcome[0],
    trolleys_before: outcome[outcome.size - 2],  // "That still takes" has just the one number.
    deposit: outcome[outcome.size - 1],
  }
}

fn read_table(lines: [Str]) -> Table {
  rows = rows_of(lines)
  found = Map.of(rows, cells => (cells[0], numbers_in(cells[1..].join(" "))))
  expect found.size == rows.size
  found
}

fn read_table_of_ids(lines: [Str]) -> Table {
  Map.of(read_table(lines).entry_list(), row => (row.key.lower_ascii(), row.value))
}
