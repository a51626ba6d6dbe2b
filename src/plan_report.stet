// Writes the plan: what each order converts to, and what it takes to ship.
import unicode
import ./deposits { Containers, Euros, Rates }
import ./equipment { Equipment }
import ./loading { Load, height_cm, shelves_on }
import ./orders { Line, Order }
import ./setup { Setup }

// One row of the summary.
data Totals { stems: Int = 0, containers: Containers = Containers {}, loose_buckets: Int = 0 }

pub fn plan_report(orders: [Order], setup: Setup) -> Text {
  var sections = List<Text>(), all = Totals {}
  var summary: List<List<Text>> = [
    ["Order", "Buyer", "Stems", "Trolleys", "Shelves", "Buckets", "Loose", "Deposit"],
  ]

  for order in orders {
    load = Load(order.lines, setup.equipment)
    totals = Totals {
      stems: order.lines.sum(line => line.stems()),
      containers: Containers.of(load),
      loose_buckets: load.loose_buckets(setup.equipment),
    }

    sections.push("== Order {order.id} for {order.buyer.name} ==\n")
    sections.push(lines_table(order.lines))
    sections.push(deposit_table(totals.containers, setup.rates))
    sections.push(describe_end(load, setup.equipment))
    summary.push(summary_row(order.id, order.buyer.name, totals, setup.rates))
    all.add(totals)
  }

  summary.push(summary_row("Total", "", all, setup.rates))
  sections.push("== Summary ==\n")
  sections.push(unicode.format_table(summary, [
    :left,
    :left,
    :right,
    :right,
    :right,
    :right,
    :right,
    :right,
  ]))
  sections.join("\n")
}

fn Totals.add(edit self, other: Totals) {
  @stems += other.stems
  @containers.add(other.containers)
  @loose_buckets += other.loose_buckets
}

fn lines_table(lines: [Line]) -> Text {
  var rows: List<List<Text>> = [["Product", "Stems", "Bunches", "Buckets"]]
  for line in lines {
    rows.push(counts_row(line.product.name(), [line.stems(), line.bunches, line.buckets()]))
  }

  stems = lines.sum(line => line.stems())
  bunches = lines.sum(line => line.bunches)
  buckets = lines.sum(line => line.buckets())
  rows.push(counts_row("Total", [stems, bunches, buckets]))
  unicode.format_table(rows, [:left, :right, :right, :right])
}

fn deposit_table(containers: Containers, rates: Rates) -> Text {
  deposit = rates.deposit_on(containers)
  rows: List<List<Text>> = [
    ["Returnable", "Count", "Each", "Deposit"],
    ["Trolleys", containers.trolleys.with_commas(), money(rates.trolley), money(deposit.trolleys)],
    ["Shelves", containers.shelves.with_commas(), money(rates.shelf), money(deposit.shelves)],
    ["Buckets", containers.buckets.with_commas(), money(rates.bucket), money(deposit.buckets)],
    ["Total", "", "", money(deposit.total)],
  ]

  unicode.format_table(rows, [:left, :right, :right, :right])
}

// Says how full the last shelf and the last trolley are.
fn describe_end(load: Load, equipment: Equipment) -> Text {
  loose = load.loose_buckets(equipment)
  shelf = if loose == 0 {
    "No loose buckets: every shelf is full."
  } else {
    "{loose.with_noun("loose bucket")} on the last shelf, which holds {equipment.buckets_per_shelf}."
  }

  trolley = load.last_trolley()
  shelves = shelves_on(trolley).with_noun("shelf", "shelves")
  "{shelf}\nThe last trolley has {shelves}, and uses {height_cm(trolley)} of {equipment.trolley_height_cm} cm.\n"
}

fn summary_row(id: Str, buyer: Str, totals: Totals, rates: Rates) -> List<Text> {
  containers = totals.containers
  counts = [
    totals.stems,
    containers.trolleys,
    containers.shelves,
    containers.buckets,
    totals.loose_buckets,
  ]

  var row = counts_row(buyer, counts)
  row.insert(0, id)
  row.push(money(rates.deposit_on(containers).total))
  row
}

fn counts_row(label: Str, counts: [Int]) -> List<Text> {
  var row = counts.map(count => count.with_commas())
  row.insert(0, label)
  row
}

fn money(amount: Euros) -> Text { "€{amount.text().with_commas()}" }
