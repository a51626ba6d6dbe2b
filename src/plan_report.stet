// Writes the plan: what each load converts to, what it takes to ship, and what could change.
import unicode
import ./buyers { Buyer }
import ./deposits { Containers, Euros, Rates }
import ./equipment { Equipment }
import ./loading { Load, height_cm, shelves_on }
import ./orders { Line, is_one_order }
import ./product_table { ProductTable }
import ./pursuing { Advice }
import ./setup { Setup }
import ./shares { shares_of }
import ./shipments { Shipment }
import ./stacking { max_rearranged_shelves }
import ./suggestions { advise }

// What the summary counts, for one load or for all of them.
data Totals { stems: Int = 0, containers: Containers = Containers {}, loose_buckets: Int = 0 }

data SummaryRow { label: Text, buyer: Str, totals: Totals }

pub fn plan_report(shipments: [Shipment], setup: Setup) -> Text {
  var sections = List<Text>(), summary = List<SummaryRow>()
  for shipment in shipments {
    load = Load(shipment.lines, setup.equipment)
    totals = Totals {
      stems: shipment.lines.sum(line => line.stems()),
      containers: Containers.of(load),
      loose_buckets: load.loose_buckets(setup.equipment),
    }

    sections.append(load_sections(shipment, load, totals.containers, setup))
    summary.push(SummaryRow { label: summary_label(shipment), buyer: shipment.buyer.name, totals })
  }

  sections.push("== Summary ==\n")
  sections.push(summary_table(summary, setup.rates))
  sections.join("\n")
}

fn load_sections(
  shipment: Shipment,
  load: Load,
  containers: Containers,
  setup: Setup,
) -> List<Text> {
  var sections: List<Text> = [
    "== {shipment.kind.title} {shipment.id} for {shipment.buyer.name} ==\n",
    lines_table(shipment),
  ]
  if checks(shipment) is some(section) { sections.push(section) }
  sections.push(deposit_table(containers, setup.rates))
  if not is_one_order(shipment.lines) {
    sections.push(shares_table(shipment, setup.rates.deposit_on(containers).total))
  }

  sections.push(
    describe_end(load, setup.equipment)
      + warn_of_spare_trolleys(load, setup.equipment)
      + describe_apart(shipment, setup)
  )
  for advice in advise(shipment, setup.equipment) {
    sections.push(describe_advice(advice, shipment, containers, setup.rates))
  }

  sections
}

fn lines_table(shipment: Shipment) -> Text {
  lines = shipment.lines
  var products = ProductTable(shipment.kind, ["Stems", "Bunches", "Buckets"])
  for line in lines {
    products.add(line.order, line.product, [line.stems(), line.bunches, line.buckets()])
  }

  stems = lines.sum(line => line.stems())
  bunches = lines.sum(line => line.bunches)
  buckets = lines.sum(line => line.buckets())
  products.add_total([stems, bunches, buckets])
  products.text()
}

// Points out the confirmed stems that may be a slip. A line that isn't confirmed has its ordered
// stems.
fn checks(shipment: Shipment) -> Text? {
  var text = ""
  for line in shipment.lines {
    if shipment.buyer.tolerates(line.stems(), line.ordered_stems) { continue }
    text.add("Check: ")
    if shipment.kind.names_orders { text.add("in order {line.order}, ") }
    text.add("{line.product.name()} is confirmed as {line.stems().with_noun("stem")}, ")
    text.add("outside {tolerance_of(shipment.buyer)} ")
    text.add("of the {line.ordered_stems.text().with_commas()} ordered.\n")
  }

  if text.is_empty() { none } else { text }
}

fn tolerance_of(buyer: Buyer) -> Text {
  "the {buyer.tolerance.text().without_trailing_zeros()}% tolerance"
}

fn deposit_table(containers: Containers, rates: Rates) -> Text {
  deposit = rates.deposit_on(containers)
  rows: List<List<Text>> = [
    ["Returnable", "Count", "Each", "Deposit"],
    ["Trolleys", containers.trolleys.with_commas(), money(rates.trolley), money(deposit.trolleys)],
    ["Shelves", containers.shelves.with_commas(), money(rates.shelf), money(deposit.shelves)],
    ["Buckets", containers.buckets.with_commas(), money(rates.bucket), money(deposit.buckets)],
    ["Total", "", "", money(deposit.total)],
  ]

  unicode.format_table(rows, [:left, :right, :right, :right])
}

fn shares_table(shipment: Shipment, deposit: Euros) -> Text {
  var rows: List<List<Text>> = [["Order", "Buckets", "Share of deposit"]]
  for share in shares_of(deposit, shipment.lines) {
    rows.push([share.order.value, share.buckets.with_commas(), money(share.amount)])
  }

  unicode.format_table(rows, [:left, :right, :right])
}

// Says how full the last shelf and the last trolley are.
fn describe_end(load: Load, equipment: Equipment) -> Text {
  loose = load.loose_buckets(equipment)
  shelf = if loose == 0 {
    "No loose buckets: every shelf is full."
  } else {
    "{loose.with_noun("loose bucket")} on the last shelf, which holds {equipment.buckets_per_shelf}."
  }

  trolley = load.last_trolley()
  shelves = shelves_on(trolley).with_noun("shelf", "shelves")
  "{shelf}\nThe last trolley has {shelves}, and uses {height_cm(trolley)} of {equipment.trolley_height_cm} cm.\n"
}

fn warn_of_spare_trolleys(load: Load, equipment: Equipment) -> Text {
  least = load.least_trolleys(equipment)
  if load.trolley_count() <= least { return "" }
  "Above {max_rearranged_shelves} shelves, fewer trolleys may do. By height alone, these need at least {least.with_commas()}.\n"
}

fn describe_apart(shipment: Shipment, setup: Setup) -> Text {
  if is_one_order(shipment.lines) { return "" }
  apart = Containers.of(Load.apart(shipment.lines, setup.equipment))
  deposit = money(setup.rates.deposit_on(apart).total)
  "Apart, these orders would take {apart.trolleys.with_noun("trolley")}, with a deposit of {deposit}.\n"
}

fn describe_advice(advice: Advice, shipment: Shipment, now: Containers, rates: Rates) -> Text {
  buckets = advice.buckets.with_noun("bucket")
  action = match advice.goal {
    :drop_shelf => "drop the last shelf by taking off {buckets}"
    :drop_trolley => "drop the last trolley by taking off {buckets}"
    :fill_shelf => "fill the last shelf by adding {advice.buckets.with_noun("full bucket")}"
  }

  tolerance = tolerance_of(shipment.buyer)
  suggestion = advice.suggestion else {
    proviso = if advice.goal is :fill_shelf { " and on the same trolleys" } else { "" }
    has_fixed = shipment.lines.any(line => line.is_fixed())
    untried = if has_fixed { ", without changing confirmed stems" } else { "" }
    return "Found no way to {action}, within {tolerance}{proviso}{untried}.\n"
  }

  then = Containers.of(suggestion.load)
  trolleys = then.trolleys.with_noun("trolley")
  outcome = if then.trolleys < now.trolleys {
    "That takes {trolleys} instead of {now.trolleys.with_commas()}"
  } else {
    "That still takes {trolleys}"
  }

  "Suggestion: {action}, within {tolerance}.\n"
    + changes_table(shipment, suggestion.lines)
    + "{outcome}, with a deposit of {money(rates.deposit_on(then).total)}.\n"
}

fn changes_table(shipment: Shipment, suggested: [Line]) -> Text {
  var products = ProductTable(shipment.kind, ["Stems", "Suggested", "Change"])
  for at, line in shipment.lines {
    stems = suggested[at].stems()
    if stems == line.stems() { continue }

    sign = if stems > line.stems() { "+" } else { "" }
    var trailing: List<Text> = ["{sign}{(stems - line.stems()).with_commas()}"]
    if line.rows > 1 {
      trailing.push("to share among its {line.rows.with_noun("row")}")
    }

    products.add(line.order, line.product, [line.stems(), stems], trailing: trailing)
  }

  products.indent()
  products.text()
}

// The column is headed "Order", so only a shipment has to say what it is.
fn summary_label(shipment: Shipment) -> Text {
  match shipment.kind {
    :order => shipment.id
    :shipment => "{shipment.kind.title} {shipment.id}"
  }
}

fn summary_table(loads: [SummaryRow], rates: Rates) -> Text {
  var rows: List<List<Text>> = [
    ["Order", "Buyer", "Stems", "Trolleys", "Shelves", "Buckets", "Loose", "Deposit"],
  ]
  var all = Totals {}
  for load in loads {
    rows.push(load.cells(rates))
    all.add(load.totals)
  }

  rows.push(SummaryRow { label: "Total", buyer: "", totals: all }.cells(rates))
  unicode.format_table(rows, [:left, :left, :right, :right, :right, :right, :right, :right])
}

fn Totals.add(edit self, other: Totals) {
  @stems += other.stems
  @containers.add(other.containers)
  @loose_buckets += other.loose_buckets
}

fn SummaryRow.cells(self, rates: Rates) -> List<Text> {
  containers = @totals.containers
  counts = [
    @totals.stems,
    containers.trolleys,
    containers.shelves,
    containers.buckets,
    @totals.loose_buckets,
  ]

  var row: List<Text> = [@label, @buyer]
  for count in counts { row.push(count.with_commas()) }
  row.push(money(rates.deposit_on(containers).total))
  row
}

fn money(amount: Euros) -> Text { "€{amount.text().with_commas()}" }
