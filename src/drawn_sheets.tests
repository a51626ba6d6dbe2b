// Generates the text of all four sheets, and says what they order. It uses none of the program's
// code.
import ./samples {
  Centimeters, Few, Files, SpareHeight, buyers_sheet, equipment_sheet, orders_header,
  products_sheet, shipments_header,
}

type Cents = Int where 0 <= it <= 20_000
type StemsPerBunch = Int where 1 <= it <= 25
type Quantity = Int where 1 <= it <= 40

// There are few of each, so that rows often share an order and a product.
type OrderNumber = Int where 0 <= it <= 2
type ShipmentNumber = Int where 0 <= it <= 1
type ProductNumber = Int where 0 <= it <= 3

type DrawnUnit = stems | bunches | buckets
type DrawnConfirmation = rounded_down | rounded_up | bunches(Quantity)

table Tolerance | text: Str | hundredths: Int {
  wide          | "33.33"   | 3333
  whole         | "100"     | 10_000
  usual         | "10%"     | 1000
  narrow        | "2.5"     | 250
  zero          | "0"       | 0
}

data DrawnProduct {
  half_length: Centimeters,
  stems_per_bunch: StemsPerBunch,
  bunches_per_bucket: Few,
}

data DrawnRow {
  order: OrderNumber,
  product: ProductNumber,
  quantity: Quantity,
  unit: DrawnUnit,
  confirmation: DrawnConfirmation,
  is_upper_case: Bool,
}

pub type DrawnSheets {
  spare_height_cm: SpareHeight,  // what's left of a trolley above the highest possible shelf
  clearance_cm: Few,
  bucket_height_cm: Centimeters,
  buckets_per_shelf: Few,
  rates: [Cents; 3],
  products: [DrawnProduct; 4],
  tolerances: [Tolerance; 2],
  shipments: [ShipmentNumber?; 3],  // one for each order
  first_row: DrawnRow,
  other_rows: List<DrawnRow>,
  confirmed: [(OrderNumber, ProductNumber); 3],  // the lines whose rows have confirmed_stems
  is_dutch: Bool,                                // with semicolons and decimal commas
}

pub data Flower { variety: Text, length_cm: Int, stems_per_bunch: Int, bunches_per_bucket: Int }

pub data SheetRow {
  order: Text,
  shipment: Text?,
  buyer: Text,
  tolerance_hundredths: Int,
  flower: Flower,
  quantity: Int,
  unit: Text,
  ordered_stems: Int,
  confirmed_stems: Int?,
  is_upper_case: Bool,
}

pub data Sheets {
  trolley_height_cm: Int,
  clearance_cm: Int,
  bucket_height_cm: Int,
  buckets_per_shelf: Int,
  rates: [Int; 3],  // in cents, for a trolley, a shelf and a bucket
  flowers: List<Flower>,
  tolerances: List<Text>,
  rows: List<SheetRow>,
  is_dutch: Bool,
}

const buyers: List<Text> = ["Blumen Meyer", "Dupont"]

pub fn DrawnSheets.sheets(self) -> Sheets {
  // Each of two varieties comes in two lengths, and the other may have the same ones.
  flowers = List.filled_by(4, at => Flower {
    variety: if at % 2 == 0 { "Rose Red Naomi" } else { "Tulip" },
    length_cm: @products[at].half_length * 2 + at / 2,
    stems_per_bunch: @products[at].stems_per_bunch,
    bunches_per_bucket: @products[at].bunches_per_bucket,
  })

  tallest = flowers.map(flower => flower.length_cm).max() else panic("there are four")
  Sheets {
    trolley_height_cm: max(tallest, @bucket_height_cm) + @clearance_cm + @spare_height_cm,
    clearance_cm: @clearance_cm,
    bucket_height_cm: @bucket_height_cm,
    buckets_per_shelf: @buckets_per_shelf,
    rates: [@rates[0], @rates[1], @rates[2]],
    flowers,
    tolerances: @tolerances.map(tolerance => Text(tolerance.text)),
    rows: ([@first_row].list() + @other_rows).map(row => @sheet_row(row, flowers[row.product])),
    is_dutch: @is_dutch,
  }
}

fn DrawnSheets.sheet_row(self, row: DrawnRow, flower: Flower) -> SheetRow {
  is_confirmed = @confirmed.has((row.order, row.product))
  per_bunch = flower.stems_per_bunch

  // Stems that would split a bunch are only accepted once another number is confirmed.
  ordered_stems = match row.unit {
    :stems => row.quantity * per_bunch + if is_confirmed { 1 } else { 0 }
    :bunches => row.quantity * per_bunch
    :buckets => row.quantity * flower.bunches_per_bucket * per_bunch
  }

  confirmed_bunches = match row.confirmation {
    :rounded_down => ordered_stems / per_bunch
    :rounded_up => ordered_stems.ceil_div(per_bunch)
    :bunches(count) => count
  }

  shipment = @shipments[row.order]
  buyer = (shipment else row.order) % 2
  SheetRow {
    order: "a-{row.order}",
    shipment: shipment.map(number => "a-{number}"),  // An order may have the same id.
    buyer: buyers[buyer],
    tolerance_hundredths: @tolerances[buyer].hundredths,
    flower,
    quantity: if row.unit is :stems { ordered_stems } else { row.quantity },
    unit: row.unit.name,
    ordered_stems,
    confirmed_stems: if is_confirmed { confirmed_bunches * per_bunch } else { none },
    is_upper_case: row.is_upper_case,
  }
}

pub fn Flower.name(self) -> Text { "{@variety} {@length_cm} cm" }

// What the row travels in: an order's id, or "shipment" and its id.
pub fn SheetRow.load(self) -> Text { @shipment.map(id => "shipment {id}") else @order }

// In a shipment, each order's products stand alone, so their names start with its id.
pub fn SheetRow.product(self) -> Text {
  if @shipment is none { @flower.name() } else { "{@order}: {@flower.name()}" }
}

pub fn Sheets.flower(self, name: Str) -> Flower {
  @flowers.first_where(flower => name.ends_with(flower.name()))
    else panic("no product is called {name}")
}

// The loads, as they first appear.
pub fn Sheets.loads(self) -> List<Text> { Set.of(@rows.map(row => row.load())).keys() }

// A load's orders, as they first appear.
pub fn Sheets.orders_in(self, load: Str) -> List<Text> {
  Set.of(@rows.filter(row => row.load() == load).map(row => row.order)).keys()
}

// The same sheets with no shipments.
pub fn Sheets.apart(self) -> Sheets {
  Sheets { ..self, rows: @rows.map(row => SheetRow { ..row, shipment: none }) }
}

// The confirmed stems of each product, order by order.
pub fn Sheets.stems_of(self, load: Str) -> Map<Text, Int> {
  var stems = Map<Text, Int>()
  for row in @orders_in(load).flat_map(order => @rows.filter(row => row.order == order)) {
    stems.get_or_insert(row.product(), 0) += (row.confirmed_stems else row.ordered_stems)
  }

  stems
}

pub fn Sheets.rows_for(self, load: Str, product: Str) -> List<SheetRow> {
  @rows.filter(row => row.is_for(load, product))
}

// Whether a product's rows are confirmed, and not only rounded.
pub fn is_fixed(rows: [SheetRow]) -> Bool {
  per_bunch = rows[0].flower.stems_per_bunch
  is_only_rounded = rows.any(row => row.ordered_stems % per_bunch != 0)
    and rows.all(
      row => row.confirmed_stems is some(stems) and (stems - row.ordered_stems).abs() < per_bunch
    )
  rows[0].confirmed_stems is not none and not is_only_rounded
}

// Whether these stems are within the tolerance of what a product's rows ordered.
pub fn is_tolerated(stems: Int, rows: [SheetRow]) -> Bool {
  ordered = rows.sum(row => row.ordered_stems)
  (stems - ordered).abs() * 10_000 <= ordered * rows[0].tolerance_hundredths
}

// Writes a product's stems in confirmed_stems, shared among its rows as README.md says.
pub fn Sheets.confirm(edit self, load: Str, product: Str, stems: Int) {
  per_bunch = @flower(product).stems_per_bunch
  var rows_left = @rows.count(row => row.is_for(load, product)), stems_left = stems
  for edit row in @rows {
    if not row.is_for(load, product) { continue }
    share = if rows_left == 1 { stems_left } else { min(stems_left, per_bunch) }
    row.confirmed_stems = share
    rows_left -= 1
    stems_left -= share
  }

  @rows.retain(row => row.confirmed_stems != 0)
}

pub fn SheetRow.is_for(self, load: Str, product: Str) -> Bool {
  @load() == load and @product() == product
}

pub fn Sheets.files(self) -> Files {
  rates = @rates.map(cents => "{cents / 100}.{(cents % 100).zero_pad(2)}").join(",")
  equipment =
    "{@trolley_height_cm},{@clearance_cm},{@bucket_height_cm},{@buckets_per_shelf},{rates}"
  products = @flowers.map(
    flower => "{flower.variety},{flower.length_cm},{flower.stems_per_bunch},{flower.bunches_per_bucket}"
  )
  has_shipments = @rows.any(row => row.shipment is not none)
  header = if has_shipments { shipments_header } else { orders_header }
  Files(
    @csv(header.trim(), @rows.map(row => row.text(has_shipments))),
    @csv(equipment_sheet.lines()[0], [equipment]),
    @csv(products_sheet.lines()[0], products),
    @csv(buyers_sheet.lines()[0], List.filled_by(2, at => "{buyers[at]},{@tolerances[at]}")),
  )
}

fn Sheets.csv(self, header: Str, rows: [Text]) -> Text {
  text = "{header}\n{rows.join("\n")}\n"
  if @is_dutch {
    text.replace(",", ";").replace(".", ",").replace("\n", "\r\n")
  } else {
    text
  }
}

fn SheetRow.text(self, has_shipments: Bool) -> Text {
  confirmed = @confirmed_stems.map(stems => "{stems}") else ""
  var text =
    "{@order},{@buyer},{@flower.variety},{@flower.length_cm},{@quantity},{@unit},{confirmed}"
  if has_shipments { text.add(",{@shipment else ""}") }
  if @is_upper_case { text.upper_ascii() } else { text }
}
