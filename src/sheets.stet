// Reads the CSV files that people keep in a spreadsheet, and collects the mistakes in them.
import csv
import unicode
import ./products { Count }
import ./stray_quotes { Layout }

pub data Mistake { line: Size, message: Text }

// The failure for a sheet. It has the first mistake of each row that has one.
pub data Mistakes { list: List<Mistake> }

// The failure for one row.
pub data BadRow { message: Text }

pub type Row { cells: Map<Text, Text> }

pub type Hundredths = Decimal(2)

// Passes each row that isn't blank to `handle`. The header needs all of `columns`, in any order.
// If it lacks one of `optional_columns`, that's blank in every row. If the sheet has a
// `quantity_column`, it's a mistake for quotes to hold what may be rows.
pub fn each_row(
  text: Str,
  columns: [Str],
  handle: fn(Row) fails BadRow,
  optional_columns: [Str] = [],
  quantity_column: Str? = none,
) {
  // A row that's refused is never just left out.
  claim if succeeds { handle_row never failed }

  var mistakes = List<Mistake>()
  {
    separator = separator_of(text, columns)
    var reader = csv.reader(text, separator)
    headings = read_headings(edit reader)
    layout = quantity_column.map(column => Layout {
      separator: "{Char(separator)}",
      width: headings.size,
      quantity_at: headings.find_where(heading => heading == column),
    })

    if layout is some(rows) and rows.header_may_hide_rows(reader.row) {
      fail Mistakes.one(reader.line, stray_quote)
    }

    missing = columns.filter(column => not headings.any(heading => heading == column))
    if not missing.is_empty() {
      fail Mistakes.one(reader.line, "the header lacks {missing.join(", ")}")
    }

    if (columns + optional_columns).any(
      column => headings.count(heading => heading == column) > 1
    ) {
      fail Mistakes.one(reader.line, "two columns have the same name")
    }

    while reader.next() {
      invariant mistakes.size > 0 or handle_row never failed

      if layout is some(rows) and rows.may_hide_rows(reader.row) {
        mistakes.push(Mistake { line: reader.line, message: stray_quote })
        continue
      }

      cells = trimmed(reader.row) else continue
      if cells.size != headings.size {
        message = "a row has a different number of cells than the header"
        mistakes.push(Mistake { line: reader.line, message })
        continue
      }

      var row = Row { cells: Map() }
      for column in optional_columns { row.cells[column] = "" }
      for at, heading in headings { row.cells[heading] = cells[at] }
      handle_row(row, handle) catch e {
        mistakes.push(Mistake { line: reader.line, message: e.message })
      }
    }
  } catch csv.ParseError(e) {
    mistakes.push(Mistake { line: e.line, message: "{e.kind.message()}" })
  }

  if not mistakes.is_empty() { fail Mistakes { list: mistakes } }
}

const stray_quote = "a quoted cell spans lines, so a stray quote may be hiding rows"

const separators: List<csv.Separator> = [',', ';', '\t', '|']

// The separator is the one that splits the header into these columns. If none does, the guess only
// serves to say what's wrong.
fn separator_of(text: Str, columns: [Str]) -> csv.Separator {
  for separator in separators {
    var reader = csv.reader(text, separator)
    headings = read_headings(edit reader) catch csv.ParseError(_) { continue }
    if columns.all(column => headings.any(heading => heading == column)) { return separator }
  }

  csv.guess_separator(text)
}

// The header is the first row that isn't blank.
fn read_headings(edit reader: csv.Reader) -> List<Text> {
  while reader.next() {
    cells = trimmed(reader.row) else continue
    return cells.map(cell => unicode.name_key(cell))
  }

  []
}

// Returns none for a blank row.
fn trimmed(row: [Text]) -> List<Text>? {
  cells = row.map(cell => Text(unicode.trim(cell)))
  if cells.all(cell => cell.is_empty()) { none } else { cells }
}

// Claims can't name the calls of a closure, so they name this function's.
pub fn handle_row(row: Row, handle: fn(Row) fails BadRow) { handle(row) }

pub fn Mistakes.one(line: Size, message: Str) -> Mistakes {
  Mistakes { list: [Mistake { line, message }] }
}

pub fn Row.text(self, column: Str) -> Str {
  @cells.get(column) else panic("only the columns that were asked for are read")
}

// The failure for a cell that isn't what its column needs.
pub fn Row.bad_cell(self, column: Str, expected: Str) -> BadRow {
  found = if @text(column).is_empty() { "blank" } else { "\"{@text(column)}\"" }
  BadRow { message: "{column} must be {expected}, but is {found}" }
}

pub fn Row.name(self, column: Str) -> Text {
  name = @text(column)
  if name.is_empty() or name.chars.any(c => c.is_unsafe_to_print()) {
    fail @bad_cell(column, "a name on one line")
  }

  name
}

pub spec fn Row.says(self, column: Str, number: Int) -> Bool {
  @cells.get(column) is some(cell)
    and cell.size > 0
    and cell.bytes.all(byte => '0' <= byte <= '9')
    and value_of_digits(cell, 10) == number
}

pub spec fn Row.is_blank(self, column: Str) -> Bool {
  @cells.get(column) is some(cell) and cell.size == 0
}

// This takes only digits, since 1.000 is one in English and a thousand in Dutch.
pub fn Row.count(self, column: Str) -> Count {
  claim if succeeds { @says(column, result) }

  digits = @text(column)
  if not is_digits(digits) { fail @bad_cell(column, "a whole number in plain digits") }
  number = digits.parse_digits(10) else fail BadRow { message: "{column} is too large to count" }
  Count.of(number) else fail @bad_cell(column, "at least 1")
}

// Reads 12, 12.5 or 12,50. A third place is refused, since the mark may be one for thousands.
pub fn parse_hundredths(text: Str) -> Hundredths? {
  number = text.replace(",", ".")
  (whole, fraction) = number.cut('.')
  if not is_digits(whole) { return none }
  if fraction is some(places) and not (is_digits(places) and places.size <= 2) { return none }
  Hundredths.read(number)
}

pub fn is_digits(text: Str) -> Bool {
  not text.is_empty() and text.bytes.all(byte => byte.is_digit())
}
