// Reads the CSV files that people keep in a spreadsheet, and collects the mistakes in them.
import csv
import unicode
import ./products { Count }

pub data Mistake { line: Size, message: Text }

// The failure for a sheet. It has the first mistake of each row that has one.
pub data Mistakes { list: List<Mistake> }

// The failure for one row.
pub data BadRow { message: Text }

pub type Row { cells: Map<Str, Text> }

pub type Hundredths = Decimal(2)

// A row as it was split, before its cells are trimmed or counted.
pub data RawRow { cells: [Text], header: read Header, is_header: Bool }

// The headings are keys, as `unicode.name_key` makes them.
pub data Header { separator: csv.Separator, headings: List<Text> }

// Passes each row that isn't blank to `handle`. The header needs all of `columns`, in any order.
// If it lacks one of `optional_columns`, that's blank in every row. Before anything else, `screen`
// may refuse the header or any row below it, even a blank one.
pub fn each_row(
  text: Str,
  columns: [Str],
  handle: fn(Row) fails BadRow,
  optional_columns: [Str] = [],
  screen: fn(RawRow) fails BadRow = accept_any,
) {
  // A row that's refused is never just left out.
  claim if succeeds { handle_row never failed }

  var mistakes = List<Mistake>()
  {
    separator = separator_of(text, columns)
    var reader = csv.reader(text, separator)
    header = Header { separator, headings: read_headings(edit reader) }
    {
      screen(RawRow { cells: reader.row, header, is_header: true })
      header.check(columns, optional_columns)
    } catch e {
      fail Mistakes.one(reader.line, e.message)
    }

    while reader.next() {
      invariant mistakes.size > 0 or handle_row never failed

      {
        screen(RawRow { cells: reader.row, header, is_header: false })
        if header.row(reader.row, optional_columns) is some(row) { handle_row(row, handle) }
      } catch e {
        mistakes.push(Mistake { line: reader.line, message: e.message })
      }
    }
  } catch csv.ParseError(e) {
    mistakes.push(Mistake { line: e.line, message: "{e.kind.message()}" })
  }

  if not mistakes.is_empty() { fail Mistakes { list: mistakes } }
}

// The screen for a sheet that has no rule of its own.
pub fn accept_any(_row: RawRow) {}

fn Header.check(self, columns: [Str], optional_columns: [Str]) {
  missing = columns.filter(column => @count(column) == 0)
  if not missing.is_empty() {
    fail BadRow { message: "the header lacks {missing.join(", ")}" }
  }

  if (columns + optional_columns).any(column => @count(column) > 1) {
    fail BadRow { message: "two columns have the same name" }
  }
}

fn Header.count(self, column: Str) -> Int { @headings.count(heading => heading == column) }

// Names the cells by their columns. Returns none for a blank row.
fn Header.row(self, raw_cells: [Text], optional_columns: [Str]) -> Row? {
  cells = try trimmed(raw_cells)
  if cells.size != @headings.size {
    fail BadRow { message: "a row has a different number of cells than the header" }
  }

  var row = Row { cells: Map() }
  for column in optional_columns { row.cells[column] = "" }
  for at, heading in @headings { row.cells[heading] = cells[at] }
  row
}

const separators: List<csv.Separator> = [',', ';', '\t', '|']

// The separator is the one that splits the header into these columns. If none does, the guess only
// serves to say what's wrong.
fn separator_of(text: Str, columns: [Str]) -> csv.Separator {
  for separator in separators {
    var reader = csv.reader(text, separator)
    headings = read_headings(edit reader) catch csv.ParseError(_) { continue }
    if columns.all(column => headings.any(heading => heading == column)) { return separator }
  }

  csv.guess_separator(text)
}

// The header is the first row that isn't blank.
fn read_headings(edit reader: csv.Reader) -> List<Text> {
  while reader.next() {
    cells = trimmed(reader.row) else continue
    return cells.map(cell => unicode.name_key(cell))
  }

  []
}

// Returns none for a blank row.
fn trimmed(row: [Text]) -> List<Text>? {
  cells = row.map(cell => Text(unicode.trim(cell)))
  if cells.all(cell => cell.is_empty()) { none } else { cells }
}

// Claims can't name the calls of a closure, so they name this function's.
pub fn handle_row(row: Row, handle: fn(Row) fails BadRow) { handle(row) }

pub fn Mistakes.one(line: Size, message: Str) -> Mistakes {
  Mistakes { list: [Mistake { line, message }] }
}

pub fn Row.text(self, column: Str) -> Str {
  @cells.get(column) else panic("only the columns that were asked for are read")
}

// The failure for a cell that isn't what its column needs.
pub fn Row.bad_cell(self, column: Str, expected: Str) -> BadRow {
  found = if @text(column).is_empty() { "blank" } else { "\"{@text(column)}\"" }
  BadRow { message: "{column} must be {expected}, but is {found}" }
}

pub fn Row.name(self, column: Str) -> Text {
  name = @text(column)
  if name.is_empty() or name.chars.any(c => c.is_unsafe_to_print()) {
    fail @bad_cell(column, "a name on one line")
  }

  name
}

pub spec fn Row.says(self, column: Str, number: Int) -> Bool {
  @cells.get(column) is some(cell)
    and cell.size > 0
    and cell.bytes.all(byte => '0' <= byte <= '9')
    and value_of_digits(cell, 10) == number
}

pub spec fn Row.is_blank(self, column: Str) -> Bool {
  @cells.get(column) is some(cell) and cell.size == 0
}

// This takes only digits, since 1.000 is one in English and a thousand in Dutch.
pub fn Row.count(self, column: Str) -> Count {
  claim if succeeds { @says(column, result) }

  digits = @text(column)
  if not is_digits(digits) { fail @bad_cell(column, "a whole number in plain digits") }
  number = digits.parse_digits(10) else fail BadRow { message: "{column} is too large to count" }
  Count.of(number) else fail @bad_cell(column, "at least 1")
}

// Reads 12, 12.5 or 12,50. A third place is refused, since the mark may be one for thousands.
pub fn parse_hundredths(text: Str) -> Hundredths? {
  number = text.replace(",", ".")
  (whole, fraction) = number.cut('.')
  if not is_digits(whole) { return none }
  if fraction is some(places) and not (is_digits(places) and places.size <= 2) { return none }
  Hundredths.read(number)
}

pub fn is_digits(text: Str) -> Bool {
  not text.is_empty() and text.bytes.all(byte => byte.is_digit())
}
