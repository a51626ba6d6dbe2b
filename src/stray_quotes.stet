// Two stray quotes, such as ditto marks, make one cell of all that's between them. This tells when
// that may include rows of the orders.
import unicode
import ./sheets { BadRow, RawRow, is_digits }

const line_breaks = ascii_set("\r\n")

pub fn refuse_stray_quotes(row: RawRow, quantity_column: Str) {
  if row.cells.any(cell => spans_lines(cell)) and may_hide_rows(row, quantity_column) {
    fail BadRow { message: "a quoted cell spans lines, so a stray quote may be hiding rows" }
  }
}

fn may_hide_rows(row: RawRow, quantity_column: Str) -> Bool {
  separator = "{Char(row.header.separator)}"
  width = row.header.headings.size
  if row.cells.any(cell => spans_lines(cell) and cell.count(separator) >= width - 1) { return true }

  // Quotes in different columns can hide a complete row in a cell with fewer separators. In the
  // header, they may have added cells, so its width doesn't say which rows are complete.
  quantity_at =
    row.header.headings.find_where(heading => heading == quantity_column) else return false
  swallowed_lines(row.cells, separator, quantity_at)
    .any(line => row.is_header or line.size >= width)
}

// Reads each of a row's lines as if it had no quotes, and returns the cells of those that have a
// quantity which isn't the row's own.
fn swallowed_lines(cells: [Text], separator: Str, quantity_at: Size) -> List<List<Text>> {
  // The row's own quantity is on the line where the cells before it end.
  own_line = unquoted_lines(cells.first_items(quantity_at), separator).size - 1

  var lines = unquoted_lines(cells, separator)
  lines.remove(own_line)
  lines.filter(line => line.get(quantity_at) is some(cell) and is_digits(unicode.trim(cell)))
}

// The cells of each line, split at every separator.
fn unquoted_lines(cells: [Text], separator: Str) -> List<List<Text>> {
  cells.join(separator)
    .split_in(line_breaks)
    .map(line => line.split_text(separator).map(cell => Text(cell)))
}

fn spans_lines(cell: Str) -> Bool { cell.find_in(line_breaks) is not none }
