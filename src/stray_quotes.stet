// Two stray quotes, such as ditto marks, make one cell of all that's between them. This tells when
// that may include rows. The cells are a row's, before they're trimmed.
import unicode
import ./sheets { is_digits }

const line_breaks = ascii_set("\r\n")

// What a sheet's rows look like.
pub data Layout { separator: Text, width: Int, quantity_at: Size? }

pub fn Layout.may_hide_rows(self, cells: [Text]) -> Bool {
  @has_row_sized_cell(cells) or @swallowed_lines(cells).any(line => line.size >= @width)
}

// The quotes may have added cells to the header, so its width doesn't say which rows are complete.
pub fn Layout.header_may_hide_rows(self, cells: [Text]) -> Bool {
  @has_row_sized_cell(cells) or not @swallowed_lines(cells).is_empty()
}

fn Layout.has_row_sized_cell(self, cells: [Text]) -> Bool {
  cells.any(cell => spans_lines(cell) and cell.count(@separator) >= @width - 1)
}

// Quotes in different columns can hide a row in a cell with fewer separators. So this reads each
// line as if it had no quotes, and returns those that have a quantity which isn't the row's own.
fn Layout.swallowed_lines(self, cells: [Text]) -> List<List<Text>> {
  if not cells.any(cell => spans_lines(cell)) { return [] }
  at = @quantity_at else return []

  var lines = cells.join(@separator)
    .split_in(line_breaks)
    .map(line => line.split_text(@separator).map(cell => Text(cell)))
  lines.remove(cells.first_items(at).sum(cell => cell.split_in(line_breaks).size - 1))
  lines.filter(line => line.get(at) is some(cell) and is_digits(unicode.trim(cell)))
}

fn spans_lines(cell: Str) -> Bool { cell.find_in(line_breaks) is not none }
