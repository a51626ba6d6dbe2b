// Returns the rows as they were read, or else the mistakes.
fn read_pairs(text: Str) -> Text {
  var pairs = List<Text>()
  each_row(
    text,
    ["name", "count"],
    row => pairs.push("{row.name("name")}={row.count("count")}"),
  ) catch e {
    return e.list.map(mistake => "{mistake.line}: {mistake.message}").join("\n")
  }

  pairs.join(" ")
}

test "columns are found by name, and others are ignored" {
  expect read_pairs("note,Count, NAME \nx, 3 ,Ann\n,,\n\ny,4,Bo\n") == "Ann=3 Bo=4"
}

test "a Dutch spreadsheet's export is read" {
  expect read_pairs("\u{feff}name;count\r\nMeyer, Köln;3\r\n") == "Meyer, Köln=3"
}

test "a blank row is ignored, whatever its width and wherever it is" {
  blank = each(" ", "\t", ",", ",,,")
  expect read_pairs("name,count\nAnn,3\n{blank}\n") == "Ann=3"
  expect read_pairs("{blank}\nname,count\nAnn,3\n") == "Ann=3"
}

test "other columns are ignored even if they share a heading" {
  expect read_pairs("name,count,{each("note,note", " , ")}\nAnn,3,,\n") == "Ann=3"
}

test "the commas in another column aren't taken for the separator" {
  expect read_pairs("name;count;street, number, town, country\nAnn;3;Ring, 4, Köln, DE\n")
    == "Ann=3"
}

test "a missing column is named" {
  expect read_pairs("name,amount\n") == "1: the header lacks count"
  expect read_pairs("") == "1: the header lacks name, count"
}

test "a cell is never taken from a column that may be the wrong one" {
  expect read_pairs("name,count,{each("count", " Count")}\nAnn,3,4\n")
    == "1: two columns have the same name"
  expect read_pairs("name,count\n{each("Ann", "Ann,1,000")}\n")
    == "2: a row has a different number of cells than the header"
}

test "every bad row is reported, with its line" {
  expect read_pairs("name,count\nAnn,0\nBo,1\n,2\nCy,1.000\nDi,99999999999999999999\nE\u{1b}d,1\n")
    == """
      2: count must be at least 1, but is "0"
      4: name must be a name on one line, but is blank
      5: count must be a whole number in plain digits, but is "1.000"
      6: count is too large to count
      7: name must be a name on one line, but is "E\u{1b}d"
      """
}

test "a row of the wrong width doesn't hide the mistakes after it" {
  expect read_pairs("\n,\nname,count\nAnn\n \nBo,0\n") == """
    4: a row has a different number of cells than the header
    6: count must be at least 1, but is "0"
    """
}

test "broken CSV ends the reading, and keeps the earlier mistakes" {
  expect read_pairs("name,count\nAnn,-1\n\"Bo,1\n") == """
    2: count must be a whole number in plain digits, but is "-1"
    3: a quote isn't closed
    """
}

test "a decimal has a point or a comma, and at most two places" {
  expect parse_hundredths(each("12.5", "12,50")) == 12.50
  expect parse_hundredths("0") == 0
  expect parse_hundredths(each("", "-1", "1.000", "1,000", "1.000,00", "1e3", ".5", "5.")) is none
}

table Clutter | text: Str {
  nothing     | ""
  space       | " "
  word        | "note"
  commas      | "a, b, c, d, e, f, g"
  semicolons  | "a; b; c; d; e; f; g"
  bars        | "a | b | c | d | e | f | g"
  quote       | "5\" pot"
  two_lines   | "a\nb"
}

type CellCount = Int where 1 <= it <= 8

data BlankRow { width: CellCount, has_spaces: Bool }

// What surrounds a row's name and count.
data Surroundings { above: List<BlankRow>, cells: [Clutter; 3] }

// Writes a row as a spreadsheet does, with quotes only where they're needed.
fn Surroundings.around(self, name: Str, count: Str, separator: Str) -> Text {
  blanks = @above.map(row => {
    cell: Text = if row.has_spaces { " " } else { "" }
    List.filled(row.width, cell).join(separator) + "\n"
  })

  others = @cells.map(cell => if [separator, "\"", "\n"].any(mark => cell.text.contains(mark)) {
    "\"" + cell.text.replace("\"", "\"\"") + "\""
  } else {
    Text(cell.text)
  })

  cells: List<Text> = [others[0], name, others[1], count, others[2]]
  blanks.join("") + cells.join(separator) + "\n"
}

test "other columns and blank rows never change what's read" (rows: [Surroundings; 3]) {
  separator = each(",", ";", "\t", "|")
  text = rows[0].around("name", "count", separator)
    + rows[1].around("Ann", "3", separator)
    + rows[2].around("Bo", "4", separator)
  expect read_pairs(text) == "Ann=3 Bo=4"
}
