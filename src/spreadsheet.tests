import ./samples { problem }

const columns: List<Text> = ["name", "count"]

// Returns the line that each row begins on.
fn lines_read(text: Str) -> List<Size> {
  var lines = List<Size>()
  each_row(text, columns, cells => lines.push(cells.line))
  lines
}

type Line = Int where 0 <= it <= 3
type Column = Int where 0 <= it <= 3

// A header and three rows, with a ditto mark in each of these cells.
fn with_marks(marks: [(Line, Column)], line_end: Str = "\n") -> Text {
  var rows: List<List<Text>> = [["room", "name", "count", "note"]]
  for _ in 0..3 { rows.push(["B2", "Lap", "4", ""]) }
  for (line, column) in marks { rows[line][column] = "\"" }
  rows.map(row => row.join(",")).join(line_end)
}

test "a file with ditto marks in any one column is refused" (column: Column, lines: List<Line>) {
  text = with_marks(lines.map(line => (line, column)), each("\n", "\r\n"))
  if lines.is_empty() {
    expect lines_read(text) == [2, 3, 4]
  } else {
    expect lines_read(text) fails _
  }
}

test "a file with two ditto marks anywhere below its header is refused" {
  text = with_marks([(each(1..=3), each(0..=3)), (each(1..=3), each(0..=3))])
  expect lines_read(text) fails _
}

// No cell has a whole row's commas, since the header has grown. README.md gives this limit.
test "marks in different columns can still make the rows part of the header" {
  expect lines_read(with_marks([(0, 3), (1, 0), (1, 1), (3, 0)])).is_empty()
}

test "a header that hides a row still has its columns, and is refused before they're looked for" {
  expect has_header("name,count,\"\nLap,4,\"\n", columns)
  expect problem(lines_read, "name,room,\"\nLap,B2,\"\n").contains("ditto")
}

test "any cell is refused just if it has a line break and the commas of a whole row" {
  var rows: List<List<Text>> = [
    ["name", "count", "note"],
    ["Lap", "4", "flat,\nthen uphill"],
    ["", "", "bring gloves"],
    ["Tee", "0", ""],
  ]

  // These are in the header, in each column, and in a row that's otherwise ignored.
  (row, column, line) = each((0, 2, 2), (1, 0, 3), (1, 1, 3), (2, 2, 5), (3, 2, 6))
  commas = each(0..=3)
  line_break = each("", "\n", "\r\n", "\r")
  rows[row][column] = each("a{line_break}{",".repeat(commas)}", "{",".repeat(commas)}{line_break}a")

  var text = ",,,,,,\n"  // It's the header that says how long a row is.
  for cells in rows { csv.add_exact_row(edit text, cells, ',') }
  if commas >= 2 and not line_break.is_empty() {
    expect problem(lines_read, text).contains("ditto")
      and problem(lines_read, text).ends_with("line {line}")
  } else {
    expect lines_read(text).size == 2
  }
}
