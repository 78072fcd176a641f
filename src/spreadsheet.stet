// Reads the rows of a CSV file as people keep one, with empty rows and columns of their own.
import csv

pub data NoHeader {}

NoHeader is Shown {
  fn text(self) -> Text { "the file is empty" }
}

pub type NoColumn { name: Text }

NoColumn is Shown {
  fn text(self) -> Text { "the first line has no column named {@name}" }
}

pub data HiddenRow { line: Size }

HiddenRow is Shown {
  fn text(self) -> Text {
    "ditto marks (\") may have hidden a row, since a cell has a line break and a whole row's"
      + " commas, in the row that begins on line {@line}"
  }
}

// Moves to the next row that has anything in it, and returns false if there's none.
fn next_filled_row(edit reader: csv.Reader) -> Bool {
  while reader.next() {
    if not are_blank(reader.row) { return true }
  }

  false
}

fn are_blank(cells: [Text]) -> Bool { cells.all(cell => cell.is_blank()) }

// Two lone quotes in a column are valid CSV, in which all that's between them is one cell.
fn refuse_hidden_row(reader: csv.Reader, cells_per_row: Size) {
  for cell in reader.row {
    has_line_break = cell.has('\n') or cell.has('\r')
    if has_line_break and cell.count(",") >= cells_per_row - 1 {
      fail HiddenRow { line: reader.line }
    }
  }
}

// The first row that has anything in it. Its names are trimmed, and in lower case.
type Header { names: List<Text>, line: Size }

// Leaves the reader at the header's row.
fn read_header(edit reader: csv.Reader) -> Header {
  if not next_filled_row(edit reader) { fail NoHeader {} }
  Header { names: reader.row.map(name => name.trim().lower_ascii()), line: reader.line }
}

fn Header.positions_of(self, columns: [Text]) -> List<Size> {
  columns.map(name => {
    if @names.count(other => other == name) > 1 {
      fail csv.ParseError { line: @line, kind: :duplicate_column }
    }

    @names.find(name) else fail NoColumn { name }
  })
}

// Whether a file has a header with these columns, whatever is wrong below it.
pub fn has_header(file: [u8], columns: [Text]) -> Bool {
  // The lines that come before the first that isn't UTF-8 can still be read.
  var text = ""
  for line in file.split_inclusive('\n') { text.add(line.utf8() else break) }

  var reader = csv.reader(text, ',')
  _ = (read_header(edit reader).positions_of(columns)) catch _ { return false }
  true
}

// One row's cells, in the order of `columns`.
pub type Cells { columns: [Text], cells: List<Text>, line: Size }

// The cells get a header of their own, since csv would refuse the file's if it repeated an extra
// column.
pub fn Cells.decode<T: csv.Csv + Owned>(self) -> T {
  var text = ""
  csv.add_exact_row(edit text, @columns, ',')
  csv.add_exact_row(edit text, @cells, ',')
  var reader = csv.named_reader(text, ',')
  if not reader.next() { panic("a row was written below the header") }
  reader.decode<T>(csv.RecordOptions { trim_cells: true }) catch e {
    fail csv.RecordError { ..e, line: @line }
  }
}

// Passes on each row below the header that has anything in one of `columns`.
pub fn each_row<E>(text: Str, columns: [Text], handle: fn(Cells) fails E) {
  var reader = csv.reader(text, ',')
  header = read_header(edit reader)
  cells_per_row = header.names.size
  refuse_hidden_row(reader, cells_per_row)
  positions = header.positions_of(columns)

  while next_filled_row(edit reader) {
    refuse_hidden_row(reader, cells_per_row)

    // A comma too many or too few would put a number in the wrong column.
    if reader.row.size != cells_per_row {
      fail csv.ParseError { line: reader.line, kind: :wrong_cell_count }
    }

    cells = positions.map(at => reader.row[at])
    if not are_blank(cells) { handle(Cells { columns, cells, line: reader.line }) }
  }
}
