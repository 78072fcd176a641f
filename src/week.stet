// The week's exercises, as the teachers list them in a spreadsheet.
import csv
import ./shop { Mm, Rect }

// As with lengths, the limit is that of the old module's C ints.
pub type Count = Int where 1 <= it <= 2_147_483_647

pub type Hundredths = Decimal(2)

// In millimeters.
pub type Thickness = Hundredths where it > 0, "must be more than 0"

pub fn thickness_text(thickness: Thickness) -> Text {
  "{thickness.text().without_trailing_zeros()} mm"
}

pub data Exercise { name: Text, plates: Count, size: Rect, thickness: Thickness }

// The steel that these exercises' plates come to, in square millimeters.
pub spec fn area_asked_for(exercises: [Exercise]) -> Int {
  exercises.sum(exercise => exercise.plates * (exercise.size.length * exercise.size.width))
}

type Name = Text where not it.is_blank(), "can't be blank"
type CountOrZero = Int where 0 <= it <= 2_147_483_647

const columns: List<Text> = ["exercise", "plates", "length", "width", "thickness"]

// The count is read first, since a row that needs no plates may leave its sizes out.
data Need { plates: CountOrZero }
Need is csv.Csv

data Row { exercise: Name, length: Mm, width: Mm, thickness: Thickness }
Row is csv.Csv

pub type NoHeader {}

NoHeader is Shown {
  fn text(self) -> Text { "the file is empty" }
}

pub type NoColumn { name: Text }

NoColumn is Shown {
  fn text(self) -> Text { "the first line has no column named {@name}" }
}

// Moves to the next row that has anything in it, and returns false if there's none.
fn next_filled_row(edit reader: csv.Reader) -> Bool {
  while reader.next() {
    if not are_blank(reader.row) { return true }
  }

  false
}

fn are_blank(cells: [Text]) -> Bool { cells.all(cell => cell.is_blank()) }

// Returns where each of `columns` is in the header, which is the reader's current row.
fn find_columns(reader: csv.Reader) -> List<Size> {
  names = reader.row.map(name => name.trim().lower_ascii())
  columns.map(name => {
    if names.count(other => other == name) > 1 {
      fail csv.ParseError { line: reader.line, kind: :duplicate_column }
    }

    names.find(name) else fail NoColumn { name }
  })
}

// Reads a row's cells for `columns`. They get a header of their own, since csv would refuse the
// file's if it repeated an extra column.
fn decode<T: csv.Csv + Owned>(cells: [Text], line: Size) -> T {
  var text = ""
  csv.add_exact_row(edit text, columns, ',')
  csv.add_exact_row(edit text, cells, ',')
  var reader = csv.named_reader(text, ',')
  if not reader.next() { panic("a row was written below the header") }
  reader.decode<T>(csv.RecordOptions { trim_cells: true }) catch e {
    fail csv.RecordError { ..e, line }
  }
}

// Returns the exercises that need any plates.
pub fn read(text: Str) -> List<Exercise> {
  var reader = csv.reader(text, ',')
  if not next_filled_row(edit reader) { fail NoHeader {} }
  positions = find_columns(reader)
  cells_per_row = reader.row.size

  var exercises = List<Exercise>()
  while next_filled_row(edit reader) {
    // A comma too many or too few would put a number in the wrong column.
    if reader.row.size != cells_per_row {
      fail csv.ParseError { line: reader.line, kind: :wrong_cell_count }
    }

    cells = positions.map(at => reader.row[at])
    if are_blank(cells) { continue }
    plates = Count.of(decode<Need>(cells, reader.line).plates) else continue
    row = decode<Row>(cells, reader.line)
    size = Rect { length: row.length, width: row.width }
    exercises.push(Exercise { name: row.exercise, plates, size, thickness: row.thickness })
  }

  exercises
}
