// The week's exercises, as the teachers list them in a spreadsheet.
import csv
import ./shop { Mm, Rect }

// As with lengths, the limit is that of the old module's C ints.
pub type Count = Int where 1 <= it <= 2_147_483_647

pub type Hundredths = Decimal(2)

// In millimeters.
pub type Thickness = Hundredths where it > 0, "must be more than 0"

pub fn thickness_text(thickness: Thickness) -> Text {
  "{thickness.text().without_trailing_zeros()} mm"
}

pub data Exercise { name: Text, plates: Count, size: Rect, thickness: Thickness }

// The steel that these exercises' plates come to, in square millimeters.
pub spec fn area_asked_for(exercises: [Exercise]) -> Int {
  exercises.sum(exercise => exercise.plates * (exercise.size.length * exercise.size.width))
}

type Name = Text where not it.is_blank(), "can't be blank"
type CountOrZero = Int where 0 <= it <= 2_147_483_647

const columns: List<Text> = ["exercise", "plates", "length", "width", "thickness"]

// The count is read first, since a row that needs no plates may leave its sizes out.
data Need { plates: CountOrZero }
Need is csv.Csv

data Row { exercise: Name, length: Mm, width: Mm, thickness: Thickness }
Row is csv.Csv

pub type NoHeader {}

NoHeader is Shown {
  fn text(self) -> Text { "the file is empty" }
}

pub type NoColumn { name: Text }

NoColumn is Shown {
  fn text(self) -> Text { "the first line has no column named {@name}" }
}

// Returns the exercises that need any plates.
pub fn read(text: Str) -> List<Exercise> {
  var reader = csv.named_reader(text, ',')
  if reader.names.is_empty() { fail NoHeader {} }
  reader.rename_columns(name => name.trim().lower_ascii())

  // Without this, a file of one exercise and no header would pass for an empty week.
  for name in columns {
    if not reader.names.has(name) { fail NoColumn { name } }
  }

  options = csv.RecordOptions { trim_cells: true }
  var exercises = List<Exercise>()
  while reader.next() {
    if reader.row.all(cell => cell.is_blank()) { continue }
    plates = Count.of(reader.decode<Need>(options).plates) else continue
    row = reader.decode<Row>(options)
    size = Rect { length: row.length, width: row.width }
    exercises.push(Exercise { name: row.exercise, plates, size, thickness: row.thickness })
  }

  exercises
}
