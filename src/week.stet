// The week's exercises, as the teachers list them in a spreadsheet.
import csv
import ./shop { Count, CountOrZero, Mm, Rect, Thickness }
import ./spreadsheet

pub data Exercise { name: Text, plates: Count, size: Rect, thickness: Thickness }

// The steel that these exercises' plates come to, in square millimeters.
pub spec fn area_asked_for(exercises: [Exercise]) -> Int {
  exercises.sum(exercise => exercise.plates * (exercise.size.length * exercise.size.width))
}

type Name = Text where not it.is_blank(), "can't be blank"

const columns: List<Text> = ["exercise", "plates", "length", "width", "thickness"]

// The count is read first, since a row that needs no plates may leave its sizes out.
data Need { plates: CountOrZero }
Need is csv.Csv

data Row { exercise: Name, length: Mm, width: Mm, thickness: Thickness }
Row is csv.Csv

pub fn has_header(file: [u8]) -> Bool { spreadsheet.has_header(file, columns) }

// Returns the exercises that need any plates.
pub fn read(text: Str) -> List<Exercise> {
  var exercises = List<Exercise>()
  spreadsheet.each_row(text, columns, cells => {
    plates = Count.of(cells.decode<Need>().plates) else return
    row = cells.decode<Row>()
    size = Rect { length: row.length, width: row.width }
    exercises.push(Exercise { name: row.exercise, plates, size, thickness: row.thickness })
  })

  exercises
}
