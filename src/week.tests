import ./samples { problem }

const header = "exercise,plates,length,width,thickness\n"

test "columns are found by name, as a spreadsheet saves them" {
  text =
    "\u{feff}Thickness, Width ,Length,Room,Plates,Exercise\r\n1.5, 50,150,B2,24,\"Lap, flat\"\r\n"
  size = Rect { length: 150, width: 50 }
  expect read(text) == [Exercise { name: "Lap, flat", plates: 24, size, thickness: 1.5 }]
}

test "empty rows, and exercises that need no plates, are left out" {
  expect read(header + "\n,,,,\nButt,0,150,50,6\n").is_empty()
  expect read(header + "Theory,0,,,\n").is_empty()
}

test "an empty row, or what's in an extra column, doesn't stop the week" {
  text = each(
    ",,,,\n{header}Butt,2,150,50,6\n",
    " \n{header}Butt,2,150,50,6\n",
    "{header}Butt,2,150,50,6\n \n",
    "{header},,\nButt,2,150,50,6\n",
    "exercise,plates,length,width,thickness,Note,note\nButt,2,150,50,6,flat,uphill\n",
    "exercise,plates,length,width,thickness,note\nButt,2,150,50,6,\n,,,,,bring gloves\n",
  )
  size = Rect { length: 150, width: 50 }
  expect read(text) == [Exercise { name: "Butt", plates: 2, size, thickness: 6 }]
}

test "every row that's written is read back, unless its name looks like a hidden row" (
  rows: List<(Exercise, Bool)>,
) {
  var text: Text = header, wanted = List<Exercise>()
  for (drawn, is_needed) in rows {
    name = "<{drawn.name}>"  // Names are trimmed, and can't be blank.
    cell = name.replace("\"", "\"\"")
    plates = if is_needed { Int(drawn.plates) } else { 0 }
    text.add("\"{cell}\",{plates},{drawn.size.length},{drawn.size.width},{drawn.thickness}\n")
    if (name.has('\n') or name.has('\r')) and name.count(",") >= 4 {
      expect read(text) fails spreadsheet.HiddenRow { .. }
      return
    }

    if is_needed { wanted.push(Exercise { ..drawn, name }) }
  }

  expect read(text) == wanted
}

type Tiny = Int where 0 <= it <= 7

// Something in a spreadsheet that says nothing about the plates.
type Clutter =
  | extra_column(at: Tiny, has_heading: Bool)
  | empty_row(at: Tiny, commas: Tiny, has_space: Bool)
  | remark_row(at: Tiny)

// Returns the CSV of these rows, whose first is the header, with the clutter added.
fn cluttered(take rows: List<List<Text>>, clutter: [Clutter]) -> Text {
  var is_extra = rows[0].map(_ => false)
  for item in clutter {
    :extra_column(at, has_heading) = item else continue
    column = min(at, is_extra.size)
    is_extra.insert(column, true)
    for n, edit row in rows {
      row.insert(column, if n > 0 or has_heading { "Note" } else { "" })
    }
  }

  for item in clutter {
    :remark_row(at) = item else continue
    cells: List<Text> = is_extra.map(extra => if extra { "gloves,\nmasks" } else { "" })
    rows.insert(min(1 + at, rows.size), cells)
  }

  for item in clutter {
    :empty_row(at, commas, has_space) = item else continue
    rows.insert(min(at, rows.size), List.filled(1 + commas, if has_space { " " } else { "" }))
  }

  var text = ""
  for row in rows { csv.add_exact_row(edit text, row, ',') }
  text
}

fn two_rows(last_width: Str) -> List<List<Text>> {
  [columns, ["Lap", "3", "100", "40", "1.5"], ["Butt", "2", "150", last_width, "6"]]
}

test "no empty rows or extra columns change the week" (clutter: List<Clutter>) {
  expect read(cluttered(two_rows("50"), clutter)) == [
    Exercise { name: "Lap", plates: 3, size: Rect { length: 100, width: 40 }, thickness: 1.5 },
    Exercise { name: "Butt", plates: 2, size: Rect { length: 150, width: 50 }, thickness: 6 },
  ]
}

test "no empty rows or extra columns hide a mistake, or its line" (clutter: List<Clutter>) {
  text = cluttered(two_rows("fifty"), clutter)
  line = 1 + text.cut_text("Butt").0.count("\n")
  expect problem(read, text).starts_with("width: ") and problem(read, text).ends_with("line {line}")
}

test "a broken row is refused, and doesn't lose or change any plates" {
  row = each("Butt,1,150,50", "Butt,1,150,50,1,5", "\"Butt,1,150,50,6")
  expect problem(read, header + "Lap,1,100,40,3\n{row}\nTee,1,100,40,3\n").contains("line 3")
}

test "a bad cell is refused, with its line and column" {
  (row, column) = each(
    (" ,1,150,50,6", "exercise"),
    ("Butt,-1,150,50,6", "plates"),
    ("Butt,,150,50,6", "plates"),
    ("Butt,2147483648,150,50,6", "plates"),
    ("Butt,1,0,50,6", "length"),
    ("Butt,1,150,50.5,6", "width"),
    ("Butt,1,150,50,0", "thickness"),
    ("Butt,1,150,50,3.175", "thickness"),
  )
  message = problem(read, header + "Lap,1,100,40,3\n" + row)
  expect message.contains("line 3") and message.contains(column)
}

test "a file without the columns is refused" {
  expect read("") fails spreadsheet.NoHeader {}
  expect problem(read, "exercise,plates,length,width\nButt,1,150,50\n").contains("thickness")
}

test "a file that has one of the five columns twice is refused" {
  name = each(columns)
  again = each(name, " {name.upper_ascii()}")
  expect problem(read, "exercise,plates,length,width,thickness,{again}\nButt,1,150,50,6,7\n")
    == "two columns have the same name, on line 1"
}

test "a lone exercise isn't taken for the header, and lost" {
  expect problem(read, "Butt,1,150,50,6\n") == "the first line has no column named exercise"
  expect problem(read, "exercise,plates,length,width\n")
    == "the first line has no column named thickness"
}
