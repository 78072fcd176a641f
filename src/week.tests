const header = "exercise,plates,length,width,thickness\n"

fn problem(text: Str) -> Text {
  _ = read(text) catch e { return "{e}" }
  "none"
}

test "columns are found by name, as a spreadsheet saves them" {
  text =
    "\u{feff}Thickness, Width ,Length,Room,Plates,Exercise\r\n1.5, 50,150,B2,24,\"Lap, flat\"\r\n"
  size = Rect { length: 150, width: 50 }
  expect read(text) == [Exercise { name: "Lap, flat", plates: 24, size, thickness: 1.5 }]
}

test "empty rows, and exercises that need no plates, are left out" {
  expect read(header + "\n,,,,\nButt,0,150,50,6\n").is_empty()
  expect read(header + "Theory,0,,,\n").is_empty()
}

test "an empty row, or what's in an extra column, doesn't stop the week" {
  text = each(
    ",,,,\n{header}Butt,2,150,50,6\n",
    " \n{header}Butt,2,150,50,6\n",
    "{header}Butt,2,150,50,6\n \n",
    "{header},,\nButt,2,150,50,6\n",
    "exercise,plates,length,width,thickness,Note,note\nButt,2,150,50,6,flat,uphill\n",
    "exercise,plates,length,width,thickness,note\nButt,2,150,50,6,\n,,,,,bring gloves\n",
  )
  size = Rect { length: 150, width: 50 }
  expect read(text) == [Exercise { name: "Butt", plates: 2, size, thickness: 6 }]
}

test "every row that's written is read back" (rows: List<(Exercise, Bool)>) {
  var text: Text = header, wanted = List<Exercise>()
  for (drawn, is_needed) in rows {
    name = "<{drawn.name}>"  // Names are trimmed, and can't be blank.
    cell = name.replace("\"", "\"\"")
    plates = if is_needed { Int(drawn.plates) } else { 0 }
    text.add("\"{cell}\",{plates},{drawn.size.length},{drawn.size.width},{drawn.thickness}\n")
    if is_needed { wanted.push(Exercise { ..drawn, name }) }
  }

  expect read(text) == wanted
}

test "a broken row is refused, and doesn't lose or change any plates" {
  row = each("Butt,1,150,50", "Butt,1,150,50,1,5", "\"Butt,1,150,50,6")
  expect problem(header + "Lap,1,100,40,3\n{row}\nTee,1,100,40,3\n").contains("line 3")
}

test "a bad cell is refused, with its line and column" {
  (row, column) = each(
    (" ,1,150,50,6", "exercise"),
    ("Butt,-1,150,50,6", "plates"),
    ("Butt,,150,50,6", "plates"),
    ("Butt,2147483648,150,50,6", "plates"),
    ("Butt,1,0,50,6", "length"),
    ("Butt,1,150,50.5,6", "width"),
    ("Butt,1,150,50,0", "thickness"),
    ("Butt,1,150,50,3.175", "thickness"),
  )
  message = problem(header + "Lap,1,100,40,3\n" + row)
  expect message.contains("line 3") and message.contains(column)
}

test "a file without the columns is refused" {
  expect read("") fails NoHeader {}
  expect problem("exercise,plates,length,width\nButt,1,150,50\n").contains("thickness")
}

test "a lone exercise isn't taken for the header, and lost" {
  expect problem("Butt,1,150,50,6\n") == "the first line has no column named exercise"
  expect problem("exercise,plates,length,width\n") == "the first line has no column named thickness"
}

expect thickness_text(10) == "10 mm" and thickness_text(1.5) == "1.5 mm"
