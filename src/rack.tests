import ./samples { problem }

const header = "pieces,length,width,thickness\n"

fn pile(pieces: Pieces, length: Mm, width: Mm, thickness: Thickness) -> Pile {
  Pile { offcut: Offcut { thickness, size: Rect { length, width } }, pieces }
}

test "rows of one thickness and size add up, either way round" {
  expect read(header + "1,300,50,1.60\n1,300,50,3\n2,50,300,1.6\n").piles()
    == [pile(3, 300, 50, 1.6), pile(1, 300, 50, 3)]
}

test "rows may add up to more than a row can say" {
  expect read(header + "2147483647,90,45,3\n".repeat(2)).piles() == [pile(4_294_967_294, 90, 45, 3)]
}

test "piles are ordered thinnest, then longest, then widest" {
  expect read(header + "1,900,900,10\n1,80,70,2\n1,50,90,2\n1,90,60,2\n").piles()
    == [pile(1, 90, 60, 2), pile(1, 90, 50, 2), pile(1, 80, 70, 2), pile(1, 900, 900, 10)]
}

test "empty rows, rows of 0 and extra columns are ignored" {
  text = "\u{feff},,\r\nShelf, Thickness ,Width,Length,Pieces\r\n"
    + "top,3,70,100, 4\r\n,,,,\r\nfloor,,,,0\r\nswept,,,,\r\ntop,3,70,100,0\r\n"
  expect read(text).piles() == [pile(4, 100, 70, 3)]
  expect read(header).piles().is_empty()
}

test "a bad cell is refused, with its line and column" {
  (row, column) = each(
    ("-1,400,100,3", "pieces"),
    (",400,100,3", "pieces"),
    ("2147483648,400,100,3", "pieces"),
    ("1,400.5,100,3", "length"),
    ("1,400,0,3", "width"),
    ("1,400,100,0", "thickness"),
    ("1,400,100,3.175", "thickness"),
  )
  message = problem(read, header + "1,400,100,3\n" + row)
  expect message.contains("line 3") and message.contains(column)
}

test "a rack needs its header, and as many cells in each row" {
  expect problem(read, "") == "the file is empty"
  expect problem(read, "1,400,100,3\n") == "the first line has no column named pieces"
  expect problem(read, "pieces,length,width,thickness,Width\n").contains("the same name")
  expect problem(read, header + each("1,400,100\n", "1,400,100,1,6\n")).contains("line 2")
}

test "a rack is written with one row for each size, and no trailing zeros" {
  expect read(header + "1,45,90,10.0\n1,300,50,1.60\n2,50,300,1.6\n1,9,9,0.05\n").csv_text()
    == header + "1,9,9,0.05\n3,300,50,1.6\n1,90,45,10\n"
  expect Rack.new().csv_text() == header
}

test "more pieces than a row can have are written as their true count, which is then refused" {
  written = read(header + "2147483647,90,45,3\n1,45,90,3\n").csv_text()
  expect written == header + "2147483648,90,45,3\n"
  expect problem(read, written) == "pieces: must be 0 to 2147483647, on line 2"
}

test "a rack reads back as it's written" (rows: Map<Offcut, Count>) {
  var rack = Rack.new()
  for offcut, pieces in rows { rack.add(offcut, pieces) }
  expect read(rack.csv_text()) == rack
}
