fn whole_sheet() -> Layout {
  Layout.new(Shear { blade: 1000, hold: 40 }, Rect { length: 2000, width: 1000 })
}

test "a cut may be as long as the blade, and no longer" {
  var layout = whole_sheet()
  expect layout.cut(0, :width, 500) fails :impossible_cut
  expect layout.cut(0, :length, 1001) == (1, 2)
  expect layout.cut(1, :width, 500) fails :impossible_cut
  expect layout.cut(2, :width, 300) == (3, 4)
  expect layout.pieces.map(piece => "{piece.size}")
    == ["2000 x 1000", "1001 x 1000", "999 x 1000", "999 x 300", "999 x 700"]
}

test "a cut has to be inside its piece" {
  var layout = whole_sheet()
  expect layout.cut(0, :length, each(2000, 2001)) fails :impossible_cut
}

test "a sliver drops, whichever end it's at" {
  var layout = whole_sheet()
  expect layout.cut(0, :length, 1999) == (2, 1)
  expect layout.cut(2, :length, 1) == (3, 4)
  expect layout.pieces[1].size.length == 1 and layout.pieces[3].size.length == 1
}

test "a piece that can't be held isn't cut" {
  var layout = whole_sheet()
  (narrow, rest) = layout.cut(0, :length, 39)
  expect layout.cut(narrow, :width, 500) fails :impossible_cut

  (strip, _) = layout.cut(rest, :length, 78)
  expect layout.cut(strip, :length, 39) fails :impossible_cut
  expect layout.cut(strip, :length, 38) == (5, 6)
}

test "a piece is used only once, and only after it's made" {
  var layout = whole_sheet()
  (plate, _) = layout.cut(0, :length, 100)
  layout.keep_as_plate(plate, 0)
  piece = each(0, plate, 3)
  expect layout.cut(piece, :length, 50) fails :no_such_piece
  expect layout.keep_as_plate(piece, 1) fails :no_such_piece
}

test "a cut's two parts are found from it, and lead back to it" {
  var layout = whole_sheet()
  (_, rest) = layout.cut(whole_steel, :length, 1200)
  expect layout.cut(rest, :width, 300) == (dropped_by(1), held_by(1))
  expect layout.gauge(1) == 300 and layout.across(1) == 800
  expect cut_that_made(each(dropped_by(1), held_by(1))) == 1 and cut_that_made(whole_steel) is none
}
