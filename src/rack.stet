// The offcuts that are kept from earlier weeks.
import csv
import ./shop { Count, CountOrZero, Mm, Rect, Thickness }
import ./spreadsheet

// A piece is the same offcut whichever way round it lies, so its longer side is its length.
pub data Offcut { thickness: Thickness, size: Rect } where size.length >= size.width

pub fn Offcut.new(thickness: Thickness, size: Rect) -> Offcut {
  Offcut { thickness, size: size.longer_side_first() }
}

// Rows add up, so this may be more than a Count.
pub type Pieces = Int where it >= 1

// All the offcuts of one thickness and size.
pub data Pile { offcut: Offcut, pieces: Pieces }

pub type Rack { pub readonly pieces: Map<Offcut, Pieces> }

pub fn Rack.new() -> Rack { Rack { pieces: Map() } }

pub fn Rack.count(self, offcut: Offcut) -> Int { @pieces.get(offcut) else 0 }

pub fn Rack.add(edit self, offcut: Offcut, pieces: Count) {
  claim every other: Offcut {
    @count(other) == (old self).count(other) + if other == offcut { pieces } else { 0 }
  }

  @pieces[offcut] = @count(offcut) + pieces
}

pub data NoSuchOffcut {}

pub fn Rack.remove(edit self, offcut: Offcut, pieces: Count) {
  claim if succeeds {
    every other: Offcut {
      @count(other) == (old self).count(other) - if other == offcut { pieces } else { 0 }
    }
  }

  left = @count(offcut) - pieces
  if left < 0 { fail NoSuchOffcut {} }
  if left > 0 { @pieces[offcut] = left } else { _ = @pieces.swap_remove(offcut) }
}

// Thinnest first, then longest, then widest.
pub fn Rack.piles(self) -> List<Pile> {
  @pieces
    .map((offcut, pieces) => Pile { offcut, pieces })
    .sorted_by(pile => (pile.offcut.thickness, -pile.offcut.size.length, -pile.offcut.size.width))
}

const columns: List<Text> = ["pieces", "length", "width", "thickness"]

// The count is read first, since a row of no pieces may leave its sizes out.
data Amount { pieces: CountOrZero }
Amount is csv.Csv

data Row { length: Mm, width: Mm, thickness: Thickness }
Row is csv.Csv

pub fn has_header(file: [u8]) -> Bool { spreadsheet.has_header(file, columns) }

pub fn read(text: Str) -> Rack {
  var rack = Rack.new()
  spreadsheet.each_row(text, columns, cells => {
    pieces = Count.of(cells.decode<Amount>().pieces) else return
    row = cells.decode<Row>()
    rack.add(Offcut(row.thickness, Rect { length: row.length, width: row.width }), pieces)
  })

  rack
}

pub fn Rack.csv_text(self) -> Text {
  var text = "{columns.join(",")}\n"
  for pile in @piles() {
    size = pile.offcut.size
    thickness = shop.thickness_number(pile.offcut.thickness)
    text.add("{pile.pieces},{size.length},{size.width},{thickness}\n")
  }

  text
}
