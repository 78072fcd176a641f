// A row of like plates, which both the old layout and the search are built from.
import ./layout { Layout, Refusal }
import ./shop { Count, Mm, Side }

// The strip is `depth` deep, and each of its plates takes `pitch` of its run.
pub data Strip { exercise: Size, depth: Mm, pitch: Mm, plates: Count }

// Cuts the strip off `side` of a piece, and then its plates off the strip. Returns the strip's end
// and the rest of the piece, if there are any.
pub fn Strip.cut_from(self, edit layout: Layout, piece: Size, side: Side) -> (Size?, Size?) {
  (strip, rest) = layout.take_part(piece, side, @depth)
  var end: Size? = strip
  for _ in 0..@plates {
    (plate, after) = layout.take_part(end else fail Refusal.no_such_piece, side.other(), @pitch)
    layout.keep_as_plate(plate, @exercise)
    end = after
  }

  (end, rest)
}
