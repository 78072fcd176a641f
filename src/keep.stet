// Which leftovers are kept for the rack.
import ./layout { Piece }
import ./shop { Rect }

// The smallest leftover that's worth racking, written as 200x200.
pub data Keep { size: Rect }

pub Keep is Shown {
  fn text(self) -> Text { @size.option_text() }
}

pub Keep is FromText {
  misfit = "must be LENGTHxWIDTH, in mm"

  fn read(text: Str) -> Keep? { Keep { size: try Rect.from_option(text) } }
}

// Whether the piece is a leftover of at least that size, either way round.
pub spec fn is_worth_racking(piece: Piece, keep: Keep) -> Bool {
  piece.fate == :leftover
    and ((piece.size.length >= keep.size.length and piece.size.width >= keep.size.width)
      or (piece.size.length >= keep.size.width and piece.size.width >= keep.size.length))
}

pub fn Keep.racks(self, piece: Piece) -> Bool {
  claim result == is_worth_racking(piece, self)

  least = @size.longer_side_first()
  size = piece.size.longer_side_first()
  piece.fate is :leftover and size.length >= least.length and size.width >= least.width
}
