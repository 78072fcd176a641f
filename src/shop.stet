// Counts and sizes of steel, and what the shear can do to them.

// A length in millimeters. The limit is that of the old module's C ints.
pub type Mm = Int where 1 <= it <= 2_147_483_647

// How many plates or pieces there are, with the same limit. A row of a file may say 0.
pub type Count = Int where 1 <= it <= 2_147_483_647
pub type CountOrZero = Int where 0 <= it <= 2_147_483_647

pub type Hundredths = Decimal(2)

// In millimeters.
pub type Thickness = Hundredths where it > 0, "must be more than 0"

pub fn thickness_number(thickness: Thickness) -> Text { thickness.text().without_trailing_zeros() }

pub fn thickness_text(thickness: Thickness) -> Text { "{thickness_number(thickness)} mm" }

pub type Side = length | width

pub table Side.other(self) -> Side {
  :length => :width
  :width  => :length
}

pub data Rect { length: Mm, width: Mm }

Rect is Shown {
  fn text(self) -> Text { "{@length} x {@width}" }
}

// On the command line, a size is written as 2000x1000.
pub fn Rect.option_text(self) -> Text { "{@length}x{@width}" }

pub fn Rect.from_option(text: Str) -> Rect? {
  (length, some(width)) = text.cut('x') else return none
  Rect { length: try Mm.of(try length.to_int()), width: try Mm.of(try width.to_int()) }
}

pub fn Rect.area(self) -> Int { @length * @width }

pub fn Rect.turned(self) -> Rect { Rect { length: @width, width: @length } }

pub fn Rect.longer_side_first(self) -> Rect {
  claim result.length == max(@length, @width) and result.width == min(@length, @width)

  if @length >= @width { self } else { @turned() }
}

pub fn Rect.along(self, side: Side) -> Mm {
  match side {
    :length => @length
    :width => @width
  }
}

pub fn Rect.resized(self, side: Side, to: Mm) -> Rect {
  match side {
    :length => Rect { ..self, length: to }
    :width => Rect { ..self, width: to }
  }
}

// `hold` is the side of the smallest square that the clamps can hold.
pub data Shear { blade: Mm, hold: Mm }

pub fn Shear.can_hold(self, part: Rect) -> Bool { min(part.length, part.width) >= @hold }

// Whether one cut can divide the piece's `side` at `at`. The cut is as long as the other side.
pub fn Shear.can_cut(self, piece: Rect, side: Side, at: Mm) -> Bool {
  rest = piece.along(side) - at
  rest > 0 and @hold <= piece.along(side.other()) <= @blade and max(at, rest) >= @hold
}

// Whether a part that measures `at` can be had from the piece's `side`, by one cut or none.
pub fn Shear.can_take(self, piece: Rect, side: Side, at: Mm) -> Bool {
  at == piece.along(side) or @can_cut(piece, side, at)
}

// How many parts that measure `step` can be taken off the piece's `side`, one after another.
pub fn Shear.parts(self, piece: Rect, side: Side, step: Mm) -> Int {
  extent = piece.along(side)
  if step == extent { return 1 }
  if not @can_cut(piece, side, step) { return 0 }

  // A part that's too small to hold only comes off while there's enough left for the clamps.
  if step >= @hold { extent / step } else { (extent - @hold) / step }
}
