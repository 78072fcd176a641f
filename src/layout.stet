// The cuts in one sheet or offcut. A Layout starts as that steel in one piece, and refuses any cut
// that can't be made, so the claims below hold no matter who proposed the cuts.
import ./shop { Mm, Rect, Shear, Side }

// What becomes of a piece. `cut` and `exercise` are positions in their lists.
pub type Fate = leftover | divided(cut: Size) | plate(exercise: Size)

pub data Piece { size: Rect, fate: Fate = :leftover }

// Divides `side` of the piece at position `piece`.
pub data Cut { piece: Size, side: Side }

// Where a Layout keeps its pieces. The first is the steel, and each cut adds the part that drops
// and then the part that's held. Other code asks here, but the claims spell the numbers out.
pub const whole_steel: Size = 0

pub fn dropped_by(cut: Size) -> Size { 2 * cut + 1 }

pub fn held_by(cut: Size) -> Size { 2 * cut + 2 }

// Returns none for the steel itself.
pub fn cut_that_made(piece: Size) -> Size? {
  if piece == whole_steel { none } else { (piece - 1) / 2 }
}

// Whether the piece is the steel, or comes from one of the cuts that are `done`.
pub spec fn is_made(piece: Int, done: [Size]) -> Bool {
  piece == 0 or any cut in done { piece == 2 * cut + 1 or piece == 2 * cut + 2 }
}

pub type Layout {
  pub readonly shear: Shear,
  pub readonly steel: Rect,  // the size of the sheet or offcut
  pub readonly pieces: List<Piece>,
  pub readonly cuts: List<Cut>,
}
  claim @pieces.size == 2 * @cuts.size + 1 and @pieces[0].size == @steel

  // Each cut is of a piece that exists by then, and that nothing else uses.
  claim every n, cut in @cuts {
    cut.piece <= 2 * n and @pieces[cut.piece].fate == :divided(n)
  }

  // A piece is only marked as divided by its own cut.
  claim every at, piece in @pieces {
    if piece.fate is :divided(n) { n < @cuts.size and @cuts[n].piece == at }
  }

  // Each cut crosses its whole piece and fits the blade.
  claim every n, cut in @cuts {
    is_cut_across(
      @pieces[cut.piece].size,
      cut.side,
      @pieces[2 * n + 1].size,
      @pieces[2 * n + 2].size,
      @shear.blade,
    )
  }

  // Each cut leaves enough under the clamps.
  claim every n in 0..@cuts.size {
    @pieces[2 * n + 2].size.length >= @shear.hold and @pieces[2 * n + 2].size.width >= @shear.hold
  }

  // No steel is lost or made up.
  claim @pieces.sum(piece => final_area(piece)) == @steel.length * @steel.width

spec fn is_cut_across(whole: Rect, side: Side, a: Rect, b: Rect, blade: Int) -> Bool {
  match side {
    :length => a.length + b.length == whole.length
      and a.width == b.width == whole.width
      and whole.width <= blade
    :width => a.width + b.width == whole.width
      and a.length == b.length == whole.length
      and whole.length <= blade
  }
}

// A piece that was divided is counted through its parts.
spec fn final_area(piece: Piece) -> Int {
  if piece.fate is :divided(_) { 0 } else { piece.size.length * piece.size.width }
}

pub spec fn plate_area(piece: Piece) -> Int {
  if piece.fate is :plate(_) { piece.size.length * piece.size.width } else { 0 }
}

pub type Refusal = no_such_piece | impossible_cut

pub fn Layout.new(shear: Shear, steel: Rect) -> Layout {
  Layout { shear, steel, pieces: [Piece { size: steel }], cuts: [] }
}

fn Layout.unused_size(self, piece: Size) -> Rect {
  some(Piece { size, fate: :leftover }) = @pieces.get(piece) else fail Refusal.no_such_piece
  size
}

// Divides a piece's `side`, and returns the part that measures `at` and then the rest.
pub fn Layout.cut(edit self, piece: Size, side: Side, at: Mm) -> (Size, Size) {
  whole = @unused_size(piece)
  if not @shear.can_cut(whole, side, at) { fail Refusal.impossible_cut }
  part = whole.resized(side, at)
  rest = whole.resized(side, whole.along(side) - at)

  // The measured part goes against the back gauge and drops, unless the rest is too small to hold.
  holds_rest = @shear.can_hold(rest)
  n = @cuts.size
  @pieces[piece].fate = :divided(n)
  @pieces.push(Piece { size: if holds_rest { part } else { rest } })
  @pieces.push(Piece { size: if holds_rest { rest } else { part } })
  @cuts.push(Cut { piece, side })
  if holds_rest { (dropped_by(n), held_by(n)) } else { (held_by(n), dropped_by(n)) }
}

// Like `cut`, but a piece that already measures `at` is taken whole, and leaves no rest.
pub fn Layout.take_part(edit self, piece: Size, side: Side, at: Mm) -> (Size, Size?) {
  if @unused_size(piece).along(side) == at { return (piece, none) }
  (part, rest) = @cut(piece, side, at)
  (part, rest)
}

pub fn Layout.keep_as_plate(edit self, piece: Size, exercise: Size) {
  size = @unused_size(piece)
  @pieces[piece] = Piece { size, fate: :plate(exercise) }
}

// The back gauge's setting for a cut, which is the size of the part that drops.
pub fn Layout.gauge(self, cut: Size) -> Mm { @pieces[dropped_by(cut)].size.along(@cuts[cut].side) }

// How long a cut is.
pub fn Layout.across(self, cut: Size) -> Mm {
  @pieces[dropped_by(cut)].size.along(@cuts[cut].side.other())
}

// Whether the piece is a plate, or is cut into parts of which at least one gives a plate.
pub spec fn Layout.gives_plate(self, piece: Size) -> Bool {
  decreases @pieces.size - piece

  piece < @pieces.size and match @pieces[piece].fate {
    :leftover => false
    :plate(_) => true
    :divided(n) => @gives_plate(2 * n + 1) or @gives_plate(2 * n + 2)
  }
}

// Whether any cut leads to no plate. If one does, the last below it leaves just two leftovers.
pub fn Layout.has_idle_cut(self) -> Bool {
  claim if not result {
    every cut in @cuts { @gives_plate(cut.piece) }
  }

  for n in reverse 0..@cuts.size {
    // A piece's parts are cut after it, so going backwards finds them settled.
    invariant every later in n..@cuts.size { @gives_plate(@cuts[later].piece) }

    if @pieces[dropped_by(n)].fate is :leftover and @pieces[held_by(n)].fate is :leftover {
      return true
    }
  }

  false
}

// Returns the area of the plates, and then that of the leftovers.
pub fn Layout.areas(self) -> (Int, Int) {
  claim result.0 == @pieces.sum(piece => plate_area(piece))
  claim result.0 + result.1 == @steel.length * @steel.width

  var plates = 0, leftovers = 0
  for at, piece in @pieces {
    invariant plates == @pieces[..at].sum(done => plate_area(done))
    invariant plates + leftovers == @pieces[..at].sum(done => final_area(done))

    match piece.fate {
      :plate(_) => plates += piece.size.area()
      :leftover => leftovers += piece.size.area()
      :divided(_) => {}
    }
  }

  (plates, leftovers)
}
