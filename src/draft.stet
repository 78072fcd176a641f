// The search within one sheet or offcut. A Draft tracks only the free pieces, so that it's cheap to
// make thousands. The best is kept as a Pattern, which can be replayed as a Layout.
import random
import ./layout { Layout, whole_steel }
import ./shop { Count, Mm, Rect, Shear, Side }
import ./strip { Strip }

// What to do with the next free piece. The parts that it leaves are filled in the same way, which
// is how cuts come to be nested.
type Move = strip(Side, Strip) | divide(Side, Mm) | leave

// How many plates an exercise still wants, and what one is worth to the search. Prices are
// whole numbers, so that the same plates add up to the same worth in any order.
pub data Demand { size: Rect, wanted: Int, price: F64 }

type Draft {
  shear: Shear,
  demands: List<Demand>,
  free: List<Rect>,  // The last is filled next.
  moves: List<Move> = [],
  worth: F64 = 0.0,
  largest_leftover: Int = 0,
}

// `made` has each exercise that's on the steel, and its number of plates there.
pub type Pattern {
  shear: Shear,
  pub readonly steel: Rect,
  moves: List<Move>,
  pub readonly made: List<(Size, Count)>,
  pub readonly worth: F64,
  pub readonly largest_leftover: Int,
}

// The share of a strip's end that other plates are expected to fill.
const end_credit = 0.7

fn Draft.new(shear: Shear, steel: Rect, demands: [Demand]) -> Draft {
  Draft { shear, demands: copy demands, free: [steel] }
}

// Adds what's left of a piece when `used` is taken off its `side`, if anything is.
fn Draft.add_rest(edit self, piece: Rect, side: Side, used: Int) {
  if used < piece.along(side) { @free.push(piece.resized(side, piece.along(side) - used)) }
}

fn Draft.apply(edit self, move: Move) {
  piece = @free.pop() else panic("a move is made for a free piece")
  match move {
    :strip(side, strip) => {
      @add_rest(piece, side, strip.depth)
      @add_rest(piece.resized(side, strip.depth), side.other(), strip.plates * strip.pitch)
      @demands[strip.exercise].wanted -= strip.plates
      @worth += F64(strip.plates) * @demands[strip.exercise].price
    }
    :divide(side, at) => {
      @add_rest(piece, side, at)
      @free.push(piece.resized(side, at))
    }
    :leave => @largest_leftover = max(@largest_leftover, piece.area())
  }

  @moves.push(move)
}

// Returns the fullest strip of an exercise's plates that can be cut off the piece's `side`.
fn Draft.strip_of(self, exercise: Size, plate: Rect, piece: Rect, side: Side) -> Strip? {
  depth = plate.along(side)
  pitch = plate.along(side.other())
  if depth > piece.along(side) or pitch > piece.along(side.other()) { return none }
  if depth < piece.along(side) and not @shear.can_cut(piece, side, depth) { return none }

  room = @shear.parts(piece.resized(side, depth), side.other(), pitch)
  Strip { exercise, depth, pitch, plates: try Count.of(min(room, @demands[exercise].wanted)) }
}

// Estimates what a strip yields for the steel that it takes. A part that's narrower than
// `narrowest` is scrap, and is charged to the strip that leaves it.
fn Draft.rate(self, strip: Strip, piece: Rect, side: Side, narrowest: Int) -> F64 {
  run = piece.along(side.other())
  end = run - strip.plates * strip.pitch
  expected = F64(strip.plates) * @demands[strip.exercise].price
    + if end >= narrowest { end_credit * F64(end * strip.depth) } else { 0.0 }
  taken = if piece.along(side) - strip.depth < narrowest { piece.along(side) } else { strip.depth }
  expected / F64(taken * run)
}

fn Draft.best_move(self, piece: Rect, narrowest: Int) -> Move {
  var best = Move.leave, best_rate = 0.0
  if min(piece.length, piece.width) < narrowest { return best }

  for exercise, demand in @demands {
    if demand.wanted == 0 { continue }
    for plate in [demand.size, demand.size.turned()] {
      for side in Side.all {
        strip = @strip_of(exercise, plate, piece, side) else continue
        rate = @rate(strip, piece, side, narrowest)
        if rate > best_rate {
          best = :strip(side, strip)
          best_rate = rate
        }
      }
    }
  }

  best
}

// Fills every free piece with the strips that look best.
fn Draft.finish(edit self) {
  var narrowest = Int.max_value()
  for demand in @demands {
    if demand.wanted > 0 {
      narrowest = min(narrowest, min(demand.size.length, demand.size.width))
    }
  }

  while @free.last() is some(piece) { @apply(@best_move(piece, narrowest)) }
}

// Returns a strip of any plate, or a division at a whole number of plates, if it can be cut.
fn Draft.random_move(self, edit rng: random.Rng) -> Move? {
  piece = try @free.last()
  exercise = rng.below(@demands.size)
  demand = @demands[exercise]
  if demand.wanted == 0 { return none }

  plate = if rng.below(2) == 0 { demand.size } else { demand.size.turned() }
  side = Side.all[rng.below(2)]
  if rng.below(2) == 0 {
    return :strip(side, try @strip_of(exercise, plate, piece, side))
  }

  room = try Count.of(piece.along(side) / plate.along(side))
  at = plate.along(side) * (1 + rng.below(room))
  if @shear.can_cut(piece, side, at) { :divide(side, at) } else { none }
}

// Merits are compared field by field, and more is better. A large leftover is worth keeping for
// another week, and fewer moves mean fewer cuts.
data Merit { worth: F64, largest_leftover: Int, minus_moves: Int }
Merit is Ordered

fn Draft.merit(self) -> Merit {
  Merit { worth: @worth, largest_leftover: @largest_leftover, minus_moves: -@moves.size }
}

// Fills the steel, and then tries to do better: each try keeps the best draft's first moves, makes
// one at random, and finishes from there. The tries move from the first cut to the last.
pub fn fill(
  shear: Shear,
  steel: Rect,
  demands: [Demand],
  tries: Size,
  edit rng: random.Rng,
) -> Pattern {
  var kept = Draft.new(shear, steel, demands)
  var best = copy kept
  best.finish()
  for tried in 0..tries {
    while kept.moves.size < best.moves.size * tried / tries {
      kept.apply(best.moves[kept.moves.size])
    }

    move = kept.random_move(edit rng) else continue
    var trial = copy kept
    trial.apply(move)
    trial.finish()
    if trial.merit() > best.merit() { best = trial }
  }

  var made = List<(Size, Count)>()
  for n, demand in demands {
    if Count.of(demand.wanted - best.demands[n].wanted) is some(plates) { made.push((n, plates)) }
  }

  Draft { moves, worth, largest_leftover, .. } = take best
  Pattern { shear, steel, moves, made, worth, largest_leftover }
}

pub fn Pattern.move_count(self) -> Size { @moves.size }

// Repeats the pattern as often as the demands allow, up to `most` times, and takes its plates off
// them. Returns none if it gives no plates.
pub fn Pattern.repeat(self, edit demands: [Demand], most: Int = Int.max_value()) -> Count? {
  copies = min(most, try @made.map(((n, plates)) => demands[n].wanted / plates).min())
  for (n, plates) in @made { demands[n].wanted -= copies * plates }
  Count(copies)
}

// Fails only if the search has proposed a cut that can't be made.
pub fn Pattern.layout(self) -> Layout {
  var layout = Layout.new(@shear, @steel), free: List<Size> = [whole_steel]
  for move in @moves {
    piece = free.pop() else panic("a move is made for a free piece")
    match move {
      :strip(side, strip) => {
        (end, rest) = strip.cut_from(edit layout, piece, side)
        for part in [rest, end] {
          if part is some(made) { free.push(made) }
        }
      }
      :divide(side, at) => {
        (part, rest) = layout.cut(piece, side, at)
        free.extend([rest, part])
      }
      :leave => {}
    }
  }

  layout
}
