// The search for the offcuts to use, and the plates to cut from each. It only proposes.
import random
import ./draft { Demand, Pattern }
import ./plan { Job, Run }
import ./rack { Pile }
import ./shop { Count, Rect, Shear }

// About how many times the search may weigh an exercise against a piece. A small job stops after
// `max_changes`, before it has used that effort.
const full_effort = 20_000_000
const max_changes = 3000

// These limit one change: the runs of offcuts that it puts back, and the tries for each new one.
const max_put_back = 4
const max_tries = 16

// Each offcut is the best of a sample. Small ones vary the choice, and large ones find close fits.
const sample_sizes: List<Size> = [1, 1, 2, 4, 16, 256]
const first_sample_size = 8

// Offcuts from the pile at position `pile`, which are cut alike.
type Offcuts { pile: Size, pattern: Frozen<Pattern>, copies: Count }

// Some offcuts and their plates. `demands` has the plates that are left for new sheets.
pub type Pick {
  shear: Shear,
  piles: [Pile],
  untouched: List<Int>,  // for each pile
  demands: List<Demand>,
  picked: List<Offcuts> = [],
  effort_used: Int = 0,
}

fn Pick.draft(edit self, pile: Size, tries: Size, edit rng: random.Rng) -> Pattern {
  pattern = draft.fill(@shear, @piles[pile].offcut.size, @demands, tries, edit rng)
  @effort_used += (1 + tries) * pattern.move_count() * @demands.size
  pattern
}

// Returns the position in `open` of the pile whose steel would be best used, out of `sample` that
// are drawn at random. Piles that are found to give no plate are dropped from `open`.
fn Pick.best_pile(edit self, edit open: List<Size>, sample: Size, edit rng: random.Rng) -> Size? {
  var best: Size? = none, best_rate = 0.0, at = 0
  while at < min(sample, open.size) {
    open.swap(at, at + rng.below(open.size - at))
    pattern = @draft(open[at], 0, edit rng)
    if pattern.made.is_empty() {
      _ = open.swap_remove(at)
      continue
    }

    rate = pattern.worth / F64(pattern.steel.area())
    if rate > best_rate {
      best = at
      best_rate = rate
    }

    at += 1
  }

  best
}

// Uses offcuts until none that's untouched gives a plate that's still wanted. A draft finds any
// plate that takes two cuts or fewer, so no such plate is left for a new sheet.
fn Pick.fill(edit self, sample: Size, tries: Size, edit rng: random.Rng) {
  var open = List.filled_by(@piles.size, pile => Size(pile)).filter(pile => @untouched[pile] > 0)
  while @demands.any(demand => demand.wanted > 0) {
    at = @best_pile(edit open, sample, edit rng) else return
    pile = open[at]
    pattern = @draft(pile, tries, edit rng)
    copies = pattern.repeat(edit @demands, @untouched[pile]) else panic("more tries lose no worth")
    @picked.push(Offcuts { pile, pattern: Frozen.of(pattern), copies })
    @untouched[pile] -= copies
    if @untouched[pile] == 0 { _ = open.swap_remove(at) }
  }
}

// Puts some of a run's offcuts back on their pile, so that their plates are wanted again.
fn Pick.put_back(edit self, edit rng: random.Rng) {
  at = rng.below(@picked.size)
  run = @picked[at]
  copies = if rng.below(2) == 0 { 1 } else { 1 + rng.below(run.copies) }
  @untouched[run.pile] += copies
  for (n, plates) in run.pattern.made { @demands[n].wanted += copies * plates }
  match Count.of(run.copies - copies) {
    some(rest) => @picked[at].copies = rest
    none => _ = @picked.swap_remove(at)
  }
}

// Merits are compared field by field, and more is better. Fewer moves mean fewer cuts.
data Merit { plate_value: i128, minus_offcut_area: i128, largest_leftover: Int, minus_moves: Int }
Merit is Ordered

fn Pick.merit(self, values: [Int]) -> Merit {
  var value: i128 = 0, area: i128 = 0, largest_leftover = 0, moves = 0
  for run in @picked {
    for (n, plates) in run.pattern.made { value += i128(run.copies) * plates * values[n] }
    area += i128(run.copies) * run.pattern.steel.area()
    largest_leftover = max(largest_leftover, run.pattern.largest_leftover)
    moves += run.pattern.move_count()
  }

  Merit { plate_value: value, minus_offcut_area: -area, largest_leftover, minus_moves: -moves }
}

// Puts a few offcuts back and picks again, at prices that are partly random so that other plates
// get their turn.
fn Pick.change(edit self, values: [Int], edit rng: random.Rng) {
  for _ in 0..=rng.below(min(max_put_back, @picked.size)) { @put_back(edit rng) }

  spread = rng.float().powi(2) * 2.0
  for n, edit demand in @demands {
    demand.price = (F64(values[n]) * (1.0 + spread * rng.float())).ceil()
  }

  @fill(sample_sizes[rng.below(sample_sizes.size)], rng.below(max_tries), edit rng)
}

pub fn Pick.is_empty(self) -> Bool { @picked.is_empty() }

// How many plates of each exercise are left for new sheets.
pub fn Pick.plates_left(self) -> List<Int> { @demands.map(demand => demand.wanted) }

pub fn Pick.runs(self) -> List<Run> {
  @picked.map(offcuts => {
    Run { layout: offcuts.pattern.layout(), copies: offcuts.copies, source: :offcut }
  })
}

// Picks offcuts for as much of the job's plates as they can give, going by `value_of` each plate.
pub fn search(job: Job, piles: [Pile], value_of: fn(Rect) -> Int) -> Pick {
  values = job.batch.exercises.map(exercise => value_of(exercise.size))
  demands = job.batch.exercises.map(exercise => {
    Demand { size: exercise.size, wanted: exercise.plates, price: F64(value_of(exercise.size)) }
  })

  var rng = random.new(1)
  var pick = Pick {
    shear: job.shear,
    piles,
    untouched: piles.map(pile => Int(pile.pieces)),
    demands,
  }

  pick.fill(first_sample_size, 0, edit rng)
  if pick.is_empty() { return pick }

  // A change that's only as good is kept too, since it may lead on to a better one.
  var effort_left = full_effort
  for _ in 0..max_changes {
    var trial = Pick { ..pick, effort_used: piles.size + pick.picked.size }
    trial.change(values, edit rng)
    effort_left -= trial.effort_used
    if trial.merit(values) >= pick.merit(values) { pick = trial }
    if effort_left <= 0 { break }
  }

  pick
}
