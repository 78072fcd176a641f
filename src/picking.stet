// The search for the offcuts to use, and the plates to cut from each. It only proposes.
import random
import ./draft { Demand, Pattern }
import ./plan { Job, Run }
import ./rack { Pile }
import ./shop { Shear }
import ./week { Count }

// Offcuts from the pile at position `pile`, which are cut alike.
type Offcuts { pile: Size, pattern: Pattern, copies: Count }

// Some offcuts and their plates. `demands` has the plates that are left for new sheets.
pub type Pick {
  shear: Shear,
  piles: [Pile],
  untouched: List<Int>,  // for each pile
  demands: List<Demand>,
  picked: List<Offcuts> = [],
}

// Returns the position in `open` of the pile whose steel would be best used, out of `sample` that
// are drawn at random. Piles that are found to give no plate are dropped from `open`.
fn Pick.best_pile(self, edit open: List<Size>, sample: Size, edit rng: random.Rng) -> Size? {
  var best: Size? = none, best_rate = 0.0, at = 0
  while at < min(sample, open.size) {
    open.swap(at, at + rng.below(open.size - at))
    size = @piles[open[at]].offcut.size
    pattern = draft.fill(@shear, size, @demands, 0, edit rng)
    if pattern.made.is_empty() {
      _ = open.swap_remove(at)
      continue
    }

    rate = pattern.worth / F64(size.area())
    if rate > best_rate {
      best = at
      best_rate = rate
    }

    at += 1
  }

  best
}

// Uses offcuts until none that's untouched gives a plate that's still wanted. A draft finds any
// plate that takes two cuts or fewer, so no such plate is left for a new sheet.
fn Pick.fill(edit self, sample: Size, tries: Size, edit rng: random.Rng) {
  var open = List.filled_by(@piles.size, pile => Size(pile)).filter(pile => @untouched[pile] > 0)
  while @demands.any(demand => demand.wanted > 0) {
    at = @best_pile(edit open, sample, edit rng) else return
    pile = open[at]
    pattern = draft.fill(@shear, @piles[pile].offcut.size, @demands, tries, edit rng)
    copies = pattern.repeat(edit @demands, @untouched[pile]) else panic("more tries lose no worth")
    @picked.push(Offcuts { pile, pattern, copies })
    @untouched[pile] -= copies
    if @untouched[pile] == 0 { _ = open.swap_remove(at) }
  }
}

pub fn Pick.is_empty(self) -> Bool { @picked.is_empty() }

// How many plates of each exercise are left for new sheets.
pub fn Pick.plates_left(self) -> List<Int> { @demands.map(demand => demand.wanted) }

pub fn Pick.runs(self) -> List<Run> {
  @picked.map(offcuts => {
    Run { layout: offcuts.pattern.layout(), copies: offcuts.copies, source: :offcut }
  })
}

// Picks offcuts for as much of the job's plates as they can give.
pub fn search(job: Job, piles: [Pile]) -> Pick {
  demands = job.batch.exercises.map(exercise => {
    Demand { size: exercise.size, wanted: exercise.plates, price: F64(exercise.size.area()) }
  })

  var rng = random.new(1)
  var pick = Pick {
    shear: job.shear,
    piles,
    untouched: piles.map(pile => Int(pile.pieces)),
    demands,
  }

  pick.fill(sample: 8, tries: 0, edit rng)
  pick
}
