// The search for nested cuts. It only proposes: Layout and Plan decide what's allowed.
import random
import ./draft { Demand, Pattern }
import ./plan { Job, Plan, Run }
import ./shop { Count, Rect }
import ./trim

// About how many times the search may weigh an exercise against a piece, for one thickness. It's
// a count and not a time, so that the same week always gives the same cuts.
const full_effort = 100_000_000

// A small job stops here, before it has used that effort. Tries are for each sheet in each round.
const max_rounds = 40
const max_tries = 2000

// A price moves at most this share of the way to the steel that its plate took. That's capped as a
// multiple of its area, or a nearly empty last sheet would outweigh all the others.
const max_price_step = 0.2
const max_markup = 1.5

type Sheets { pattern: Pattern, copies: Count }

fn fill_sheets(
  job: Job,
  take demands: List<Demand>,
  tries: Size,
  edit rng: random.Rng,
) -> List<Sheets> {
  var filled = List<Sheets>()
  while demands.any(demand => demand.wanted > 0) {
    pattern = draft.fill(job.shear, job.sheet, demands, tries, edit rng)
    copies = pattern.repeat(edit demands)
      else panic("a plate that fits the old strips fits an empty sheet")
    filled.push(Sheets { pattern, copies })
  }

  filled
}

// Large plates are priced a little above their area, since small ones can fill the gaps later.
fn first_demands(job: Job, wanted: [Int]) -> List<Demand> {
  largest = job.batch.exercises.map(exercise => exercise.size.area()).max() else return []
  List.filled_by(wanted.size, n => {
    size = job.batch.exercises[n].size
    area = F64(size.area())
    price = (area * (area / F64(largest)).pow(0.05)).ceil()
    Demand { size, wanted: wanted[n], price }
  })
}

// Merits are compared field by field, and more is better.
data Merit { minus_sheets: Int, largest_leftover: Int }
Merit is Ordered

fn merit(filled: [Sheets]) -> Merit {
  Merit {
    minus_sheets: -filled.sum(sheets => Int(sheets.copies)),
    largest_leftover: filled.map(sheets => sheets.pattern.largest_leftover).max() else 0,
  }
}

// Raises the price of plates that ended up on wasteful sheets, so that the next round places them
// sooner, while there are still others to pack around them.
fn reprice(edit demands: [Demand], filled: [Sheets], sheet: Rect, edit rng: random.Rng) {
  var steel = List.filled(demands.size, 0.0)
  for sheets in filled {
    used = sheets.pattern.made.sum(((n, plates)) => plates * demands[n].size.area())
    cost = min(F64(sheet.area()) / F64(used), max_markup)
    for (n, plates) in sheets.pattern.made { steel[n] += cost * F64(plates * sheets.copies) }
  }

  for n, edit demand in demands {
    if demand.wanted == 0 { continue }
    fair = F64(demand.size.area()) * steel[n] / F64(demand.wanted)
    weight = max_price_step * rng.float()
    demand.price = ((1.0 - weight) * demand.price + weight * fair).ceil()
  }
}

fn search(job: Job, wanted: [Int], effort: Size) -> List<Sheets> {
  var rng = random.new(1), demands = first_demands(job, wanted)
  var best = fill_sheets(job, demands, 0, edit rng)
  if best.is_empty() { return best }

  // One try on every sheet takes about as much work as that greedy plan did.
  all_tries = effort / (demands.size * best.sum(sheets => sheets.pattern.move_count()))
  rounds = min(all_tries, max_rounds)
  for _ in 0..rounds {
    filled = fill_sheets(job, demands, min(all_tries / rounds, max_tries), edit rng)
    reprice(edit demands, filled, job.sheet, edit rng)
    if merit(filled) > merit(best) { best = filled }
  }

  best
}

// Lays out `wanted` plates of each exercise on new sheets. Takes a plan, and not just its job, as
// evidence that every plate can be cut.
pub fn propose_sheets(plan: Plan, wanted: [Int], effort: Size) -> List<Run> {
  search(plan.job, wanted, effort).map(sheets => {
    Run { layout: sheets.pattern.layout(), copies: sheets.copies }
  })
}

// It can't read a clock or draw a fresh seed, so the same job always gives the same cuts.
pub fn lay_out(before: Plan, effort: Size = full_effort) -> Plan uses nothing {
  claim result.job == before.job

  wanted = before.job.batch.exercises.map(exercise => Int(exercise.plates))
  trim.into_plan(before.job, propose_sheets(before, wanted, effort)) catch e {
    panic("the search broke a rule: {e}")
  }
}
