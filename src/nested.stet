// The search for nested cuts. It only proposes: Layout and Plan decide what's allowed.
import random
import ./draft { Demand, Draft }
import ./plan { Job, Plan, Run }
import ./week { Count }

// About how many times the search may weigh an exercise against a piece, for one thickness. It's
// a count and not a time, so that the same week always gives the same cuts.
const full_effort = 100_000_000
const max_tries = 2000

type Sheets { draft: Draft, copies: Count }

// Takes a draft's plates off the demands as many times as they allow, and returns that number.
fn repeat(sheet: Draft, edit demands: [Demand]) -> Count {
  var copies: Int? = none
  for n, demand in demands {
    made = demand.wanted - sheet.demands[n].wanted
    if made > 0 {
      copies = min(copies else demand.wanted, demand.wanted / made)
    }
  }

  times = copies else panic("a plate that fits the old strips fits an empty sheet")
  for n, edit demand in demands {
    demand.wanted -= times * (demand.wanted - sheet.demands[n].wanted)
  }

  times
}

fn fill_sheets(
  job: Job,
  take demands: List<Demand>,
  tries: Size,
  edit rng: random.Rng,
) -> List<Sheets> {
  var filled = List<Sheets>()
  while demands.any(demand => demand.wanted > 0) {
    sheet = draft.fill(job, demands, tries, edit rng)
    copies = repeat(sheet, edit demands)
    filled.push(Sheets { draft: sheet, copies })
  }

  filled
}

// Large plates are priced a little above their area, since small ones can fill the gaps later.
fn first_demands(job: Job) -> List<Demand> {
  largest = job.batch.exercises.map(exercise => exercise.size.area()).max() else return []
  job.batch.exercises.map(exercise => {
    area = F64(exercise.size.area())
    price = (area * (area / F64(largest)).pow(0.05)).ceil()
    Demand { size: exercise.size, wanted: exercise.plates, price }
  })
}

// Fewer sheets come first, and then the largest leftover.
fn merit(filled: [Sheets]) -> (Int, Int) {
  largest_leftover = filled.map(sheets => sheets.draft.largest_leftover).max() else 0
  (-filled.sum(sheets => Int(sheets.copies)), largest_leftover)
}

fn search(job: Job, effort: Size) -> List<Sheets> {
  var rng = random.new(1)
  demands = first_demands(job)
  greedy = fill_sheets(job, demands, 0, edit rng)

  // One more try on every sheet takes about as much work as the greedy plan did.
  work = demands.size * greedy.sum(sheets => sheets.draft.moves.size)
  if work == 0 { return greedy }
  filled = fill_sheets(job, demands, min(effort / work, max_tries), edit rng)
  if merit(filled) > merit(greedy) { filled } else { greedy }
}

// Takes the old plan, and not just its job, as evidence that every plate can be cut.
pub fn lay_out(before: Plan, effort: Size = full_effort) -> Plan {
  claim result.job == before.job

  job = before.job
  best = search(job, effort)
  {
    Plan.checked(job, best.map(sheets => Run {
      layout: sheets.draft.layout(),
      copies: sheets.copies,
    }))
  } catch e {
    panic("the search broke a rule: {e}")
  }
}
