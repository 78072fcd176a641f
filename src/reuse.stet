// Replans a thickness to cut from the rack first. It only proposes: Plan and rack_rules decide
// what's allowed.
import ./nested
import ./picking { Pick }
import ./plan { Job, Plan, Run }
import ./rack { Pile, Rack }
import ./rack_rules
import ./shop { Rect }
import ./trim

// The search for the plates that are left gets less effort than a whole job's, since it's extra.
const sheets_effort = 50_000_000

fn area_from_offcuts(plan: Plan) -> i128 {
  plan.runs.sum(run => if run.source is :offcut {
    i128(run.copies) * run.layout.areas().0
  } else {
    0
  })
}

// The largest leftover is measured as the searches left it, so that dropping idle cuts doesn't
// change which plan is chosen.
type Proposal { plan: Plan, largest_leftover: Int }

fn propose(job: Job, take runs: List<Run>) -> Proposal {
  var largest_leftover = 0
  for run in runs {
    for piece in run.layout.pieces {
      if piece.fate is :leftover { largest_leftover = max(largest_leftover, piece.size.area()) }
    }
  }

  Proposal { plan: Plan.checked(job, trim.without_idle_cuts(runs)), largest_leftover }
}

// Fewer new sheets come first, then more plate area from offcuts, then less area of offcuts, and
// then the largest leftover.
fn Proposal.merit(self) -> (Int, i128, i128, Int) {
  (-@plan.sheet_count(), area_from_offcuts(@plan), -@plan.areas().offcuts, @largest_leftover)
}

// Adds new sheets for the plates that the pick leaves. They come from a new search, unless it's
// better to cut `alone`'s sheets without the other plates.
fn complete(alone: Plan, pick: Pick) -> Proposal {
  claim if succeeds { result.plan.job == alone.job }

  left = pick.plates_left()
  searched = propose(alone.job, pick.runs() + nested.sheets_for(alone, left, sheets_effort))
  trimmed = propose(alone.job, pick.runs() + trim.sheets_for(alone, left))
  if trimmed.merit() > searched.merit() { trimmed } else { searched }
}

// The steel that each of these plates takes, when a sheet is cut into a grid of them.
fn share_of(sheet: Rect, plate: Rect) -> Int {
  sheet.area() / max(grid_count(sheet, plate), grid_count(sheet, plate.turned()))
}

fn grid_count(sheet: Rect, plate: Rect) -> Int {
  (sheet.length / plate.length) * (sheet.width / plate.width)
}

fn search(take alone: Plan, piles: [Pile]) -> Plan {
  claim if succeeds { result.job == alone.job }
  claim if succeeds and piles.is_empty() { result == alone }

  if piles.is_empty() { return alone }

  job = alone.job
  by_area = picking.search(job, piles, plate => plate.area())
  if by_area.is_empty() { return alone }
  first = complete(alone, by_area)
  areas = first.plan.areas()
  wasted = areas.sheets - (areas.plates - area_from_offcuts(first.plan))
  if wasted < job.sheet.area() { return first.plan }

  // The new sheets waste at least a sheet between them. Offcuts may save one by giving the plates
  // that pack badly, even if those come to less area.
  second = complete(alone, picking.search(job, piles, plate => share_of(job.sheet, plate)))
  if second.merit() > first.merit() { second.plan } else { first.plan }
}

// `alone` is the plan that would be cut if there were no rack.
pub fn lay_out(take alone: Plan, rack: Rack) -> Plan uses nothing {
  claim result.job == alone.job
  claim result.sheets_used() <= alone.sheets_used()
  claim rack_rules.is_within(result, rack) and rack_rules.uses_rack_first(result, rack)
  claim if rack.pieces.is_empty() { result == alone }

  most_sheets = alone.sheet_count()
  piles = rack.piles().filter(pile => pile.offcut.thickness == alone.job.batch.thickness)
  {
    proposed = search(alone, piles)
    rack_rules.check(proposed, most_sheets, rack)
    proposed
  } catch e {
    panic("the search of the rack broke a rule: {e}")
  }
}
