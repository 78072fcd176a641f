// Replans a thickness to cut from the rack first. It only proposes: Plan and rack_rules decide
// what's allowed.
import ./nested
import ./picking { Pick }
import ./plan { Job, Plan, Run }
import ./rack { Pile, Rack }
import ./rack_rules
import ./shop { Rect }
import ./trim

// The search for the plates that are left gets less effort than a whole job's, since it's extra.
const sheets_effort = 50_000_000

// Merits are compared field by field, and more is better. They're taken before idle cuts are
// dropped, so that dropping one doesn't change which runs are chosen.
data Merit {
  minus_sheets: Int = 0,
  plate_area_from_offcuts: i128 = 0,
  minus_offcut_area: i128 = 0,
  largest_leftover: Int = 0,
}

Merit is Ordered

fn merit(runs: [Run]) -> Merit {
  var total = Merit {}
  for Run { layout, copies, source } in runs {
    match source {
      :sheet => total.minus_sheets -= copies
      :offcut => {
        total.plate_area_from_offcuts += i128(copies) * layout.areas().0
        total.minus_offcut_area -= i128(copies) * layout.steel.area()
      }
    }

    for piece in layout.pieces {
      if piece.fate is :leftover {
        total.largest_leftover = max(total.largest_leftover, piece.size.area())
      }
    }
  }

  total
}

fn better_of(take first: List<Run>, take second: List<Run>) -> List<Run> {
  if merit(second) > merit(first) { second } else { first }
}

// Adds new sheets for the plates that the pick leaves. They come from a new search, unless it's
// better to cut `alone`'s sheets without the other plates.
fn complete(alone: Plan, pick: Pick) -> List<Run> {
  left = pick.plates_left()
  searched = pick.runs() + nested.propose_sheets(alone, left, sheets_effort)
  better_of(searched, pick.runs() + trim.down_to(alone, left))
}

fn area_left_over_from_sheets(runs: [Run]) -> i128 {
  runs.sum(run => if run.source is :sheet { i128(run.copies) * run.layout.areas().1 } else { 0 })
}

// The steel that each of these plates takes, when a sheet is cut into a grid of them.
fn share_of(sheet: Rect, plate: Rect) -> Int {
  sheet.area() / max(grid_count(sheet, plate), grid_count(sheet, plate.turned()))
}

fn grid_count(sheet: Rect, plate: Rect) -> Int {
  (sheet.length / plate.length) * (sheet.width / plate.width)
}

fn search(take alone: Plan, piles: [Pile]) -> Plan {
  claim if succeeds { result.job == alone.job }
  claim if succeeds and piles.is_empty() { result == alone }

  if piles.is_empty() { return alone }

  job = alone.job
  by_area = picking.search(job, piles, plate => plate.area())
  if by_area.is_empty() { return alone }
  var best = complete(alone, by_area)

  // If the new sheets waste a sheet between them, offcuts may save it by giving the plates that
  // pack badly, even if those come to less area.
  if area_left_over_from_sheets(best) >= job.sheet.area() {
    by_share = picking.search(job, piles, plate => share_of(job.sheet, plate))
    best = better_of(best, complete(alone, by_share))
  }

  trim.into_plan(job, best)
}

// `alone` is the plan that would be cut if there were no rack.
pub fn lay_out(take alone: Plan, rack: Rack) -> Plan uses nothing {
  claim result.job == alone.job
  claim result.sheets_used() <= alone.sheets_used()
  claim rack_rules.is_within(result, rack) and rack_rules.uses_rack_first(result, rack)
  claim if rack.pieces.is_empty() { result == alone }

  most_sheets = alone.sheet_count()
  piles = rack.piles().filter(pile => pile.offcut.thickness == alone.job.batch.thickness)
  {
    proposed = search(alone, piles)
    rack_rules.check(proposed, most_sheets, rack)
    proposed
  } catch e {
    panic("the search of the rack broke a rule: {e}")
  }
}
