// Replans a thickness to cut from the rack first. The searches propose, and it's checked here.
import ./nested
import ./picking { Pick }
import ./plan { Job, Plan, Run }
import ./rack { Offcut, Pile, Rack }
import ./shop { Rect, Shear }
import ./trim

// The search for the plates that are left gets less effort than a whole job's, since it's extra.
const sheets_effort = 50_000_000

fn area_from_offcuts(plan: Plan) -> i128 {
  plan.runs.sum(run => if run.source is :offcut {
    i128(run.copies) * run.layout.areas().0
  } else {
    0
  })
}

// The largest leftover is measured as the searches left it, so that dropping idle cuts doesn't
// change which plan is chosen.
type Proposal { plan: Plan, largest_leftover: Int }

fn propose(job: Job, take runs: List<Run>) -> Proposal {
  var largest_leftover = 0
  for run in runs {
    for piece in run.layout.pieces {
      if piece.fate is :leftover { largest_leftover = max(largest_leftover, piece.size.area()) }
    }
  }

  Proposal { plan: Plan.checked(job, trim.without_idle_cuts(runs)), largest_leftover }
}

// Fewer new sheets come first, then more plate area from offcuts, then less area of offcuts, and
// then the largest leftover.
fn Proposal.merit(self) -> (Int, i128, i128, Int) {
  (-@plan.sheet_count(), area_from_offcuts(@plan), -@plan.areas().offcuts, @largest_leftover)
}

// Adds new sheets for the plates that the pick leaves. They come from a new search, unless it's
// better to cut `alone`'s sheets without the other plates.
fn complete(alone: Plan, pick: Pick) -> Proposal {
  claim if succeeds { result.plan.job == alone.job }

  left = pick.plates_left()
  searched = propose(alone.job, pick.runs() + nested.sheets_for(alone, left, sheets_effort))
  trimmed = propose(alone.job, pick.runs() + trim.sheets_for(alone, left))
  if trimmed.merit() > searched.merit() { trimmed } else { searched }
}

// The steel that each of these plates takes, when a sheet is cut into a grid of them.
fn share_of(sheet: Rect, plate: Rect) -> Int {
  sheet.area() / max(grid_count(sheet, plate), grid_count(sheet, plate.turned()))
}

fn grid_count(sheet: Rect, plate: Rect) -> Int {
  (sheet.length / plate.length) * (sheet.width / plate.width)
}

fn search(take alone: Plan, piles: [Pile]) -> Plan {
  claim if succeeds { result.job == alone.job }
  claim if succeeds and piles.is_empty() { result == alone }

  if piles.is_empty() { return alone }

  job = alone.job
  by_area = picking.search(job, piles, plate => plate.area())
  if by_area.is_empty() { return alone }
  first = complete(alone, by_area)
  areas = first.plan.areas()
  wasted = areas.sheets - (areas.plates - area_from_offcuts(first.plan))
  if wasted < job.sheet.area() { return first.plan }

  // The new sheets waste at least a sheet between them. Offcuts may save one by giving the plates
  // that pack badly, even if those come to less area.
  second = complete(alone, picking.search(job, piles, plate => share_of(job.sheet, plate)))
  if second.merit() > first.merit() { second.plan } else { first.plan }
}

// Whether `part` is the piece itself, or one of the two that a cut can divide it into.
spec fn is_one_cut_from(piece: Rect, part: Rect, shear: Shear) -> Bool {
  part == piece
    or (part.width == piece.width and is_cut(piece.length, part.length, piece.width, shear))
    or (part.length == piece.length and is_cut(piece.width, part.width, piece.length, shear))
}

spec fn is_cut(whole: Int, part: Int, across: Int, shear: Shear) -> Bool {
  part < whole
    and shear.hold <= across <= shear.blade
    and (part >= shear.hold or whole - part >= shear.hold)
}

spec fn is_two_cuts_from(piece: Rect, plate: Rect, shear: Shear) -> Bool {
  any between: Rect {
    is_one_cut_from(piece, between, shear)
      and (is_one_cut_from(between, plate, shear)
        or is_one_cut_from(between, plate.turned(), shear))
  }
}

// Two cuts that divide the same side give nothing that one wouldn't, so they aren't tried.
fn can_give(piece: Rect, plate: Rect, shear: Shear) -> Bool {
  claim if is_two_cuts_from(piece, plate, shear) { result }

  can_give_unturned(piece, plate, shear) or can_give_unturned(piece, plate.turned(), shear)
}

fn can_give_unturned(piece: Rect, plate: Rect, shear: Shear) -> Bool {
  (shear.can_take(piece, :length, plate.length)
      and shear.can_take(piece.resized(:length, plate.length), :width, plate.width))
    or (shear.can_take(piece, :width, plate.width)
      and shear.can_take(piece.resized(:width, plate.width), :length, plate.length))
}

// The plan only uses offcuts that are on the rack, and none twice.
pub spec fn is_within(plan: Plan, rack: Rack) -> Bool {
  every offcut: Offcut { plan.pieces_used(offcut) <= rack.count(offcut) }
}

// No plate comes from a new sheet while an untouched offcut could give it in two cuts or fewer.
pub spec fn uses_rack_first(plan: Plan, rack: Rack) -> Bool {
  every n, exercise in plan.job.batch.exercises {
    if takes_new_steel(plan.runs, n) {
      every offcut: Offcut {
        if offcut.thickness == plan.job.batch.thickness
            and plan.pieces_used(offcut) < rack.count(offcut) {
          not is_two_cuts_from(offcut.size, exercise.size, plan.job.shear)
        }
      }
    }
  }
}

spec fn takes_new_steel(runs: [Run], exercise: Int) -> Bool {
  any run in runs {
    run.source == :sheet
      and any piece in run.layout.pieces { piece.fate is :plate(owner) and owner == exercise }
  }
}

type BrokenRule = extra_sheet | offcut_passed_over

fn check(plan: Plan, most_sheets: Int, rack: Rack) {
  claim if succeeds { plan.sheets_used() <= most_sheets }
  claim if succeeds { is_within(plan, rack) and uses_rack_first(plan, rack) }

  if plan.sheet_count() > most_sheets { fail BrokenRule.extra_sheet }

  var untouched = copy rack
  plan.take_offcuts(edit untouched)
  job = plan.job
  for n, exercise in job.batch.exercises {
    is_on_rack = untouched.pieces.any((offcut, _) => {
      offcut.thickness == job.batch.thickness and can_give(offcut.size, exercise.size, job.shear)
    })

    if is_on_rack and plan.runs.any(run => {
      run.source is :sheet and run.layout.pieces.any(piece => piece.fate == :plate(n))
    }) {
      fail BrokenRule.offcut_passed_over
    }
  }
}

// `alone` is the plan that would be cut if there were no rack.
pub fn lay_out(take alone: Plan, rack: Rack) -> Plan uses nothing {
  claim result.job == alone.job
  claim result.sheets_used() <= alone.sheets_used()
  claim is_within(result, rack) and uses_rack_first(result, rack)
  claim if rack.pieces.is_empty() { result == alone }

  most_sheets = alone.sheet_count()
  piles = rack.piles().filter(pile => pile.offcut.thickness == alone.job.batch.thickness)
  {
    proposed = search(alone, piles)
    check(proposed, most_sheets, rack)
    proposed
  } catch e {
    panic("the search of the rack broke a rule: {e}")
  }
}
