// The rules for cutting from the rack. A plan is checked against them, so the search that proposed
// it doesn't have to be trusted.
import ./plan { Plan, Run }
import ./rack { Offcut, Rack }
import ./shop { Rect, Shear }

// Whether `part` is the piece itself, or one of the two that a cut can divide it into.
spec fn is_one_cut_from(piece: Rect, part: Rect, shear: Shear) -> Bool {
  part == piece
    or (part.width == piece.width and is_cut(piece.length, part.length, piece.width, shear))
    or (part.length == piece.length and is_cut(piece.width, part.width, piece.length, shear))
}

spec fn is_cut(whole: Int, part: Int, across: Int, shear: Shear) -> Bool {
  part < whole
    and shear.hold <= across <= shear.blade
    and (part >= shear.hold or whole - part >= shear.hold)
}

spec fn is_two_cuts_from(piece: Rect, plate: Rect, shear: Shear) -> Bool {
  any between: Rect {
    is_one_cut_from(piece, between, shear)
      and (is_one_cut_from(between, plate, shear)
        or is_one_cut_from(between, plate.turned(), shear))
  }
}

// Two cuts that divide the same side give nothing that one wouldn't, so they aren't tried.
fn can_give(piece: Rect, plate: Rect, shear: Shear) -> Bool {
  claim if is_two_cuts_from(piece, plate, shear) { result }

  can_give_unturned(piece, plate, shear) or can_give_unturned(piece, plate.turned(), shear)
}

fn can_give_unturned(piece: Rect, plate: Rect, shear: Shear) -> Bool {
  (shear.can_take(piece, :length, plate.length)
      and shear.can_take(piece.resized(:length, plate.length), :width, plate.width))
    or (shear.can_take(piece, :width, plate.width)
      and shear.can_take(piece.resized(:width, plate.width), :length, plate.length))
}

// The plan only uses offcuts that are on the rack, and none twice.
pub spec fn is_within(plan: Plan, rack: Rack) -> Bool {
  every offcut: Offcut { plan.pieces_used(offcut) <= rack.count(offcut) }
}

// No plate comes from a new sheet while an untouched offcut could give it in two cuts or fewer.
pub spec fn uses_rack_first(plan: Plan, rack: Rack) -> Bool {
  every n, exercise in plan.job.batch.exercises {
    if takes_new_steel(plan.runs, n) {
      every offcut: Offcut {
        if offcut.thickness == plan.job.batch.thickness
            and plan.pieces_used(offcut) < rack.count(offcut) {
          not is_two_cuts_from(offcut.size, exercise.size, plan.job.shear)
        }
      }
    }
  }
}

spec fn takes_new_steel(runs: [Run], exercise: Int) -> Bool {
  any run in runs {
    run.source == :sheet
      and any piece in run.layout.pieces { piece.fate is :plate(owner) and owner == exercise }
  }
}

pub type BrokenRule = extra_sheet | offcut_passed_over

pub fn check(plan: Plan, most_sheets: Int, rack: Rack) {
  claim if succeeds { plan.sheets_used() <= most_sheets }
  claim if succeeds { is_within(plan, rack) and uses_rack_first(plan, rack) }

  if plan.sheet_count() > most_sheets { fail BrokenRule.extra_sheet }

  var untouched = copy rack
  plan.take_offcuts(edit untouched)
  job = plan.job
  for n, exercise in job.batch.exercises {
    is_on_rack = untouched.pieces.any((offcut, _) => {
      offcut.thickness == job.batch.thickness and can_give(offcut.size, exercise.size, job.shear)
    })

    if is_on_rack and plan.runs.any(run => {
      run.source is :sheet and run.layout.pieces.any(piece => piece.fate == :plate(n))
    }) {
      fail BrokenRule.offcut_passed_over
    }
  }
}
