// All the sheets and offcuts for one thickness. Layouts are checked against the exercises before
// they become a Plan, so neither the old module nor the search has to be trusted.
part proofs/plan

import ./batch { Batch }
import ./layout { Layout, Piece }
import ./rack { Offcut, Rack }
import ./shop { Count, Rect, Shear, Thickness }
import ./week { Exercise }

// What there is to cut, from what, and on which shear.
pub data Job { batch: Batch, sheet: Rect, shear: Shear }

// Whether steel is a new sheet, or comes from the rack.
pub type Source = sheet | offcut

// Several sheets, or offcuts, that are cut alike.
pub data Run { layout: Layout, copies: Count, source: Source = :sheet }

fn Run.new_sheets(self) -> Int {
  if @source is :sheet { @copies } else { 0 }
}

spec fn Run.offcut_area(self) -> Int {
  if @source is :offcut { @copies * (@layout.steel.length * @layout.steel.width) } else { 0 }
}

pub type Plan { pub readonly job: Job, pub readonly runs: List<Run> }
  claim every run in @runs {
    run.layout.shear == @job.shear and match run.source {
      :sheet => run.layout.steel == @job.sheet
      :offcut => run.layout.steel.length >= run.layout.steel.width
    }
  }

  // Each plate belongs to an exercise, and is of its size.
  claim every run in @runs {
    every piece in run.layout.pieces {
      if piece.fate is :plate(n) {
        n < @job.batch.exercises.size and is_same_shape(piece.size, @job.batch.exercises[n].size)
      }
    }
  }

  // Each exercise gets exactly as many plates as it needs.
  claim every n, exercise in @job.batch.exercises {
    @runs.sum(run => run.copies * run.layout.pieces.count(piece => piece.fate == :plate(n)))
      == exercise.plates
  }

  // No sheet or offcut is used up, or counted, for nothing.
  claim every run in @runs {
    any piece in run.layout.pieces { piece.fate is :plate(_) }
  }

  // Every cut leads to at least one plate.
  claim every run in @runs {
    every cut in run.layout.cuts { run.layout.gives_plate(cut.piece) }
  }

spec fn is_same_shape(a: Rect, b: Rect) -> Bool {
  max(a.length, a.width) == max(b.length, b.width)
    and min(a.length, a.width) == min(b.length, b.width)
}

fn is_for_shop(run: Run, job: Job) -> Bool {
  steel = if run.source is :sheet { job.sheet } else { run.layout.steel.longer_side_first() }
  run.layout.steel == steel and run.layout.shear == job.shear
}

fn is_right_size(piece: Piece, exercises: [Exercise]) -> Bool {
  :plate(n) = piece.fate else return true
  exercise = exercises.get(n) else return false
  piece.size == exercise.size or piece.size == exercise.size.turned()
}

fn plates_made(runs: [Run], exercise: Size) -> Int {
  runs.sum(run => run.copies * run.layout.pieces.count(piece => piece.fate == :plate(exercise)))
}

pub type WrongPlan = wrong_shop | wrong_size | wrong_count | no_plate | idle_cut

pub fn Plan.checked(job: Job, take runs: List<Run>) -> Plan {
  claim if succeeds { result.job == job }

  if not runs.all(run => is_for_shop(run, job)) { fail WrongPlan.wrong_shop }

  exercises = job.batch.exercises
  if not runs.all(run => run.layout.pieces.all(piece => is_right_size(piece, exercises))) {
    fail WrongPlan.wrong_size
  }

  for n, exercise in exercises {
    if plates_made(runs, n) != exercise.plates { fail WrongPlan.wrong_count }
  }

  if not runs.all(run => run.layout.pieces.any(piece => piece.fate is :plate(_))) {
    fail WrongPlan.no_plate
  }

  if runs.any(run => run.layout.has_idle_cut()) { fail WrongPlan.idle_cut }

  Plan { job, runs }
}

pub spec fn Plan.sheets_used(self) -> Int {
  @runs.sum(run => if run.source == :sheet { Int(run.copies) } else { 0 })
}

pub spec fn Plan.offcut_area_used(self) -> Int { @runs.sum(run => run.offcut_area()) }

pub fn Plan.sheet_count(self) -> Int { @runs.sum(run => run.new_sheets()) }

spec fn Run.pieces_used(self, thickness: Thickness, offcut: Offcut) -> Int {
  is_used = @source == :offcut and thickness == offcut.thickness and @layout.steel == offcut.size
  if is_used { @copies } else { 0 }
}

pub spec fn Plan.pieces_used(self, offcut: Offcut) -> Int {
  @runs.sum(run => run.pieces_used(@job.batch.thickness, offcut))
}

// Takes the offcuts that the plan cuts off the rack, and fails if one isn't there.
pub fn Plan.take_offcuts(self, edit rack: Rack) {
  claim if succeeds {
    every offcut: Offcut {
      rack.count(offcut) == (old rack).count(offcut) - @pieces_used(offcut)
    }
  }

  thickness = @job.batch.thickness
  for run in @runs {
    if run.source is :offcut { rack.remove(Offcut(thickness, run.layout.steel), run.copies) }
  }
}

// In square millimeters.
pub data Areas { plates: i128, leftovers: i128, sheets: i128, offcuts: i128 }

pub fn Plan.areas(self) -> Areas {
  claim result.plates == week.area_asked_for(@job.batch.exercises)
  claim result.plates + result.leftovers == result.sheets + result.offcuts
  claim result.sheets == @sheets_used() * @job.sheet.length * @job.sheet.width
  claim result.offcuts == @offcut_area_used()

  proof plates_are_those_asked_for(self)
  var plates: i128 = 0, leftovers: i128 = 0, offcuts: i128 = 0
  for at, run in @runs {
    invariant plates == @runs[..at].sum(done => plate_area_of(done))
    invariant offcuts == @runs[..at].sum(done => done.offcut_area())
    invariant plates + leftovers
      == @runs[..at].sum(done => done.new_sheets()) * @job.sheet.area() + offcuts

    (in_plates, in_leftovers) = run.layout.areas()
    plates += i128(run.copies) * in_plates
    leftovers += i128(run.copies) * in_leftovers
    if run.source is :offcut { offcuts += i128(run.copies) * run.layout.steel.area() }
  }

  Areas { plates, leftovers, sheets: i128(@sheet_count()) * @job.sheet.area(), offcuts }
}
