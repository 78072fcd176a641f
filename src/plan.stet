// All the sheets for one thickness. Layouts are checked against the exercises before they become a
// Plan, so neither the old module nor the search has to be trusted.
part proofs/plan

import ./batch { Batch }
import ./layout { Layout, Piece }
import ./shop { Rect, Shear }
import ./week { Count, Exercise }

// What there is to cut, from what, and on which shear.
pub data Job { batch: Batch, sheet: Rect, shear: Shear }

// Several sheets that are cut alike.
pub data Run { layout: Layout, copies: Count }

pub type Plan { pub readonly job: Job, pub readonly runs: List<Run> }
  claim every run in @runs {
    run.layout.sheet == @job.sheet and run.layout.shear == @job.shear
  }

  // Each plate belongs to an exercise, and is of its size.
  claim every run in @runs {
    every piece in run.layout.pieces {
      if piece.fate is :plate(n) {
        n < @job.batch.exercises.size and is_same_shape(piece.size, @job.batch.exercises[n].size)
      }
    }
  }

  // Each exercise gets exactly as many plates as it needs.
  claim every n, exercise in @job.batch.exercises {
    @runs.sum(run => run.copies * run.layout.pieces.count(piece => piece.fate == :plate(n)))
      == exercise.plates
  }

  // No sheet is used up, or counted, for nothing.
  claim every run in @runs {
    any piece in run.layout.pieces { piece.fate is :plate(_) }
  }

spec fn is_same_shape(a: Rect, b: Rect) -> Bool {
  max(a.length, a.width) == max(b.length, b.width)
    and min(a.length, a.width) == min(b.length, b.width)
}

fn is_right_size(piece: Piece, exercises: [Exercise]) -> Bool {
  :plate(n) = piece.fate else return true
  exercise = exercises.get(n) else return false
  piece.size == exercise.size or piece.size == exercise.size.turned()
}

fn plates_made(runs: [Run], exercise: Size) -> Int {
  runs.sum(run => run.copies * run.layout.pieces.count(piece => piece.fate == :plate(exercise)))
}

pub type WrongPlan = wrong_shop | wrong_size | wrong_count | blank_sheet

pub fn Plan.checked(job: Job, take runs: List<Run>) -> Plan {
  claim if succeeds { result.job == job }

  if not runs.all(run => run.layout.sheet == job.sheet and run.layout.shear == job.shear) {
    fail WrongPlan.wrong_shop
  }

  exercises = job.batch.exercises
  if not runs.all(run => run.layout.pieces.all(piece => is_right_size(piece, exercises))) {
    fail WrongPlan.wrong_size
  }

  for n, exercise in exercises {
    if plates_made(runs, n) != exercise.plates { fail WrongPlan.wrong_count }
  }

  if not runs.all(run => run.layout.pieces.any(piece => piece.fate is :plate(_))) {
    fail WrongPlan.blank_sheet
  }

  Plan { job, runs }
}

pub spec fn Plan.sheets_used(self) -> Int { @runs.sum(run => Int(run.copies)) }

pub fn Plan.sheet_count(self) -> Int { @runs.sum(run => Int(run.copies)) }

// In square millimeters.
pub data Areas { plates: i128, leftovers: i128, sheets: i128 }

pub fn Plan.areas(self) -> Areas {
  claim result.plates == week.area_asked_for(@job.batch.exercises)
  claim result.plates + result.leftovers == result.sheets
  claim result.sheets == @sheets_used() * @job.sheet.length * @job.sheet.width

  proof plates_are_those_asked_for(self)
  var plates: i128 = 0, leftovers: i128 = 0
  for at, run in @runs {
    invariant plates == @runs[..at].sum(done => plate_area_of(done))
    invariant plates + leftovers
      == @runs[..at].sum(each_run => Int(each_run.copies)) * @job.sheet.area()

    (in_plates, in_leftovers) = run.layout.areas()
    plates += i128(run.copies) * in_plates
    leftovers += i128(run.copies) * in_leftovers
  }

  Areas { plates, leftovers, sheets: i128(@sheet_count()) * @job.sheet.area() }
}
