import ./layout { Piece }
import ./samples { SmallJob, job_of, largest_job, most }
import ./shop { Rect, Shear }
import ./uniform

// Returns the sheets that the old strips take, and then those that the search does.
fn sheet_counts(job: Job, effort: Size = 1_000_000) -> (Int, Int) {
  before = uniform.lay_out(job)
  (before.sheet_count(), lay_out(before, effort).sheet_count())
}

fn leftover_areas(plan: Plan) -> List<Int> {
  plan.runs[0].layout.pieces
    .filter(piece => piece.fate is :leftover)
    .map(piece => piece.size.area())
}

test "small plates go in the ends of other plates' strips" {
  expect sheet_counts(job_of([(2, 900, 700), (48, 150, 100)])) == (2, 1)
}

test "plates are turned to fill the end of a sheet" {
  expect sheet_counts(job_of([(33, 300, 200)])) == (2, 1)
}

test "trying other cuts saves a sheet that the greedy ones don't" {
  job = job_of([(4, 600, 100), (28, 500, 200), (19, 300, 150)])
  expect sheet_counts(job, effort: 0) == (3, 3)
  expect sheet_counts(job) == (3, 2)
}

test "repricing keeps awkward plates from being left until last" {
  expect sheet_counts(job_of([(11, 200, 400), (9, 150, 100), (30, 750, 350)]), full_effort)
    == (7, 6)
  expect sheet_counts(job_of([(12, 500, 200), (23, 400, 300), (24, 350, 350)]), full_effort)
    == (5, 4)
}

test "a few plates leave the rest of the sheet in one large piece" {
  plan = lay_out(uniform.lay_out(job_of([(10, 200, 100), (4, 250, 100)])), effort: 1_000_000)
  expect plan.runs[0].layout.pieces.filter(piece => piece.fate is :leftover)
    == [Piece { size: Rect { length: 1700, width: 1000 } }]
}

test "of the plans with as many sheets, the one with the largest leftover is kept" {
  before = uniform.lay_out(job_of([(6, 400, 200), (6, 300, 400)]))
  expect leftover_areas(lay_out(before, effort: 0)).size > 1
  expect leftover_areas(lay_out(before)) == [800_000]
}

test "the largest numbers don't overflow" {
  expect sheet_counts(largest_job()).1 == most + most.ceil_div(3)
}

test "the search keeps the rules for any job that the old module can cut" (small: SmallJob) {
  job = samples.without_unfit(small.job())
  plan = lay_out(uniform.lay_out(job), effort: 20_000)
  expect plan.areas().plates
    == job.batch.exercises.sum(exercise => exercise.plates * exercise.size.area())
}
