import ./samples { SmallJob, job_of }
import ./shop { Rect, Shear }
import ./uniform

// Returns the sheets that the old strips take, and then those that the search does.
fn sheet_counts(job: Job) -> (Int, Int) {
  before = uniform.lay_out(job)
  (before.sheet_count(), lay_out(before).sheet_count())
}

test "small plates go in the ends of other plates' strips" {
  expect sheet_counts(job_of([(2, 900, 700), (48, 150, 100)])) == (2, 1)
}

test "plates are turned to fill the end of a sheet" {
  expect sheet_counts(job_of([(33, 300, 200)])) == (2, 1)
}

test "the largest numbers don't overflow" {
  most = 2_147_483_647
  job = job_of(
    [(most, most, most), (most, most - 1, 1 << 29), (3, 1, 1)],
    Rect { length: most, width: most },
    Shear { blade: most, hold: 1 },
  )
  expect sheet_counts(job).1 == most + most.ceil_div(3)
}

test "the search keeps the rules for any job that the old module can cut" (small: SmallJob) {
  job = samples.without_unfit(small.job())
  plan = lay_out(uniform.lay_out(job))
  expect plan.areas().plates
    == job.batch.exercises.sum(exercise => exercise.plates * exercise.size.area())
}
