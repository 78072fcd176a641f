// Jobs for the other tests.
import ./batch { Batch }
import ./legacy { Unfit }
import ./plan { Job }
import ./rack { Offcut, Rack }
import ./shop { Mm, Rect, Shear }
import ./uniform
import ./week { Count, Exercise }

// Each order is a number of plates, their length and their width.
pub fn job_of(
  orders: [(Count, Mm, Mm)],
  sheet: Rect = Rect { length: 2000, width: 1000 },
  shear: Shear = Shear { blade: 1250, hold: 40 },
) -> Job {
  exercises = orders.map(((plates, length, width)) => {
    Exercise { name: "{length} by {width}", plates, size: Rect { length, width }, thickness: 6 }
  })

  Job { batch: Batch { thickness: 6, exercises }, sheet, shear }
}

// Each row is a number of pieces, their length and their width. They're as thick as `job_of`'s.
pub fn rack_of(rows: [(Count, Mm, Mm)]) -> Rack {
  var offcuts = Rack.new()
  for (pieces, length, width) in rows { offcuts.add(Offcut(6, Rect { length, width }), pieces) }
  offcuts
}

pub type Short = Int where 1 <= it <= 12
pub type Few = Int where 1 <= it <= 30
pub type Hold = Int where 1 <= it <= 4

// Everything is small, so that exact fits, the blade and the clamps all come up often.
pub data SmallJob {
  orders: List<(Few, Short, Short)>,
  length: Few,
  width: Few,
  blade: Few,
  hold: Hold,
}

pub fn SmallJob.job(self) -> Job {
  job_of(
    @orders.map(((plates, length, width)) => (Count(plates), Mm(length), Mm(width))),
    Rect { length: max(@length, @width), width: min(@length, @width) },
    Shear { blade: @blade, hold: @hold },
  )
}

// Drops the exercises that the old module refuses.
pub fn without_unfit(take job: Job) -> Job {
  loop {
    _ = uniform.lay_out(job) catch Unfit(unfit) {
      _ = job.batch.exercises.remove(unfit.order)
      continue
    }

    return job
  }
}
