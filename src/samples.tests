// Jobs, racks and helpers that the other tests share.
import ./batch { Batch }
import ./legacy { Unfit }
import ./plan { Job }
import ./rack { Offcut, Rack }
import ./shop { Count, Mm, Rect, Shear }
import ./uniform
import ./week { Exercise }

// The largest length or count.
pub const most = 2_147_483_647

// Each order is a number of plates, their length and their width.
pub fn job_of(
  orders: [(Count, Mm, Mm)],
  sheet: Rect = Rect { length: 2000, width: 1000 },
  shear: Shear = Shear { blade: 1250, hold: 40 },
) -> Job {
  exercises = orders.map(((plates, length, width)) => {
    Exercise { name: "{length} by {width}", plates, size: Rect { length, width }, thickness: 6 }
  })

  Job { batch: Batch { thickness: 6, exercises }, sheet, shear }
}

// The sheet, the blade, the plates and their counts are as large as they can be. Three tiny plates
// come last.
pub fn largest_job() -> Job {
  job_of(
    [(most, most, most), (most, most - 1, 1 << 29), (3, 1, 1)],
    Rect { length: most, width: most },
    Shear { blade: most, hold: 1 },
  )
}

// Each row is a number of pieces, their length and their width. They're as thick as `job_of`'s.
pub fn rack_of(rows: [(Count, Mm, Mm)]) -> Rack {
  var offcuts = Rack.new()
  for (pieces, length, width) in rows { offcuts.add(Offcut(6, Rect { length, width }), pieces) }
  offcuts
}

pub type Short = Int where 1 <= it <= 12
pub type Few = Int where 1 <= it <= 30
pub type Handful = Int where 1 <= it <= 4
pub type Hold = Int where 1 <= it <= 4

// Everything is small, so that exact fits, the blade and the clamps all come up often.
pub data SmallJob {
  orders: List<(Few, Short, Short)>,
  length: Few,
  width: Few,
  blade: Few,
  hold: Hold,
}

pub fn SmallJob.job(self) -> Job {
  job_of(
    @orders.map(((plates, length, width)) => (Count(plates), Mm(length), Mm(width))),
    Rect { length: max(@length, @width), width: min(@length, @width) },
    Shear { blade: @blade, hold: @hold },
  )
}

// Drops the exercises that the old module refuses.
pub fn without_unfit(take job: Job) -> Job {
  loop {
    _ = uniform.lay_out(job) catch Unfit(unfit) {
      _ = job.batch.exercises.remove(unfit.order)
      continue
    }

    return job
  }
}

// Returns the message that `read` refuses the text with, or "none".
pub fn problem<T, E: Shown>(read: fn(Str) -> T fails E, text: Str) -> Text {
  _ = read(text) catch e { return "{e}" }
  "none"
}
