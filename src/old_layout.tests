// The Before figure is the C module's count, and the run-time checks would let it waste sheets. So
// its strips are compared here with a slow model of the layout that NOTES.md describes. The model
// cuts one part at a time, and shares no code with the program.
import random
import ./legacy { Legacy, Order, Unfit }
import ./plan { Job }
import ./samples { SmallJob, job_of }
import ./shop { Count, Mm, Rect, Shear }
import ./uniform

data PlainStrip { exercise: Int, depth: Int, pitch: Int, plates: Int }
data PlainSheet { room: Int, strips: List<PlainStrip> }

// Whether a part can be had from what's left, by no cut or by one that's `edge` long.
fn comes_off(part: Int, left: Int, edge: Int, shear: Shear) -> Bool {
  is_held = edge >= shear.hold and (part >= shear.hold or left - part >= shear.hold)
  part == left or (part < left and edge <= shear.blade and is_held)
}

// Returns an exercise's strips with its plates turned one way, if they can be cut like that.
fn strips_of(job: Job, exercise: Size, depth: Int, pitch: Int) -> List<PlainStrip>? {
  if not comes_off(depth, job.sheet.length, job.sheet.width, job.shear) { return none }

  var strips = List<PlainStrip>(), wanted = Int(job.batch.exercises[exercise].plates)
  while wanted > 0 {
    var plates = 0
    while plates < wanted and comes_off(pitch, job.sheet.width - plates * pitch, depth, job.shear) {
      plates += 1
    }

    if plates == 0 { return none }
    strips.push(PlainStrip { exercise, depth, pitch, plates })
    wanted -= plates
  }

  strips
}

// Returns each sheet's strips, or fails with the first exercise that no strip can give.
fn plain_layout(job: Job) -> List<List<PlainStrip>> {
  var strips = List<PlainStrip>()
  for n, exercise in job.batch.exercises {
    Rect { length, width } = exercise.size
    ways = [(length, width), (width, length)].filter_map(
      ((depth, pitch)) => strips_of(job, n, depth, pitch)
    )
    strips.extend(ways.min_by(way => way.sum(strip => strip.depth)) else fail Unfit { order: n })
  }

  var sheets = List<PlainSheet>()
  for strip in strips.sorted_by(strip => -strip.depth) {
    at = sheets.find_where(sheet => comes_off(strip.depth, sheet.room, job.sheet.width, job.shear))
      else sheets.size
    if at == sheets.size {
      sheets.push(PlainSheet { room: job.sheet.length, strips: [] })
    }

    sheets[at].room -= strip.depth
    sheets[at].strips.push(strip)
  }

  sheets.map(sheet => sheet.strips)
}

fn layout_from_c(job: Job) -> List<List<PlainStrip>> {
  orders = job.batch.exercises.map(wanted => Order { size: wanted.size, plates: wanted.plates })
  Legacy.lay_strips(orders, job.sheet, job.shear).flat_map(alike => {
    List.filled(alike.copies, alike.strips.map(strip => PlainStrip {
      exercise: strip.exercise,
      depth: strip.depth,
      pitch: strip.pitch,
      plates: strip.plates,
    }))
  })
}

// Where the model refuses an exercise, C has to refuse the same one. The rest are then compared.
fn expect_same_layout(take job: Job) {
  loop {
    sheets = plain_layout(job) catch unfit {
      expect layout_from_c(job) fails Unfit { order } and order == unfit.order
      _ = job.batch.exercises.remove(unfit.order)
      continue
    }

    expect layout_from_c(job) == sheets
    expect uniform.lay_out(job).sheet_count() == sheets.size
    return
  }
}

test "the model gives a layout that was worked out by hand" {
  // The 900s are turned, to share a strip, and the last strip goes back to the first sheet.
  sheets = plain_layout(job_of([(3, 400, 300), (1, 1200, 1000), (4, 500, 900)]))
  expect sheets.map(strips => strips.map(strip => (strip.depth, strip.plates)))
    == [[(1200, 1), (400, 3)], [(900, 2), (900, 2)]]
}

test "C lays a small job as the model does" (small: SmallJob) { expect_same_layout(small.job()) }

test "C lays every single exercise on every tiny sheet as the model does" {
  for length in 1..=7 {
    for width in 1..=length {
      for hold in 1..=3 {
        for blade in [max(width - 1, 1), width, length] {
          for shape in 0..49 {
            order = (7, 1 + shape / 7, 1 + shape % 7)
            expect_same_layout(job_of([order], Rect { length, width }, Shear { blade, hold }))
          }
        }
      }
    }
  }
}

// Sizes are often round, so that depths tie and strips fill a sheet exactly.
test "C lays a school's job as the model does" (seed: u32) {
  var rng = random.new(seed)
  step = [1, 25, 100][rng.below(3)]
  orders = List.filled_by(1 + rng.below(40), _ => {
    length = step * (1 + rng.below(1300 / step))
    width = step * (1 + rng.below(400 / step))
    (Count(1 + rng.below(80)), Mm(length), Mm(width))
  })

  sheet = [Rect { length: 2000, width: 1000 }, Rect { length: 2500, width: 1250 }][rng.below(2)]
  expect_same_layout(job_of(orders, sheet, Shear { blade: 1250, hold: 1 + rng.below(60) }))
}
