import ./legacy { StripSheet, Unfit }
import ./samples { SmallJob, job_of, largest_job, most }
import ./shop { Mm, Rect, Shear, Side }
import ./strip { Strip }

test "the deepest strips come first, and sheets that are alike are counted" {
  job = job_of([(10, 100, 100), (14, 500, 600)])
  plan = lay_out(job)
  expect plan.runs.map(run => Int(run.copies)) == [1, 1, 1]
  expect plan.runs[0].layout.pieces[1].size == Rect { length: 600, width: 1000 }
  expect lay_out(job_of([(600, 500, 600)])).runs.map(run => Int(run.copies)) == [100]
}

test "narrow plates leave the end of their strip under the clamps" {
  sheet = Rect { length: 150, width: 140 }
  expect lay_out(job_of([(4, 150, 25)], sheet)).sheet_count() == 1
  expect lay_out(job_of([(5, 150, 25)], sheet)).sheet_count() == 2
}

test "a plate that's too large for the sheet or the blade, or too small to hold, is refused" {
  order: (Mm, Mm) = each((1001, 1001), (1251, 100), (39, 39))
  expect lay_out(job_of([(1, 50, 50), (1, order.0, order.1)])) fails Unfit { order: 1 }
}

test "the largest numbers don't overflow in C" {
  var job = largest_job()
  if each(true, false) { _ = job.batch.exercises.pop() }  // The tiny plates take no sheet.
  expect lay_out(job).sheet_count() == most + most.ceil_div(3)
}

test "strips from C that can't be cut, or don't give the right plates, are refused" {
  job = job_of([(2, 500, 500)])
  right = Strip { exercise: 0, depth: 500, pitch: 500, plates: 2 }
  strip =
    each(Strip { ..right, plates: 1 }, Strip { ..right, plates: 3 }, Strip { ..right, depth: 499 })
  Legacy.lay_strips.answer_next([StripSheet { strips: [strip], copies: 1 }])
  expect lay_out(job) fails _
}

// Tries every sequence of cuts that keeps one part each time.
fn can_be_cut(plate: Rect, sheet: Rect, shear: Shear) -> Bool {
  var seen = Set.of([(Int(sheet.length), Int(sheet.width))]), queue = seen.keys()
  while queue.pop() is some((a, b)) {
    if (a, b) == (plate.length, plate.width) or (b, a) == (plate.length, plate.width) {
      return true
    }

    for (divided, edge) in [(a, b), (b, a)] {
      for at in 1..divided {
        is_held = edge >= shear.hold and (at >= shear.hold or divided - at >= shear.hold)
        if is_held and edge <= shear.blade and seen.add((at, edge)) { queue.push((at, edge)) }
      }
    }
  }

  false
}

test "C's strips pass the checks, and it refuses only a plate that no cuts could give" (
  small: SmallJob,
) {
  job = small.job()
  cuttable = samples.without_unfit(job)
  expect lay_out(cuttable).job == cuttable

  // A bar that's narrower than two holds may give a plate only lengthwise. See NOTES.md.
  if job.sheet.width < 2 * job.shear.hold { return }
  expect cuttable.batch.exercises
    == job.batch.exercises.filter(exercise => can_be_cut(exercise.size, job.sheet, job.shear))
}
