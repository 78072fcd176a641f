// Takes the cuts that aren't needed out of layouts, and leaves the others as they are.
import ./layout { Layout, dropped_by, held_by, whole_steel }
import ./plan { Job, Plan, Run }
import ./shop { Count }

// Makes just those of the layout's cuts that lead to a plate for which `is_needed` is set.
fn recut(whole: Layout, take is_needed: List<Bool>) -> Layout {
  for n, cut in reverse whole.cuts {
    is_needed[cut.piece] = is_needed[dropped_by(n)] or is_needed[held_by(n)]
  }

  var trimmed = Layout.new(whole.shear, whole.steel)
  var new_position = List.filled(whole.pieces.size, whole_steel)
  for n, cut in whole.cuts {
    if not is_needed[cut.piece] { continue }
    (dropped, held) = trimmed.cut(new_position[cut.piece], cut.side, whole.gauge(n))
    new_position[dropped_by(n)] = dropped
    new_position[held_by(n)] = held
  }

  for at, piece in whole.pieces {
    if is_needed[at] and piece.fate is :plate(exercise) {
      trimmed.keep_as_plate(new_position[at], exercise)
    }
  }

  trimmed
}

// A search may divide a piece and then use neither part. This leaves each such piece whole.
fn without_idle_cuts(take runs: List<Run>) -> List<Run> {
  for edit run in runs {
    if run.layout.has_idle_cut() {
      run.layout = recut(run.layout, run.layout.pieces.map(piece => piece.fate is :plate(_)))
    }
  }

  runs
}

// How the runs that a search has chosen become a Plan. package.stet allows it no other way.
pub fn into_plan(job: Job, take chosen: List<Run>) -> Plan {
  claim if succeeds { result.job == job }

  Plan.checked(job, without_idle_cuts(chosen))
}

// Cuts up to `most` sheets alike, for those of the layout's plates that are still wanted, and takes
// the plates off `wanted`. Returns none if it has no such plates.
fn next_run(whole: Layout, most: Count, edit wanted: [Int]) -> Run? {
  var made = Map<Size, Int>(), is_needed = List.filled(whole.pieces.size, false)
  for at, piece in whole.pieces {
    if piece.fate is :plate(exercise) and (made.get(exercise) else 0) < wanted[exercise] {
      made.increment(exercise)
      is_needed[at] = true
    }
  }

  copies = min(most, try made.map((exercise, plates) => wanted[exercise] / plates).min())
  for exercise, plates in made { wanted[exercise] -= copies * plates }
  Run { layout: recut(whole, is_needed), copies }
}

// Returns the plan's sheets with only `wanted` plates of each exercise. The first are the ones that
// stay, so that the last sheets are the ones that are saved. That can never take more sheets,
// whereas a new search for fewer plates might.
pub fn down_to(plan: Plan, take wanted: List<Int>) -> List<Run> {
  var trimmed = List<Run>()
  for run in plan.runs {
    var sheets_left = Int(run.copies)
    while Count.of(sheets_left) is some(most) {
      alike = next_run(run.layout, most, edit wanted) else break
      sheets_left -= alike.copies
      trimmed.push(alike)
    }
  }

  trimmed
}
