// Why a plan's plates come to the area that its exercises asked for.
part of plan

spec fn plate_area_of(run: Run) -> Int {
  run.copies * run.layout.pieces.sum(piece => layout.plate_area(piece))
}

spec fn area_of_one(exercises: [Exercise], n: Int) -> Int {
  if 0 <= n < exercises.size { exercises[n].size.length * exercises[n].size.width } else { 0 }
}

spec fn area_for(pieces: [Piece], exercises: [Exercise], n: Int) -> Int {
  area_of_one(exercises, n) * pieces.count(piece => piece.fate is :plate(owner) and owner == n)
}

// A layout's plates can be added up piece by piece, or exercise by exercise.
proof fn plates_by_exercise(pieces: [Piece], exercises: [Exercise]) {
  require every piece in pieces {
    if piece.fate is :plate(n) {
      n < exercises.size and is_same_shape(piece.size, exercises[n].size)
    }
  }

  claim pieces.sum(piece => layout.plate_area(piece))
    == range_list(0, exercises.size).sum(n => area_for(pieces, exercises, n))

  if pieces.last() is some(last) {
    earlier = pieces[..pieces.size - 1]
    plates_by_exercise(earlier, exercises)

    if last.fate is :plate(owner) {
      sum_differs_at(
        range_list(0, exercises.size),
        owner,
        n => area_for(pieces, exercises, n),
        n => area_for(earlier, exercises, n),
      )
    }
  }
}

// Swaps a sum over the runs for one over the exercises, whose counts a Plan knows.
proof fn plates_are_those_asked_for(plan: Plan) {
  claim plan.runs.sum(run => plate_area_of(run)) == week.area_asked_for(plan.job.batch.exercises)

  exercises = plan.job.batch.exercises
  positions = range_list(0, exercises.size)
  prove every run in plan.runs {
    plate_area_of(run) == positions.sum(n => run.copies * area_for(run.layout.pieces, exercises, n))
  } by {
    plates_by_exercise(run.layout.pieces, exercises)
  }

  prove every n in 0..exercises.size {
    plan.runs.sum(run => run.copies * area_for(run.layout.pieces, exercises, n))
      == exercises[n].plates * area_of_one(exercises, n)
  } by {
    sum_scaled(
      plan.runs,
      area_of_one(exercises, n),
      run => run.copies * run.layout.pieces.count(piece => piece.fate == :plate(n)),
      run => run.copies * area_for(run.layout.pieces, exercises, n),
    )
  }

  sum_by_rows_or_columns(
    plan.runs,
    positions,
    (run, n) => run.copies * area_for(run.layout.pieces, exercises, n),
    run => plate_area_of(run),
    n => exercises[n].plates * area_of_one(exercises, n),
  )
}
