import ./nested
import ./samples { Short, SmallJob, job_of }
import ./shop { Rect, Shear, Side }
import ./uniform

test "the last plates go, and so do the cuts and sheets that only they needed" {
  plan = uniform.lay_out(job_of([(12, 500, 1000)]))
  runs = down_to(plan, [9])
  expect runs.map(run => (Int(run.copies), run.layout.cuts.size)) == [(2, 3), (1, 1)]
  expect runs[1].layout.pieces[2].size == Rect { length: 1500, width: 1000 }
  expect down_to(plan, [0]).is_empty()
}

test "any of a plan's plates can be cut from no more sheets than it takes" (
  small: SmallJob,
  shares: List<u8>,
) {
  job = samples.without_unfit(small.job())
  plan = nested.lay_out(uniform.lay_out(job), effort: 2000)
  wanted = List.filled_by(job.batch.exercises.size, n => {
    Int(shares.get(n) else 1) % (job.batch.exercises[n].plates + 1)
  })

  runs = down_to(plan, wanted)
  expect runs.sum(run => Int(run.copies)) <= plan.sheet_count()
  for n, plates in wanted {
    expect runs.sum(run => run.copies * run.layout.pieces.count(piece => piece.fate == :plate(n)))
      == plates
  }
}

// Returns the position and the parts of each cut that leads from this piece to a plate.
fn useful_cuts(layout: Layout, piece: Size) -> List<(Size, Text)> {
  :divided(n) = layout.pieces[piece].fate else return []
  parts = [2 * n + 1, 2 * n + 2]
  below = parts.flat_map(part => useful_cuts(layout, part))
  if below.is_empty() and not parts.any(part => layout.pieces[part].fate is :plate(_)) { return [] }
  [(n, "{layout.pieces[parts[0]].size} and {layout.pieces[parts[1]].size}")] + below
}

test "of any cuts, just those that lead to a plate stay, in their order" (
  steps: List<(u8, Side, Short, Bool)>,
) {
  var layout = Layout.new(Shear { blade: 40, hold: 2 }, Rect { length: 40, width: 30 })
  for (choice, side, at, is_plate) in steps {
    (part, _) = layout.cut(choice % layout.pieces.size, side, at) catch _ { continue }
    if is_plate { layout.keep_as_plate(part, 0) }
  }

  trimmed = without_idle_cuts([Run { layout, copies: 1 }])[0].layout
  kept = useful_cuts(trimmed, 0)
  expect kept.size == trimmed.cuts.size and trimmed.areas() == layout.areas()
  expect kept.sorted().map(cut => cut.1) == useful_cuts(layout, 0).sorted().map(cut => cut.1)
}
