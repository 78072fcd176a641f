import ./nested
import ./samples { SmallJob, job_of }
import ./shop { Rect }
import ./uniform

test "the last plates go, and so do the cuts and sheets that only they needed" {
  plan = uniform.lay_out(job_of([(12, 500, 1000)]))
  runs = sheets_for(plan, [9])
  expect runs.map(run => (Int(run.copies), run.layout.cuts.size)) == [(2, 3), (1, 1)]
  expect runs[1].layout.pieces[2].size == Rect { length: 1500, width: 1000 }
  expect sheets_for(plan, [0]).is_empty()
}

test "any of a plan's plates can be cut from no more sheets than it takes" (
  small: SmallJob,
  shares: List<u8>,
) {
  job = samples.without_unfit(small.job())
  plan = nested.lay_out(uniform.lay_out(job), effort: 2000)
  wanted = List.filled_by(job.batch.exercises.size, n => {
    Int(shares.get(n) else 1) % (job.batch.exercises[n].plates + 1)
  })

  runs = sheets_for(plan, wanted)
  expect runs.sum(run => Int(run.copies)) <= plan.sheet_count()
  for n, plates in wanted {
    expect runs.sum(run => run.copies * run.layout.pieces.count(piece => piece.fate == :plate(n)))
      == plates
  }
}
