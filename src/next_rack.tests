import ./keep { keep_of }
import ./samples { job_of, rack_of }
import ./stock { SheetSize }

test "used offcuts leave the rack, and every copy of a leftover joins it" {
  job = job_of([(5, 1200, 1000)])
  offcuts = rack_of([(2, 1000, 1500), (1, 1000, 800), (1, 20, 10)])
  sheets = [SheetSize { size: job.sheet, thickness: none }]
  planned = planner.use_rack(planner.plan_week(job.batch.exercises, sheets, job.shear), offcuts)
  expect after(offcuts, planned, keep_of(300, 300))
    == rack_of([(4, 1000, 800), (2, 1000, 300), (1, 20, 10)])
  expect after(offcuts, planned, keep_of(301, 301)) == rack_of([(4, 1000, 800), (1, 20, 10)])
}
