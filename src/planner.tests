import ./legacy { Legacy }
import ./samples { job_of }
import ./stock { SheetSize }

test "the search's plan is used, unless it takes more sheets" {
  two_sheets = uniform.lay_out(job_of([(2, 900, 700), (48, 150, 100)]))
  one_sheet = nested.lay_out(two_sheets)
  expect compare(two_sheets, one_sheet).now.sheet_count() == 1
  expect compare(one_sheet, two_sheets).now.sheet_count() == 1
}

test "a week that the search does worse on gets the old strips" {
  job = job_of([(4, 6, 4), (7, 3, 9)], Rect { length: 16, width: 7 }, Shear { blade: 9, hold: 1 })
  strips = uniform.lay_out(job)
  expect (strips.sheet_count(), nested.lay_out(strips).sheet_count()) == (4, 5)

  sheets: Stock = [SheetSize { size: job.sheet, thickness: none }]
  expect plan_week(job.batch.exercises, sheets, job.shear).map(plans => plans.now) == [strips]
}

test "a wrong answer from the old module is reported as that" {
  job = job_of([(1, 150, 50)])
  if each(true, false) { Legacy.gather.answer_next([]) } else { Legacy.lay_strips.answer_next([]) }
  sheets: Stock = [SheetSize { size: job.sheet, thickness: none }]
  expect plan_week(job.batch.exercises, sheets, job.shear) fails :old_module_is_wrong
}
