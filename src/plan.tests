const shear = Shear { blade: 1000, hold: 40 }
const sheet = Rect { length: 500, width: 100 }

fn job_for(plates: Count, size: Rect) -> Job {
  exercises: List<Exercise> = [Exercise { name: "Butt", plates, size, thickness: 6 }]
  Job { batch: Batch { thickness: 6, exercises }, sheet, shear }
}

// Three sheets, which each give one plate of 300 x 100.
fn three_sheets(exercise: Size = 0) -> List<Run> {
  var layout = Layout.new(shear, sheet)
  (plate, _) = layout.cut(0, :length, 300)
  layout.keep_as_plate(plate, exercise)
  [Run { layout, copies: 3 }]
}

test "the right plates make a plan, whichever way they're turned" {
  size = each(Rect { length: 300, width: 100 }, Rect { length: 100, width: 300 })
  plan = Plan.checked(job_for(3, size), three_sheets())
  expect plan.sheet_count() == 3
  expect plan.areas() == Areas { plates: 90_000, leftovers: 60_000, sheets: 150_000, offcuts: 0 }
}

test "a plate too many or too few is refused" {
  job = job_for(each(2, 4), Rect { length: 300, width: 100 })
  expect Plan.checked(job, three_sheets()) fails :wrong_count
}

test "a plate of another shape, or for no exercise, is refused" {
  same_area = job_for(3, Rect { length: 200, width: 150 })
  expect Plan.checked(same_area, three_sheets()) fails :wrong_size

  job = job_for(3, Rect { length: 300, width: 100 })
  expect Plan.checked(job, three_sheets() + three_sheets(1)) fails :wrong_size
}

test "a layout for another sheet or shear is refused" {
  job = job_for(3, Rect { length: 300, width: 100 })
  other =
    each(Job { ..job, sheet: sheet.turned() }, Job { ..job, shear: Shear { blade: 99, hold: 40 } })
  expect Plan.checked(other, three_sheets()) fails :wrong_shop
}

test "a cut that leads to no plate is refused" {
  var runs = three_sheets()
  _ = runs[0].layout.cut(2, each(:length, :width), 50)
  expect Plan.checked(job_for(3, Rect { length: 300, width: 100 }), runs) fails :idle_cut
}

// Two offcuts, which each give one plate of 300 x 100.
fn two_offcuts(size: Rect, on_shear: Shear = shear) -> List<Run> {
  var layout = Layout.new(on_shear, size)
  (plate, _) = layout.cut(0, if size.width == 100 { :length } else { :width }, 300)
  layout.keep_as_plate(plate, 0)
  [Run { layout, copies: 2, source: :offcut }]
}

test "offcuts and sheets give the plates together, and are counted apart" {
  runs = two_offcuts(Rect { length: 350, width: 100 }) + three_sheets()
  size = Rect { length: 300, width: 100 }
  plan = Plan.checked(job_for(5, size), runs)
  expect plan.sheet_count() == 3
  expect plan.areas()
    == Areas { plates: 150_000, leftovers: 70_000, sheets: 150_000, offcuts: 70_000 }
  expect Plan.checked(job_for(3, size), runs) fails :wrong_count
}

test "an offcut for another shear, or with its shorter side as its length, is refused" {
  runs = each(
    two_offcuts(Rect { length: 350, width: 100 }, Shear { blade: 1000, hold: 1 }),
    two_offcuts(Rect { length: 100, width: 350 }),
  )
  expect Plan.checked(job_for(2, Rect { length: 300, width: 100 }), runs) fails :wrong_shop
}
