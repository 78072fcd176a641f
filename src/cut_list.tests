import ./layout { Layout }
import ./plan { Job }
import ./samples { job_of }
import ./shop { Mm, Rect }

// Cuts one plate that's 200 long off a piece.
fn one_plate(job: Job, source: Source, length: Mm, width: Mm) -> Run {
  var layout = Layout.new(job.shear, Rect { length, width })
  (plate, _) = layout.take_part(0, :length, 200)
  layout.keep_as_plate(plate, if width == 100 { 0 } else { 1 })
  Run { layout, copies: 1, source }
}

test "offcuts come before sheets, longest and then widest first, and are numbered separately" {
  job = job_of([(4, 200, 100), (1, 200, 150)], Rect { length: 300, width: 100 })
  plan = Plan.checked(job, [
    one_plate(job, :sheet, 300, 100),
    one_plate(job, :offcut, 200, 100),
    one_plate(job, :offcut, 200, 150),
    one_plate(job, :offcut, 300, 100),
    one_plate(job, :offcut, 200, 100),
  ])
  expect text(plan, keep: none, by_gauge: false) == """
    6 mm, offcut 1 of 4
    Cut  Piece             Gauge  Across  Drops                        Held
      1  offcut 300 x 100    200     100  1a 200 x 100 for 200 by 100  1b 100 x 100 leftover

    6 mm, offcut 2 of 4
    No cuts: offcut 200 x 150 for 200 by 150

    6 mm, offcuts 3 to 4 of 4, cut alike
    No cuts: offcut 200 x 100 for 200 by 100

    6 mm, sheet 1 of 1
    Cut  Piece            Gauge  Across  Drops                        Held
      1  sheet 300 x 100    200     100  1a 200 x 100 for 200 by 100  1b 100 x 100 leftover


    """
}

// Cuts a sheet into two strips, and then takes a plate off each, in the given order.
fn two_strips(job: Job, strips: [Size]) -> Run {
  var layout = Layout.new(job.shear, job.sheet)
  _ = layout.cut(0, :length, 200)
  for strip in strips {
    (plate, _) = layout.cut(strip, :width, if strip == 1 { 100 } else { 150 })
    layout.keep_as_plate(plate, strip - 1)
  }

  Run { layout, copies: 1 }
}

test "sheets that only read the same by gauge keep their own headings" {
  job = job_of([(3, 200, 100), (3, 100, 150)], Rect { length: 300, width: 300 })
  plan =
    Plan.checked(job, [two_strips(job, [1, 2]), two_strips(job, [2, 1]), two_strips(job, [1, 2])])
  cuts = """
    Cut  Piece            Gauge  Across  Drops                        Held
      1  sheet 300 x 300    200     300  1a 200 x 300                 1b 100 x 300
      2  1b 100 x 300       150     100  2a 100 x 150 for 100 by 150  2b 100 x 150 leftover
      3  1a 200 x 300       100     200  3a 200 x 100 for 200 by 100  3b 200 x 200 leftover

    """
  expect text(plan, keep: none, by_gauge: true)
    == "6 mm, sheets 1 to 2 of 3, cut alike\n{cuts}\n6 mm, sheet 3 of 3\n{cuts}\n"
}
