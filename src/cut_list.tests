import ./layout { Layout }
import ./plan { Job }
import ./samples { job_of }
import ./shop { Mm, Rect }

// Cuts one plate that's 200 long off a piece.
fn one_plate(job: Job, source: Source, length: Mm, width: Mm) -> Run {
  var layout = Layout.new(job.shear, Rect { length, width })
  (plate, _) = layout.take_part(0, :length, 200)
  layout.keep_as_plate(plate, if width == 100 { 0 } else { 1 })
  Run { layout, copies: 1, source }
}

test "offcuts come before sheets, longest and then widest first, and are numbered separately" {
  job = job_of([(4, 200, 100), (1, 200, 150)], Rect { length: 300, width: 100 })
  plan = Plan.checked(job, [
    one_plate(job, :sheet, 300, 100),
    one_plate(job, :offcut, 200, 100),
    one_plate(job, :offcut, 200, 150),
    one_plate(job, :offcut, 300, 100),
    one_plate(job, :offcut, 200, 100),
  ])
  expect text(plan, keep: none) == """
    6 mm, offcut 1 of 4
    Cut  Piece             Gauge  Across  Drops                        Held
      1  offcut 300 x 100    200     100  1a 200 x 100 for 200 by 100  1b 100 x 100 leftover

    6 mm, offcut 2 of 4
    No cuts: offcut 200 x 150 for 200 by 150

    6 mm, offcuts 3 to 4 of 4, cut alike
    No cuts: offcut 200 x 100 for 200 by 100

    6 mm, sheet 1 of 1
    Cut  Piece            Gauge  Across  Drops                        Held
      1  sheet 300 x 100    200     100  1a 200 x 100 for 200 by 100  1b 100 x 100 leftover


    """
}
