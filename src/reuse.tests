import ./layout { Layout }
import ./rack { Offcut }
import ./samples { Few, Handful, Short, SmallJob, job_of, largest_job, most, rack_of }
import ./shop { Count, Mm, Shear }
import ./uniform

pub fn without_rack(job: Job) -> Plan { nested.lay_out(uniform.lay_out(job), effort: 20_000) }

test "what the offcuts don't give comes from new sheets" {
  plan = lay_out(without_rack(job_of([(8, 1000, 300)])), rack_of([(2, 300, 1000)]))
  expect merit(plan.runs) == Merit {
    minus_sheets: -1,
    plate_area_from_offcuts: 600_000,
    minus_offcut_area: -600_000,
    largest_leftover: 200_000,
  }
}

test "saving a sheet comes before taking the most plate area from offcuts" {
  // The offcut could give all six small plates, but then each large one would need a sheet.
  alone = without_rack(job_of([(2, 1050, 600), (6, 400, 330)]))
  plan = lay_out(alone, rack_of([(1, 1200, 660)]))
  expect plan.sheet_count() == 1 and merit(plan.runs).plate_area_from_offcuts == 630_000
}

test "a rack costs no sheet, even where a new search for the other plates would" {
  job = job_of(
    [(4, 6, 4), (7, 3, 9), (1, 1, 1)],
    Rect { length: 16, width: 7 },
    Shear { blade: 9, hold: 1 },
  )
  strips = uniform.lay_out(job)
  expect strips.sheet_count() == 4
  expect nested.propose_sheets(strips, [4, 7, 0], sheets_effort).sum(run => Int(run.copies)) == 5

  plan = lay_out(strips, rack_of([(1, 1, 1)]))
  expect plan.sheet_count() == 4 and merit(plan.runs).plate_area_from_offcuts == 1
}

test "dropping an idle cut doesn't make a plan more likely to be chosen" {
  job = job_of([(1, 1000, 500)])
  var layout = Layout.new(job.shear, job.sheet)
  (plate, rest) = layout.cut(0, :length, 500)
  layout.keep_as_plate(plate, 0)
  _ = layout.cut(rest, :length, 700)

  runs: List<Run> = [Run { layout, copies: 1 }]
  expect merit(runs).largest_leftover == 800_000
  expect trim.into_plan(job, runs).runs[0].layout.cuts.size == 1
}

test "a rack that gives no plate changes no cut" {
  alone = without_rack(job_of([(11, 200, 400), (30, 750, 350)]))
  var offcuts = rack_of([(1, 1400, 1300), (5, 399, 199)])
  offcuts.add(Offcut(3, Rect { length: 400, width: 200 }), 1)
  expect lay_out(alone, offcuts) == alone
}

test "the search keeps the rules for any job and rack" (
  small: SmallJob,
  rows: List<(Handful, Few, Short)>,
) {
  set_time_limit(120s)
  alone = without_rack(samples.without_unfit(small.job()))
  offcuts = rack_of(rows.map(((pieces, length, width)) => (Count(pieces), Mm(length), Mm(width))))
  expect merit(lay_out(alone, offcuts).runs) >= merit(alone.runs)

  // Only the chosen runs are checked as the program runs, so here the others are too.
  job = alone.job
  piles = offcuts.piles()
  for pick in [
    picking.search(job, piles, plate => plate.area()),
    picking.search(job, piles, plate => share_of(job.sheet, plate)),
  ] {
    left = pick.plates_left()
    expect trim.into_plan(job, pick.runs() + trim.down_to(alone, left)) succeeds
    expect trim.into_plan(
      job,
      pick.runs() + nested.propose_sheets(alone, left, sheets_effort),
    ) succeeds
  }
}

test "the largest numbers don't overflow" {
  offcuts = rack_of([(most, most, most), (most, most, most), (most, most, 1 << 30)])
  expect lay_out(without_rack(largest_job()), offcuts).sheet_count() == 0
}
