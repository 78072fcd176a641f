import ./rack { Rack }
import ./samples { job_of, rack_of }
import ./shop { Mm }

// Returns each size of offcut that's used and how many, and the plates that are left.
fn outcome(job: Job, offcuts: Rack) -> (List<Text>, List<Int>) {
  piles = offcuts.piles()
  pick = search(job, piles, plate => plate.area())
  (pick.runs().map(run => "{run.copies} of {run.layout.steel}").sorted(), pick.plates_left())
}

test "offcuts that fit well are used before a large one" {
  expect outcome(job_of([(4, 150, 50)]), rack_of([(1, 1000, 1000), (3, 300, 50)]))
    == (["2 of 300 x 50"], [0])
}

test "a pile gives no more than it has" {
  expect outcome(job_of([(9, 150, 50)]), rack_of([(3, 300, 50)])) == (["3 of 300 x 50"], [3])
}

test "an offcut that's too small, or too large for the blade, is passed over" {
  expect outcome(job_of([(1, 1000, 700)]), rack_of([(1, 1400, 1300), (4, 999, 700)])) == ([], [1])
}

test "a large offcut takes the plate that a small one can't" {
  job = job_of([(1, 400, 300), (1, 500, 100)])
  expect outcome(job, rack_of([(1, 500, 300), (1, 700, 250)])).1 == [0, 0]
}

test "an offcut gives the most plate area, and not just the largest plate" {
  expect outcome(job_of([(1, 900, 500), (2, 480, 480)]), rack_of([(1, 1000, 500)])).1 == [1, 0]
}

test "an exact fit is passed over if the plates then take less area of offcuts" {
  expect outcome(job_of([(3, 100, 100)]), rack_of([(1, 100, 100), (1, 310, 100), (1, 900, 900)]))
    == (["1 of 310 x 100"], [0])
}

test "the smallest offcut that will do is found among 200" {
  offcuts = rack_of(List.filled_by(200, n => (Count(1), Mm(200 + 3 * n), Mm(400 + n))))
  expect outcome(job_of([(1, 450, 450)]), offcuts) == (["1 of 484 x 452"], [0])
}

test "of offcuts with the same area, the one that gives the largest leftover is used" {
  expect outcome(job_of([(1, 200, 100)]), rack_of([(1, 300, 300), (1, 450, 200), (1, 600, 150)]))
    == (["1 of 450 x 200"], [0])
}
