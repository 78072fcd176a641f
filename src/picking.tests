import ./rack { Rack }
import ./samples { job_of, rack_of }

// Returns each size of offcut that's used and how many, and the plates that are left.
fn outcome(job: Job, offcuts: Rack) -> (List<Text>, List<Int>) {
  piles = offcuts.piles()
  pick = search(job, piles)
  (pick.runs().map(run => "{run.copies} of {run.layout.sheet}").sorted(), pick.plates_left())
}

test "offcuts that fit well are used before a large one" {
  expect outcome(job_of([(4, 150, 50)]), rack_of([(1, 1000, 1000), (3, 300, 50)]))
    == (["2 of 300 x 50"], [0])
}

test "a pile gives no more than it has" {
  expect outcome(job_of([(9, 150, 50)]), rack_of([(3, 300, 50)])) == (["3 of 300 x 50"], [3])
}

test "an offcut that's too small, or too large for the blade, is passed over" {
  expect outcome(job_of([(1, 1000, 700)]), rack_of([(1, 1400, 1300), (4, 999, 700)])) == ([], [1])
}
