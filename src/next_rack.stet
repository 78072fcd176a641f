// What's on the rack once the week has been cut.
import ./keep { Keep, is_worth_racking }
import ./layout { Piece }
import ./plan { Plan, Run }
import ./planner { Comparison }
import ./rack { Offcut, Rack }
import ./shop { Thickness }

spec fn is_racked_as(piece: Piece, thickness: Thickness, keep: Keep, offcut: Offcut) -> Bool {
  is_worth_racking(piece, keep)
    and offcut.thickness == thickness
    and (offcut.size == piece.size or offcut.size == piece.size.turned())
}

spec fn racked_from_run(run: Run, thickness: Thickness, keep: Keep, offcut: Offcut) -> Int {
  run.copies * run.layout.pieces.count(piece => is_racked_as(piece, thickness, keep, offcut))
}

// How many of this offcut the plan's leftovers add to the rack.
spec fn pieces_racked(plan: Plan, keep: Keep, offcut: Offcut) -> Int {
  plan.runs.sum(run => racked_from_run(run, plan.job.batch.thickness, keep, offcut))
}

fn rack_leftovers(edit next: Rack, run: Run, thickness: Thickness, keep: Keep) {
  claim every offcut: Offcut {
    next.count(offcut) == (old next).count(offcut) + racked_from_run(run, thickness, keep, offcut)
  }

  for at, piece in run.layout.pieces {
    invariant every offcut: Offcut {
      next.count(offcut)
        == (old next).count(offcut)
          + run.copies * run.layout.pieces[..at].count(
            done => is_racked_as(done, thickness, keep, offcut)
          )
    }

    if keep.racks(piece) { next.add(Offcut(thickness, piece.size), run.copies) }
  }
}

fn carry_out(edit next: Rack, plan: Plan, keep: Keep) {
  claim every offcut: Offcut {
    next.count(offcut)
      == (old next).count(offcut) - plan.pieces_used(offcut) + pieces_racked(plan, keep, offcut)
  }

  plan.take_offcuts(edit next) catch _ { panic("a plan only uses offcuts that are on the rack") }

  thickness = plan.job.batch.thickness
  for at, run in plan.runs {
    invariant every offcut: Offcut {
      next.count(offcut)
        == (old next).count(offcut)
          - plan.pieces_used(offcut)
          + plan.runs[..at].sum(done => racked_from_run(done, thickness, keep, offcut))
    }

    rack_leftovers(edit next, run, thickness, keep)
  }
}

pub fn after(offcuts: Rack, comparisons: [Comparison], keep: Keep) -> Rack {
  // No offcut is invented, lost or used twice.
  claim every offcut: Offcut {
    result.count(offcut)
      == offcuts.count(offcut)
        - comparisons.sum(plans => plans.now.pieces_used(offcut))
        + comparisons.sum(plans => pieces_racked(plans.now, keep, offcut))
  }

  var next = copy offcuts
  for plans in comparisons { carry_out(edit next, plans.now, keep) }

  next
}
