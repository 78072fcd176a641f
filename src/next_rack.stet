// What's on the rack once the week has been cut.
import ./layout { Piece }
import ./plan { Plan, Run }
import ./planner { Comparison }
import ./rack { Offcut, Rack }
import ./shop { Rect, Thickness }
import ./stock { SheetSize }

// The smallest leftover that's worth racking, written as 200x200.
pub data Keep { size: Rect }

pub Keep is Shown {
  fn text(self) -> Text { "{@size.length}x{@size.width}" }
}

pub Keep is FromText {
  misfit = "must be LENGTHxWIDTH, in mm"

  fn read(text: Str) -> Keep? {
    some(SheetSize { size, thickness: none }) = SheetSize.read(text) else return none
    Keep { size }
  }
}

// Whether the piece is a leftover of at least that size, either way round.
pub spec fn is_worth_racking(piece: Piece, keep: Keep) -> Bool {
  piece.fate == :leftover
    and ((piece.size.length >= keep.size.length and piece.size.width >= keep.size.width)
      or (piece.size.length >= keep.size.width and piece.size.width >= keep.size.length))
}

pub fn Keep.racks(self, piece: Piece) -> Bool {
  claim result == is_worth_racking(piece, self)

  least = @size.longer_side_first()
  size = piece.size.longer_side_first()
  piece.fate is :leftover and size.length >= least.length and size.width >= least.width
}

spec fn is_racked_as(piece: Piece, thickness: Thickness, keep: Keep, offcut: Offcut) -> Bool {
  is_worth_racking(piece, keep)
    and offcut.thickness == thickness
    and (offcut.size == piece.size or offcut.size == piece.size.turned())
}

spec fn racked_from_run(run: Run, thickness: Thickness, keep: Keep, offcut: Offcut) -> Int {
  run.copies * run.layout.pieces.count(piece => is_racked_as(piece, thickness, keep, offcut))
}

// How many of this offcut the plan's leftovers add to the rack.
spec fn pieces_racked(plan: Plan, keep: Keep, offcut: Offcut) -> Int {
  plan.runs.sum(run => racked_from_run(run, plan.job.batch.thickness, keep, offcut))
}

fn rack_leftovers(edit next: Rack, run: Run, thickness: Thickness, keep: Keep) {
  claim every offcut: Offcut {
    next.count(offcut) == (old next).count(offcut) + racked_from_run(run, thickness, keep, offcut)
  }

  for at, piece in run.layout.pieces {
    invariant every offcut: Offcut {
      next.count(offcut)
        == (old next).count(offcut)
          + run.copies * run.layout.pieces[..at].count(
            done => is_racked_as(done, thickness, keep, offcut)
          )
    }

    if keep.racks(piece) { next.add(Offcut(thickness, piece.size), run.copies) }
  }
}

fn carry_out(edit next: Rack, plan: Plan, keep: Keep) {
  claim every offcut: Offcut {
    next.count(offcut)
      == (old next).count(offcut) - plan.pieces_used(offcut) + pieces_racked(plan, keep, offcut)
  }

  plan.take_offcuts(edit next) catch _ { panic("a plan only uses offcuts that are on the rack") }

  thickness = plan.job.batch.thickness
  for at, run in plan.runs {
    invariant every offcut: Offcut {
      next.count(offcut)
        == (old next).count(offcut)
          - plan.pieces_used(offcut)
          + plan.runs[..at].sum(done => racked_from_run(done, thickness, keep, offcut))
    }

    rack_leftovers(edit next, run, thickness, keep)
  }
}

pub fn after(offcuts: Rack, comparisons: [Comparison], keep: Keep) -> Rack {
  // No offcut is invented, lost or used twice.
  claim every offcut: Offcut {
    result.count(offcut)
      == offcuts.count(offcut)
        - comparisons.sum(plans => plans.now.pieces_used(offcut))
        + comparisons.sum(plans => pieces_racked(plans.now, keep, offcut))
  }

  var next = copy offcuts
  for plans in comparisons { carry_out(edit next, plans.now, keep) }

  next
}
