// The numbered cuts that the operator follows.
import unicode
import ./layout { Layout }
import ./plan { Plan }
import ./week { Exercise, thickness_text }

// Cut 7 makes 7a, which drops, and 7b, which is held.
fn label(piece: Size) -> Text {
  if piece == 0 { return "sheet" }
  "{(piece + 1) / 2}{if piece % 2 == 1 { "a" } else { "b" }}"
}

fn describe(layout: Layout, piece: Size, exercises: [Exercise]) -> Text {
  named = "{label(piece)} {layout.pieces[piece].size}"
  match layout.pieces[piece].fate {
    :divided(_) => named
    :leftover => "{named} leftover"
    :plate(exercise) => "{named} for {exercises[exercise].name}"
  }
}

fn cuts_text(layout: Layout, exercises: [Exercise]) -> Text {
  if layout.cuts.is_empty() {
    return unicode.format_table([["No cuts: {describe(layout, 0, exercises)}"]], [])
  }

  var rows: List<List<Text>> = [["Cut", "Piece", "Gauge", "Across", "Drops", "Held"]]
  for n, cut in layout.cuts {
    dropped = layout.pieces[2 * n + 1].size
    rows.push([
      "{n + 1}",
      "{label(cut.piece)} {layout.pieces[cut.piece].size}",
      "{dropped.along(cut.side)}",
      "{dropped.along(cut.side.other())}",
      describe(layout, 2 * n + 1, exercises),
      describe(layout, 2 * n + 2, exercises),
    ])
  }

  unicode.format_table(rows, [:right, :left, :right, :right])
}

pub fn text(plan: Plan) -> Text {
  // Two runs are cut alike if an exercise has two rows of one size.
  var copies_by_cuts = Map<Text, Int>()
  for run in plan.runs {
    copies_by_cuts.get_or_insert(cuts_text(run.layout, plan.job.batch.exercises), 0) += run.copies
  }

  var output = "", sheets_done = 0
  total = plan.sheet_count()
  for cuts, copies in copies_by_cuts {
    sheets = if copies == 1 {
      "sheet {sheets_done + 1} of {total}"
    } else {
      "sheets {sheets_done + 1} to {sheets_done + copies} of {total}, cut alike"
    }

    output.add("{thickness_text(plan.job.batch.thickness)}, {sheets}\n")
    output.add(cuts)
    output.add("\n")
    sheets_done += copies
  }

  output
}
