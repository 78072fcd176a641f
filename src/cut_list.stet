// The numbered cuts that the operator follows.
import unicode
import ./next_rack { Keep }
import ./plan { Plan, Run, Source }
import ./week { Exercise, thickness_text }

// Cut 7 makes 7a, which drops, and 7b, which is held.
fn label(source: Source, piece: Size) -> Text {
  if piece == 0 { return source.name }
  "{(piece + 1) / 2}{if piece % 2 == 1 { "a" } else { "b" }}"
}

fn describe(run: Run, piece: Size, exercises: [Exercise], keep: Keep?) -> Text {
  named = "{label(run.source, piece)} {run.layout.pieces[piece].size}"
  match run.layout.pieces[piece].fate {
    :divided(_) => named
    :leftover if keep is some(least) and least.racks(run.layout.pieces[piece]) => "{named} to rack"
    :leftover => "{named} leftover"
    :plate(exercise) => "{named} for {exercises[exercise].name}"
  }
}

fn cuts_text(run: Run, exercises: [Exercise], keep: Keep?) -> Text {
  layout = run.layout
  if layout.cuts.is_empty() {
    return unicode.format_table([["No cuts: {describe(run, 0, exercises, keep)}"]], [])
  }

  var rows: List<List<Text>> = [["Cut", "Piece", "Gauge", "Across", "Drops", "Held"]]
  for n, cut in layout.cuts {
    dropped = layout.pieces[2 * n + 1].size
    rows.push([
      "{n + 1}",
      "{label(run.source, cut.piece)} {layout.pieces[cut.piece].size}",
      "{dropped.along(cut.side)}",
      "{dropped.along(cut.side.other())}",
      describe(run, 2 * n + 1, exercises, keep),
      describe(run, 2 * n + 2, exercises, keep),
    ])
  }

  unicode.format_table(rows, [:right, :left, :right, :right])
}

// Lists the plan's sheets, or its offcuts, which are numbered separately.
fn source_text(plan: Plan, source: Source, keep: Keep?) -> Text {
  longest_first = List.filled_by(plan.runs.size, at => at).sorted_by(at => {
    (-plan.runs[at].layout.sheet.length, -plan.runs[at].layout.sheet.width)
  })

  // Two runs are cut alike if an exercise has two rows of one size.
  var copies_by_cuts = Map<Text, Int>(), total = 0
  for at in longest_first {
    run = plan.runs[at]
    if run.source != source { continue }
    copies_by_cuts.get_or_insert(cuts_text(run, plan.job.batch.exercises, keep), 0) += run.copies
    total += run.copies
  }

  var output = "", done = 0
  for cuts, copies in copies_by_cuts {
    numbers = if copies == 1 {
      "{source.name} {done + 1} of {total}"
    } else {
      "{source.name}s {done + 1} to {done + copies} of {total}, cut alike"
    }

    output.add("{thickness_text(plan.job.batch.thickness)}, {numbers}\n")
    output.add(cuts)
    output.add("\n")
    done += copies
  }

  output
}

pub fn text(plan: Plan, keep: Keep?) -> Text {
  source_text(plan, :offcut, keep) + source_text(plan, :sheet, keep)
}
