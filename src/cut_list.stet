// The numbered cuts that the operator follows.
import unicode
import ./gauge_order
import ./keep { Keep }
import ./layout { cut_that_made, dropped_by, held_by, whole_steel }
import ./plan { Plan, Run, Source }
import ./shop { thickness_text }
import ./week { Exercise }

// Cut 7 makes 7a, which drops, and 7b, which is held. `numbers` has the number that each of the
// layout's cuts is listed under.
fn label(source: Source, piece: Size, numbers: [Int]) -> Text {
  cut = cut_that_made(piece) else return source.name
  "{numbers[cut]}{if piece == dropped_by(cut) { "a" } else { "b" }}"
}

fn describe(run: Run, piece: Size, numbers: [Int], exercises: [Exercise], keep: Keep?) -> Text {
  named = "{label(run.source, piece, numbers)} {run.layout.pieces[piece].size}"
  match run.layout.pieces[piece].fate {
    :divided(_) => named
    :leftover if keep is some(least) and least.racks(run.layout.pieces[piece]) => "{named} to rack"
    :leftover => "{named} leftover"
    :plate(exercise) => "{named} for {exercises[exercise].name}"
  }
}

fn cuts_text(run: Run, exercises: [Exercise], keep: Keep?, by_gauge: Bool) -> Text {
  layout = run.layout
  if layout.cuts.is_empty() {
    plate = describe(run, whole_steel, [], exercises, keep)
    return unicode.format_table([["No cuts: {plate}"]], [])
  }

  count = layout.cuts.size
  order = if by_gauge { gauge_order.of(layout) } else { List.filled_by(count, n => Size(n)) }
  var numbers = List.filled(count, 0)
  for at, n in order { numbers[n] = at + 1 }

  var rows: List<List<Text>> = [["Cut", "Piece", "Gauge", "Across", "Drops", "Held"]]
  for n in order {
    cut = layout.cuts[n]
    rows.push([
      "{numbers[n]}",
      "{label(run.source, cut.piece, numbers)} {layout.pieces[cut.piece].size}",
      "{layout.gauge(n)}",
      "{layout.across(n)}",
      describe(run, dropped_by(n), numbers, exercises, keep),
      describe(run, held_by(n), numbers, exercises, keep),
    ])
  }

  unicode.format_table(rows, [:right, :left, :right, :right])
}

// The sheets or offcuts under one heading. `run` is the position of the first of their runs.
data Alike { run: Size, copies: Int = 0 }

// Lists the plan's sheets, or its offcuts, which are numbered separately.
fn source_text(plan: Plan, source: Source, keep: Keep?, by_gauge: Bool) -> Text {
  exercises = plan.job.batch.exercises
  longest_first = List.filled_by(plan.runs.size, at => at).sorted_by(at => {
    (-plan.runs[at].layout.steel.length, -plan.runs[at].layout.steel.width)
  })

  // Two runs are cut alike if an exercise has two rows of one size. They're compared in their own
  // order, since ordering by gauge could make others read the same, and so change the headings.
  var alike_by_cuts = Map<Text, Alike>(), total = 0
  for at in longest_first {
    run = plan.runs[at]
    if run.source != source { continue }
    cuts = cuts_text(run, exercises, keep, by_gauge: false)
    alike_by_cuts.get_or_insert(cuts, Alike { run: at }).copies += run.copies
    total += run.copies
  }

  var output = "", done = 0
  for cuts, Alike { run, copies } in alike_by_cuts {
    numbers = if copies == 1 {
      "{source.name} {done + 1} of {total}"
    } else {
      "{source.name}s {done + 1} to {done + copies} of {total}, cut alike"
    }

    output.add("{thickness_text(plan.job.batch.thickness)}, {numbers}\n")
    output.add(if by_gauge { cuts_text(plan.runs[run], exercises, keep, by_gauge) } else { cuts })
    output.add("\n")
    done += copies
  }

  output
}

pub fn text(plan: Plan, keep: Keep?, by_gauge: Bool) -> Text {
  source_text(plan, :offcut, keep, by_gauge) + source_text(plan, :sheet, keep, by_gauge)
}
