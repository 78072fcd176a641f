// The closing table, which compares the sheets consumed and accounts for their area.
import unicode
import ./planner { Comparison }
import ./shop { thickness_text }
import ./week

// In the order of the headings.
fn figures(plans: Comparison) -> List<i128> {
  spec job = plans.now.job
  claim result is [sheets_before, sheets_now, saved, in_plates, in_leftovers, in_sheets, in_offcuts]
    and sheets_before == plans.before.sheets_used()
    and sheets_now == plans.now.sheets_used()
    and saved == sheets_before - sheets_now
    and saved >= 0
    and in_plates == week.area_asked_for(job.batch.exercises)
    and in_sheets == sheets_now * job.sheet.length * job.sheet.width
    and in_offcuts == plans.now.offcut_area_used()
    and in_plates + in_leftovers == in_sheets + in_offcuts

  before = plans.before.sheet_count()
  now = plans.now.sheet_count()
  areas = plans.now.areas()
  [before, now, before - now, areas.plates, areas.leftovers, areas.sheets, areas.offcuts]
}

fn row(thickness: Str, sheet: Str, numbers: [i128]) -> List<Text> {
  var cells: List<Text> = [thickness, sheet]
  for number in numbers { cells.push("{number}".with_commas()) }
  cells
}

const headings: List<Text> = [
  "Before", "Now", "Saved", "Plates mm2", "Leftovers mm2", "Sheets mm2", "Offcuts mm2",
]

pub fn text(comparisons: [Comparison], has_rack: Bool) -> Text {
  var rows: List<List<Text>> = [["Thickness", "Sheet"] + headings]
  var totals = List.filled(headings.size, i128(0))
  for plans in comparisons {
    job = plans.now.job
    numbers = figures(plans)
    rows.push(row(thickness_text(job.batch.thickness), "{job.sheet}", numbers))
    for column, number in numbers { totals[column] += number }
  }

  rows.push(row("Total", "", totals))
  if not has_rack {
    for edit cells in rows { _ = cells.pop() }  // The last column is for offcuts.
  }

  "Sheets used, before (uniform strips) and now\n"
    + unicode.format_table(rows, [:left, :left] + headings.map(_ => unicode.Align.right))
}
