// plates --blade MM --hold MM --sheet SIZE... [--rack FILE] [--next-rack FILE --keep SIZE]
//        [--by-gauge] [FILE]
//
// Reads the week's exercises, and prints the cuts that make their plates, and compares the sheets
// that they take with the old module's. It cuts from a rack of offcuts first, and can write next
// week's.
import cli
import io
import system
import ./cut_list
import ./failure { Failure }
import ./keep { Keep }
import ./next_rack
import ./next_rack_file { NextRackFile }
import ./planner { Problem }
import ./rack { Rack }
import ./shop { Mm, Shear, thickness_text }
import ./stock { Stock }
import ./summary
import ./week { Exercise }

// Plans the cuts that turn steel sheets into practice plates. Sizes are in mm.
data Options {
  file: cli.File?,       // CSV with the columns exercise, plates, length, width and thickness
  blade: Mm,             // the longest cut that the shear can make
  hold: Mm,              // the side of the smallest piece that it can hold
  sheets: Stock,         // such as 2000x1000, or 2500x1250x3 for one thickness
  rack: cli.File?,       // CSV of offcuts, with the columns pieces, length, width and thickness
  next_rack: cli.File?,  // where to write the rack as it will be after these cuts
  keep: Keep?,           // the smallest leftover that goes on it, such as 200x200
  by_gauge: Bool,        // group each sheet's or offcut's cuts by their gauge setting
} where (next_rack is none) == (keep is none), "--next-rack and --keep go together"

Options is cli.Cli {
  file as "FILE",
  blade as "--blade MM",
  hold as "--hold MM",
  sheets as "--sheet SIZE",
  rack as "--rack FILE",
  next_rack as "--next-rack FILE",
  keep as "--keep SIZE",
  by_gauge as "--by-gauge"
}

// Reads standard input if there's no file.
fn read_text(file: cli.File?) -> Text {
  bytes = io.reader_or_stdin(file?.path()).read_all() catch e {
    fail Failure { cause: :unreadable, message: "{e}" }
  }

  bytes.into_text() else fail Failure { cause: :bad_input, message: "the file isn't UTF-8" }
}

fn read_week(file: cli.File?) -> List<Exercise> {
  text = read_text(file)
  week.read(text) catch e { fail Failure { cause: :bad_input, message: "{e}" } }
}

// The rack is empty if there's no file.
fn read_rack(file: cli.File?) -> Rack {
  if file is none { return Rack.new() }
  text = read_text(file) catch e { fail Failure { ..e, message: "rack: {e.message}" } }
  rack.read(text) catch e { fail Failure { cause: :bad_input, message: "rack: {e}" } }
}

fn explain(problem: Problem, shear: Shear) -> Failure {
  match problem {
    :no_sheet(thickness) => Failure {
      cause: :bad_input,
      message: "no --sheet is given for {thickness_text(thickness)}",
    }
    :unfit(exercise, sheet) => Failure {
      cause: :bad_input,
      message: "{exercise.name}: {exercise.size} plates can't be cut in strips from a {sheet} sheet"
        + " with a blade of {shear.blade} and a hold of {shear.hold}",
    }
    :old_module_is_wrong => Failure {
      cause: :old_module,
      message: "the old C module gave a wrong answer, so nothing is planned",
    }
  }
}

spec fn is_for(file: NextRackFile, options: Options) -> Bool {
  identical(file.name, options.next_rack)
    and identical(file.week, options.file)
    and identical(file.rack, options.rack)
}

fn run(options: Options) {
  // What's planned is the week that was read, with the options as they were given.
  claim before planner.plan_week(planned, sheets, on_shear) {
    last read_week returned listed
      and planned == listed
      and sheets == options.sheets
      and on_shear.blade == options.blade
      and on_shear.hold == options.hold
  }

  // Those plans are then made to use the rack that was read.
  claim before planner.use_rack(alone, on_rack) {
    (last planner.plan_week returned planned and alone == planned)
      and last read_rack returned listed
      and identical(on_rack, listed)
  }

  // No cut is printed until the whole week has been planned.
  claim before io.with_stdout(_) { planner.use_rack returned _ }
  claim never uses Stdout except [io.with_stdout]

  // The cuts are those of the chosen plans, with none left out, and the table is of the same plans.
  claim before cut_list.text(listed, _, _) {
    last planner.use_rack returned planned and any plans in planned { listed == plans.now }
  }

  claim if succeeds {
    last planner.use_rack returned planned
      and every plans in planned { cut_list.text(plans.now, _, _) called }
  }

  claim before summary.text(shown, _) {
    last planner.use_rack returned planned and shown == planned
  }

  // The cuts are ordered by gauge if that was asked for, and only then.
  claim before cut_list.text(_, _, by_gauge) { by_gauge == options.by_gauge }

  // Next week's rack comes from the same rack, plans and size to keep as the list.
  claim before cut_list.text(_, keep, _) { keep == options.keep }
  claim before next_rack.after(on_rack, cut, keep) {
    (last read_rack returned listed and identical(on_rack, listed))
      and (last planner.use_rack returned planned and cut == planned)
      and options.keep == keep
  }

  // It's only saved once the whole list is printed.
  claim before next_rack_file.write(_, saved) {
    io.with_stdout returned _ and last next_rack.after returned next and identical(saved, next)
  }

  // Its file passes its checks before anything is printed.
  claim before io.with_stdout(_) {
    (any NextRackFile.check(file) returned _ { is_for(file, options) })
      and any NextRackFile.note_rack(file, noted) returned _ {
        is_for(file, options) and last read_rack returned listed and identical(noted, listed)
      }
  }

  // It passes them all again afterwards, with what's known by then about the rack that was read.
  claim before next_rack_file.write(_, _) {
    after io.with_stdout returned _ {
      any NextRackFile.check(file) returned _ {
        is_for(file, options) and file.knows_rack_as_read()
      }
    }
  }

  claim if succeeds and options.keep is not none { next_rack_file.write returned _ }
  claim never uses files except [files.read, next_rack_file.write]

  var next_file = NextRackFile.checked(options.next_rack, week: options.file, rack: options.rack)
  shear = Shear { blade: options.blade, hold: options.hold }
  exercises = read_week(options.file)
  offcuts = read_rack(options.rack)
  next_file.note_rack(offcuts)

  without_rack = planner.plan_week(exercises, options.sheets, shear) catch problem {
    fail explain(problem, shear)
  }

  comparisons = planner.use_rack(without_rack, offcuts)
  io.with_stdout(print => {
    for plans in comparisons {
      print(cut_list.text(plans.now, options.keep, options.by_gauge))
    }

    print(summary.text(comparisons, has_rack: options.rack is not none))
  }) catch e {
    fail Failure { cause: :output_lost, message: "the output is incomplete: {e}" }
  }

  if options.keep is some(keep) { next_file.save(next_rack.after(offcuts, comparisons, keep)) }
}

fn main() -> u8 {
  options = cli.read<Options>("plates", reject_repeats: true) catch e { return cli.report(e) }
  run(options) catch failure {
    return io.report(failure.cause.exit_code, "plates: {system.unquoted_line(failure.message)}")
  }

  0
}
