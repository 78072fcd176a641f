// plates --blade MM --hold MM --sheet SIZE... [--rack FILE] [--next-rack FILE --keep SIZE]
//        [--by-gauge] [FILE]
//
// Reads the week's exercises, and prints the cuts that make their plates, and compares the sheets
// that they take with the old module's. It cuts from a rack of offcuts first, and can write next
// week's.
import cli
import io
import system
import ./cut_list
import ./keep { Keep }
import ./next_rack
import ./planner { Problem }
import ./rack { Rack }
import ./shop { Mm, Shear, thickness_text }
import ./stock { Stock }
import ./summary
import ./week { Exercise }

// Plans the cuts that turn steel sheets into practice plates. Sizes are in mm.
data Options {
  file: cli.File?,       // CSV with the columns exercise, plates, length, width and thickness
  blade: Mm,             // the longest cut that the shear can make
  hold: Mm,              // the side of the smallest piece that it can hold
  sheets: Stock,         // such as 2000x1000, or 2500x1250x3 for one thickness
  rack: cli.File?,       // CSV of offcuts, with the columns pieces, length, width and thickness
  next_rack: cli.File?,  // where to write the rack as it will be after these cuts
  keep: Keep?,           // the smallest leftover that goes on it, such as 200x200
  by_gauge: Bool,        // group each sheet's or offcut's cuts by their gauge setting
} where (next_rack is none) == (keep is none), "--next-rack and --keep go together"

Options is cli.Cli {
  file as "FILE",
  blade as "--blade MM",
  hold as "--hold MM",
  sheets as "--sheet SIZE",
  rack as "--rack FILE",
  next_rack as "--next-rack FILE",
  keep as "--keep SIZE",
  by_gauge as "--by-gauge"
}

table Cause       | exit_code: u8 {
  bad_input       | 1
  unreadable      | 2
  would_overwrite | 2
  output_lost     | 3
  old_module      | 4
}

type Failure { cause: Cause, message: Text }

// Reads standard input if there's no file.
fn read_text(file: cli.File?) -> Text {
  bytes = io.reader_or_stdin(file?.path()).read_all() catch e {
    fail Failure { cause: :unreadable, message: "{e}" }
  }

  bytes.into_text() else fail Failure { cause: :bad_input, message: "the file isn't UTF-8" }
}

fn read_week(file: cli.File?) -> List<Exercise> {
  text = read_text(file)
  week.read(text) catch e { fail Failure { cause: :bad_input, message: "{e}" } }
}

// The rack is empty if there's no file.
fn read_rack(file: cli.File?) -> Rack {
  if file is none { return Rack.new() }
  text = read_text(file) catch e { fail Failure { ..e, message: "rack: {e.message}" } }
  rack.read(text) catch e { fail Failure { cause: :bad_input, message: "rack: {e}" } }
}

// Looks at standard input if there's no file. Stdin doesn't describe a file that's also open for
// writing, or partly read, so that's looked up by name.
fn stat_of(input: cli.File?) -> io.Stat? {
  if input is some(file) { return io.stat(file.path()) }
  if Stdin.stat_file() is :ok(redirected) { redirected } else { io.stat("/dev/stdin") }
}

fn would_overwrite(what: Str) -> Failure {
  message = "--next-rack would overwrite {what}. Give --next-rack a new name"
  Failure { cause: :would_overwrite, message }
}

fn protect(name: Str, replaced: io.Stat, look_up: fn() -> io.Stat? fails io.Error) {
  found = look_up() catch e { fail Failure { cause: :unreadable, message: "{name}: {e}" } }
  if found is some(file) and file.is_same_file(replaced) { fail would_overwrite(name) }
}

// The week and the rack are left alone, so that a corrected week can be planned from the same rack.
// Any other file with something in it is too, unless it could be the next rack from a first try.
fn check_replaceable(next: cli.File, options: Options) {
  replaced = (io.stat(next.path()) catch e { fail not_saved("{e}") }) else return
  if options.rack is not none { protect("the rack", replaced, () => stat_of(options.rack)) }
  protect("the week", replaced, () => stat_of(options.file))
  if replaced.kind != :file { return }

  protect("the list of cuts", replaced, () => io.stat("/dev/stdout"))
  if replaced.size == 0 { return }
  if options.rack is none {
    fail would_overwrite("a file that isn't empty, and there's no --rack")
  }

  // A week can have a rack's columns too, and one that's piped in isn't known by its name.
  contents = io.read(next.path()) catch e { fail would_overwrite("a file that it can't read: {e}") }
  if not rack.has_header(contents) or week.has_header(contents) {
    fail would_overwrite("a file that isn't a rack")
  }
}

// How to recognize the rack that was read, when the name given to --rack may not lead to it. A file
// may have been renamed since, and a pipe doesn't say which file it was filled from.
type Origin = file(io.Stat) | pipe(Rack)

fn origin_of(file: cli.File?, offcuts: Rack) -> Origin? {
  if file is none { return none }
  found = stat_of(file) catch e { fail Failure { cause: :unreadable, message: "rack: {e}" } }
  if found is some(stat) and stat.kind == :file { :file(stat) } else { :pipe(offcuts) }
}

fn protect_origin(next: cli.File, origin: Origin) {
  match origin {
    :file(read) => {
      replaced = (io.stat(next.path()) catch e { fail not_saved("{e}") }) else return
      if replaced.is_same_file(read) { fail would_overwrite("the rack") }
    }
    :pipe(offcuts) => {
      contents = (contents_of(next.path()) catch e { fail not_saved("{e}") }) else return
      if (rack.read(contents.utf8_lossy()) catch _ { return }) == offcuts {
        fail would_overwrite(
          "what may be the rack that was piped in, since it has the same offcuts"
        )
      }
    }
  }
}

// Any name may lead to another file by now, since reading and printing can take any time.
fn check_again(next: cli.File, options: Options, origin: Origin?) {
  {
    check_replaceable(next, options)
    if origin is some(known) { protect_origin(next, known) }
  } catch e {
    fail if e.cause is :output_lost { e } else { not_saved(e.message) }
  }
}

fn not_saved(reason: Str) -> Failure {
  Failure { cause: :output_lost, message: "the next rack wasn't saved: {reason}" }
}

// Returns none unless it's an ordinary file.
fn contents_of(path: Path) -> List<u8>? {
  if io.stat(path)?.kind == :file { io.read(path) } else { none }
}

fn restore(path: Path, previous: List<u8>?) {
  if contents_of(path) == previous { return }
  if previous is some(bytes) { io.save(path, bytes) } else { io.remove(path) }
}

fn save_rack(file: cli.File, next: Rack) {
  previous = contents_of(file.path()) catch e { fail not_saved("{e}") }
  io.save(file.path(), next.csv_text()) catch e {
    // A save can fail after it has replaced the file, as it syncs the folder.
    restore(file.path(), previous) catch _ {
      fail Failure { cause: :output_lost, message: "the next rack may be the old or the new: {e}" }
    }

    fail not_saved("{e}")
  }
}

fn explain(problem: Problem, shear: Shear) -> Failure {
  match problem {
    :no_sheet(thickness) => Failure {
      cause: :bad_input,
      message: "no --sheet is given for {thickness_text(thickness)}",
    }
    :unfit(exercise, sheet) => Failure {
      cause: :bad_input,
      message: "{exercise.name}: {exercise.size} plates can't be cut in strips from a {sheet} sheet"
        + " with a blade of {shear.blade} and a hold of {shear.hold}",
    }
    :old_module_is_wrong => Failure {
      cause: :old_module,
      message: "the old C module gave a wrong answer, so nothing is planned",
    }
  }
}

fn run(options: Options) {
  // What's planned is the week that was read, with the options as they were given.
  claim before planner.plan_week(planned, sheets, on_shear) {
    last read_week returned listed
      and planned == listed
      and sheets == options.sheets
      and on_shear.blade == options.blade
      and on_shear.hold == options.hold
  }

  // Those plans are then made to use the rack that was read.
  claim before planner.use_rack(alone, on_rack) {
    (last planner.plan_week returned planned and alone == planned)
      and last read_rack returned listed
      and identical(on_rack, listed)
  }

  // No cut is printed until the whole week has been planned.
  claim before io.with_stdout(_) { planner.use_rack returned _ }
  claim never uses Stdout except [io.with_stdout]

  // The cuts are those of the chosen plans, with none left out, and the table is of the same plans.
  claim before cut_list.text(listed, _, _) {
    last planner.use_rack returned planned and any plans in planned { listed == plans.now }
  }

  claim if succeeds {
    last planner.use_rack returned planned
      and every plans in planned { cut_list.text(plans.now, _, _) called }
  }

  claim before summary.text(shown, _) {
    last planner.use_rack returned planned and shown == planned
  }

  // The cuts are ordered by gauge if that was asked for, and only then.
  claim before cut_list.text(_, _, by_gauge) { by_gauge == options.by_gauge }

  // Next week's rack comes from the same rack, plans and size to keep as the list.
  claim before cut_list.text(_, keep, _) { keep == options.keep }
  claim before next_rack.after(on_rack, cut, keep) {
    (last read_rack returned listed and identical(on_rack, listed))
      and (last planner.use_rack returned planned and cut == planned)
      and options.keep == keep
  }

  // It's only saved once the whole list is printed.
  claim before save_rack(_, saved) {
    io.with_stdout returned _ and last next_rack.after returned next and identical(saved, next)
  }

  // Its file is found replaceable before anything is printed, and again afterwards.
  claim before io.with_stdout(_) {
    if options.next_rack is not none { check_replaceable returned _ }
  }

  claim before save_rack(_, _) {
    after io.with_stdout returned _ { check_replaceable returned _ }
  }

  claim if succeeds and options.keep is not none { save_rack returned _ }
  claim never uses files except [files.read, save_rack]

  if options.next_rack is some(file) { check_replaceable(file, options) }

  shear = Shear { blade: options.blade, hold: options.hold }
  exercises = read_week(options.file)
  offcuts = read_rack(options.rack)
  origin = origin_of(options.rack, offcuts)
  if options.next_rack is some(file) and origin is some(piped) and piped is :pipe(_) {
    protect_origin(file, piped)  // This couldn't be checked until the rack was read.
  }

  without_rack = planner.plan_week(exercises, options.sheets, shear) catch problem {
    fail explain(problem, shear)
  }

  comparisons = planner.use_rack(without_rack, offcuts)
  io.with_stdout(print => {
    for plans in comparisons {
      print(cut_list.text(plans.now, options.keep, options.by_gauge))
    }

    print(summary.text(comparisons, has_rack: options.rack is not none))
  }) catch e {
    fail Failure { cause: :output_lost, message: "the output is incomplete: {e}" }
  }

  if options.next_rack is some(file) and options.keep is some(keep) {
    next = next_rack.after(offcuts, comparisons, keep)
    check_again(file, options, origin)
    save_rack(file, next)
  }
}

fn main() -> u8 {
  options = cli.read<Options>("plates", reject_repeats: true) catch e { return cli.report(e) }
  run(options) catch failure {
    return io.report(failure.cause.exit_code, "plates: {system.unquoted_line(failure.message)}")
  }

  0
}
