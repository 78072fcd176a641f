// The file that the next rack is saved to. Saving must never destroy the week, the rack that was
// read, the list of cuts or a file that isn't a rack. `NextRackFile.check` lists those checks.
import cli
import io
import ./failure { Failure }
import ./rack { Rack }
import ./week

// How the rack can be recognized. Its name may not lead to it once it has been read, since a file
// can be renamed, and a pipe doesn't say which file it was filled from.
type RackSign = name(cli.File) | identity(io.Stat) | offcuts(Rack)

// The names are those of --next-rack, the week and --rack. Without the first, nothing is replaced.
pub type NextRackFile {
  pub readonly name: cli.File?,
  pub readonly week: cli.File?,
  pub readonly rack: cli.File?,
  rack_as_read: RackSign? = none,
}

// Whether the rack, if there is one, is known by more than its name.
pub spec fn NextRackFile.knows_rack_as_read(self) -> Bool {
  @rack is none or @rack_as_read is some(:identity(_) | :offcuts(_))
}

// What has the next rack's name now, and so would be replaced.
type Occupant { path: Path, stat: io.Stat }

type Obstacle = would_overwrite(what: Text) | unreadable_input(Text) | inaccessible(Text)

fn Obstacle.reason(self) -> Text {
  match self {
    :would_overwrite(what) => "--next-rack would overwrite {what}. Give --next-rack a new name"
    :unreadable_input(reason) | :inaccessible(reason) => reason
  }
}

fn not_saved(reason: Str) -> Failure {
  Failure { cause: :output_lost, message: "the next rack wasn't saved: {reason}" }
}

// Once the list has been printed, every obstacle is reported by `not_saved` instead.
fn Obstacle.before_printing(self) -> Failure {
  match self {
    :would_overwrite(_) => Failure { cause: :would_overwrite, message: @reason() }
    :unreadable_input(_) => Failure { cause: :unreadable, message: @reason() }
    :inaccessible(_) => not_saved(@reason())
  }
}

// The first of a run's three steps, before anything is read.
pub fn NextRackFile.checked(name: cli.File?, week: cli.File?, rack: cli.File?) -> NextRackFile {
  claim if succeeds { identical(result, NextRackFile { name, week, rack }) }

  file = NextRackFile { name, week, rack }
  file.check() catch obstacle { fail obstacle.before_printing() }
  file
}

// The second step, as soon as the rack has been read. One that was piped in is only known now.
pub fn NextRackFile.note_rack(edit self, offcuts: Rack) {
  claim identical(self, NextRackFile { ..old self, rack_as_read: @rack_as_read })
  claim if succeeds { @knows_rack_as_read() }
  claim if succeeds and @rack is not none and @rack_as_read is some(:offcuts(noted)) {
    identical(noted, offcuts)
      and last NextRackFile.occupant returned found
      and if found is not none { is_cleared_by(:offcuts(offcuts)) }
  }

  name = @rack else return
  found = stat_of(name) catch e { fail Failure { cause: :unreadable, message: "rack: {e}" } }
  if found is some(stat) and stat.kind == :file {
    @rack_as_read = :identity(stat)
    return
  }

  sign = RackSign.offcuts(offcuts)
  {
    if @occupant() is some(occupant) { protect_rack(occupant, sign) }
  } catch obstacle {
    fail obstacle.before_printing()
  }

  @rack_as_read = sign
}

// The last step. Any name may lead to another file by now, since reading and printing can take any
// time, so all the checks are made again.
pub fn NextRackFile.save(self, next: Rack) {
  name = @name else return
  @check() catch obstacle { fail not_saved(obstacle.reason()) }
  write(name.path(), next)
}

fn NextRackFile.occupant(self) -> Occupant? {
  path = (try @name).path()
  found = io.stat(path) catch e { fail Obstacle.inaccessible("{e}") }
  Occupant { path, stat: try found }
}

// Whether the occupant has been found not to be the rack, going by this sign.
spec fn is_cleared_by(sign: RackSign) -> Bool {
  any protect_rack(_, used) returned _ { identical(used, sign) }
}

// The first check that fails gives the message.
fn NextRackFile.check(self) {
  // If anything has the name, it only passes by passing every check.
  claim if succeeds {
    last NextRackFile.occupant returned found
      and if found is not none {
        (if @rack is some(name) { is_cleared_by(:name(name)) })
          and (if @rack_as_read is some(sign) { is_cleared_by(sign) })
          and (any protect_week(_, name) returned _ { identical(name, @week) })
          and protect_list returned _
          and protect_contents(_, @rack is not none) returned _
      }
  }

  occupant = @occupant() else return
  if @rack is some(name) { protect_rack(occupant, :name(name)) }
  protect_week(occupant, @week)
  protect_list(occupant)
  protect_contents(occupant, has_rack: @rack is not none)
  if @rack_as_read is some(sign) { protect_rack(occupant, sign) }
}

// The rack and the week are left alone, so that a corrected week can be planned from the same rack.
fn protect_rack(occupant: Occupant, sign: RackSign) {
  (is_rack, what) = match sign {
    :name(name) => (occupant.is_same_as("the rack", () => stat_of(name)), "the rack")
    :identity(stat) => (occupant.stat.is_same_file(stat), "the rack")
    :offcuts(offcuts) => (
      occupant.has_just(offcuts),
      "what may be the rack that was piped in, since it has the same offcuts",
    )
  }

  if is_rack { fail Obstacle.would_overwrite(what) }
}

fn protect_week(occupant: Occupant, name: cli.File?) {
  if occupant.is_same_as("the week", () => stat_of(name)) {
    fail Obstacle.would_overwrite("the week")
  }
}

// A pipe or a device has nothing to lose, so the list and the next rack may share it.
fn protect_list(occupant: Occupant) {
  if occupant.stat.kind != :file { return }
  if occupant.is_same_as("the list of cuts", () => io.stat("/dev/stdout")) {
    fail Obstacle.would_overwrite("the list of cuts")
  }
}

// A file with something in it is left alone, unless it could be the next rack from a first try.
fn protect_contents(occupant: Occupant, has_rack: Bool) {
  if occupant.stat.kind != :file or occupant.stat.size == 0 { return }
  if not has_rack {
    fail Obstacle.would_overwrite("a file that isn't empty, and there's no --rack")
  }

  contents = io.read(occupant.path) catch e {
    fail Obstacle.would_overwrite("a file that it can't read: {e}")
  }

  // A week can have a rack's columns too, and one that's piped in isn't known by its name.
  if not rack.has_header(contents) or week.has_header(contents) {
    fail Obstacle.would_overwrite("a file that isn't a rack")
  }
}

fn Occupant.is_same_as(self, what: Str, look_up: fn() -> io.Stat? fails io.Error) -> Bool {
  found = look_up() catch e { fail Obstacle.unreadable_input("{what}: {e}") }
  found is some(stat) and stat.is_same_file(@stat)
}

fn Occupant.has_just(self, offcuts: Rack) -> Bool {
  if @stat.kind != :file { return false }
  contents = io.read(@path) catch e { fail Obstacle.inaccessible("{e}") }
  (rack.read(contents.utf8_lossy()) catch _ { return false }) == offcuts
}

// Looks at standard input if there's no file. Stdin doesn't describe a file that's also open for
// writing, or partly read, so that's looked up by name.
fn stat_of(input: cli.File?) -> io.Stat? {
  if input is some(file) { return io.stat(file.path()) }
  if Stdin.stat_file() is :ok(redirected) { redirected } else { io.stat("/dev/stdin") }
}

// Returns none unless it's an ordinary file.
fn contents_of(path: Path) -> List<u8>? {
  if io.stat(path)?.kind == :file { io.read(path) } else { none }
}

fn restore(path: Path, previous: List<u8>?) {
  if contents_of(path) == previous { return }
  if previous is some(bytes) { io.save(path, bytes) } else { io.remove(path) }
}

fn write(path: Path, next: Rack) {
  previous = contents_of(path) catch e { fail not_saved("{e}") }
  io.save(path, next.csv_text()) catch e {
    // A save can fail after it has replaced the file, as it syncs the folder.
    restore(path, previous) catch _ {
      fail Failure { cause: :output_lost, message: "the next rack may be the old or the new: {e}" }
    }

    fail not_saved("{e}")
  }
}
