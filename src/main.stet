// The command line. Each command opens the store, does one thing and exits.
import cli
import io
import system
import ./audit
import ./catalog { Line }
import ./correction
import ./geometry { Bounds }
import ./intake { Intake }
import ./notation { Position }
import ./printing { Printer }
import ./ranking { Span }
import ./reading
import ./sheet { Sheet }
import ./store { Section, Store }
import ./view { Request }

// Keeps surveyed boundary lines in a folder, and returns them at any scale.
data Options {
  stats: Bool,  // report the work done, on standard error
  command: Command,
}

type Command =
  // store a new line, from rows of X Y or X Y corner
  | add(store: cli.File, line: Name, file: cli.FileOrDash)
  // print a line, or its part in a window, at a tolerance
  | view(store: cli.File, line: Name, ViewOptions)
  // put a file's points in place of a stretch of a line
  | replace(store: cli.File, line: Name, file: cli.FileOrDash, ReplaceOptions)
  // list the lines
  | list(store: cli.File)
  // print a line's splits from the top down, as DEPTH NUMBER X Y
  | hierarchy(store: cli.File, line: Name)
  // verify every page, and that each hierarchy is that of a fresh import
  | check(store: cli.File)

data ViewOptions {
  tolerance: notation.Length = 0,  // how far an omitted point may be from the result
  window: Window?,                 // print only the pieces that reach this rectangle
  numbers: Bool,                   // put each point's number before it
}

data ReplaceOptions {
  first: PointNumber,  // the first point to replace
  last: PointNumber,   // the last point to replace
  revision: Int?,      // refuse unless the line is still at this revision
} where first <= last, "--first is above --last"

type PointNumber = Size where it >= 1

type Window = (Position, Position, Position, Position)
  where it.0 <= it.2 and it.1 <= it.3, "has to have WEST <= EAST and SOUTH <= NORTH"

type Name = Text
  where not it.is_blank() and not it.chars.any(c => c.is_unsafe_to_print()),
    "has to be printable, and not blank"

Options is cli.Cli { command as "COMMAND" }
Command is cli.Cli { add as "import" }

ReplaceOptions is cli.Cli

ViewOptions is cli.Cli {
  tolerance as "-t --tolerance DISTANCE",
  window as "-w --window WEST SOUTH EAST NORTH",
  numbers as "-n --numbers"
}

// The command can't be carried out as it was given.
data Refused { why: Text }

const too_short = "a line needs at least two points"

// An import holds no more than this many points of finished legs, if it's free to file them.
const most_waiting_points = 1 << 15

fn find_line(store: Store, name: Str) -> Line {
  store.catalog.lines.get(name) else fail Refused { why: "there's no line named {name}" }
}

// Each command returns what `--stats` prints.
fn import_line(folder: Path, name: Str, file: Path?) -> Text {
  input = io.reader_or_stdin(file)

  // A pipe may come from a view of the same store, so it's read before the store is locked.
  var may_lock = input.size() is not none, opened: Store? = none
  var intake = Intake(), sheet = Sheet {}
  reading.read_points(input, edit sheet, (edit leg) => {
    intake.end_leg(edit leg, at_corner: true)
    if may_lock and intake.waiting_points > most_waiting_points {
      // If this fails it's tried again at the end, since a mistake in the rows is reported first.
      may_lock = false
      opened = open_for_import(folder, name) catch _ { return }
    }

    if edit opened is some(store) { intake.file_waiting(edit store, edit leg) }
  }) catch failure {
    if opened.take() is some(store) { store.abandon() }
    fail failure
  }

  intake.end_leg(edit sheet, at_corner: false)
  if intake.size() < 2 { fail Refused { why: too_short } }

  var store = take opened else open_for_import(folder, name)
  line = intake.finish(edit store)
  store.set_line(name, line)
  work = page_counts(store)
  store.commit()
  work
}

fn open_for_import(folder: Path, name: Str) -> Store {
  store = Store.open(folder, :create)
  if store.catalog.lines.has(name) { fail Refused { why: "there's already a line named {name}" } }
  store
}

fn correct_line(folder: Path, name: Str, file: Path?, options: ReplaceOptions) -> Text {
  // The points are read before the store is locked, since they may be piped from a view of it.
  points = reading.read_list(io.reader_or_stdin(file))
  if points.is_empty() {
    fail Refused { why: "a replacement needs at least one point" }
  }

  var store = Store.open(folder, :update)
  line = find_line(store, name)
  span = Span { first: options.first, last: options.last }
  if options.revision is some(expected) and expected != line.revision {
    fail Refused { why: "the line is at revision {line.revision}, not {expected}" }
  }

  if span.last > line.size() {
    fail Refused { why: "the line has only {line.size()} points" }
  }

  if correction.size_after(line, span, points) < 2 { fail Refused { why: too_short } }

  corrected = correction.replace_span(edit store, line, span, points)
  store.set_line(name, corrected.line)
  (pages, tally) = (page_counts(store), corrected.tally)
  store.commit()
  "{pages}, branches rechecked: {tally.rechecked}, re-ranked: {tally.reranked}"
}

fn print_view(folder: Path, name: Str, options: ViewOptions) -> Text {
  var store = Store.open(folder, :read_only)
  line = find_line(store, name)
  request = Request { tolerance: options.tolerance.units, window: options.window.map(bounds_of) }

  var printer = Printer(options.numbers)
  io.with_stdout(add => {
    view.each_run(edit store, line, request, (from, to) => printer.draw(from, to, add))
    printer.flush(add)
  })

  page_counts(store)
}

fn bounds_of(window: Window) -> Bounds {
  (west, south, east, north) = window
  Bounds { west: west.units, south: south.units, east: east.units, north: north.units }
}

fn print_lines(folder: Path) -> Text {
  store = Store.open(folder, :read_only)
  for name, line in store.catalog.lines {
    Console.print("{name}: {line.size()} points, revision {line.revision}")
  }

  page_counts(store)
}

fn print_hierarchy(folder: Path, name: Str) -> Text {
  var store = Store.open(folder, :read_only)
  var pending: List<(Size, Section)> = [(1, Section.of(find_line(store, name)))]
  io.with_stdout(
    add => while pending.pop() is some((depth, section)) {
      if section.branch is :empty { continue }

      halves = store.divide(section)
      vertex = halves.split.vertex
      add("{depth} {vertex.number} {notation.point_text(vertex.point)}\n")
      pending.push((depth + 1, halves.after))
      pending.push((depth + 1, halves.before))
    }
  )

  page_counts(store)
}

fn check_folder(folder: Path) -> Text {
  var store = Store.open(folder, :read_only)
  audit.check_store(edit store)
  Console.print("ok")
  page_counts(store)
}

fn page_counts(store: Store) -> Text {
  "pages read: {store.pages_read}, pages written: {store.pages_written}"
}

fn run(command: Command) -> Text {
  match command {
    :add(folder, name, file) => import_line(folder.path(), name, file.path())
    :view(folder, name, options) => print_view(folder.path(), name, options)
    :replace(folder, name, file, options) => correct_line(folder.path(), name, file.path(), options)
    :list(folder) => print_lines(folder.path())
    :hierarchy(folder, name) => print_hierarchy(folder.path(), name)
    :check(folder) => check_folder(folder.path())
  }
}

fn report(exit_code: u8, message: Str) -> u8 {
  io.report(exit_code, "boundary: {system.unquoted_line(message)}")
}

fn main() -> u8 {
  options = cli.read<Options>("boundary") catch e { return cli.report(e) }
  work = run(options.command) catch failure {
    return match failure {
      Refused(refused) => report(1, refused.why)
      reading.BadRow(bad) => report(1, "row {bad.number}: {bad.mistake.message}")
      store.NoStore(_) => report(1, "there's no store in that folder")
      io.Error(e) => report(3, "{e}")
      store.Damaged(damage) => report(4, "the store is damaged: {damage.what}")
    }
  }

  if options.stats { report(0, work) } else { 0 }
}
