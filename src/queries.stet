// The commands that only read a store. Each prints its answer, and returns what `--stats` prints.
import io
import ./arguments { ViewOptions, Window }
import ./audit
import ./catalog { Revision }
import ./damage { Damaged }
import ./diff
import ./exits
import ./geometry { Bounds }
import ./history { Revisions }
import ./notation
import ./opening { NoStore }
import ./printing { Printer }
import ./refusals { Refused, find_line, find_revision, kept_number, span_to_view }
import ./section { Section }
import ./sharing
import ./store { Store }
import ./view { Request }
import ./wording { page_counts }

pub fn print_view(folder: Path, name: Str, options: ViewOptions) -> Text {
  claim if fails Damaged(_) { io.printed() is some(out) and out.ends_with("incomplete\n") }

  print_rows(options.numbers, (edit printer) => draw_view(folder, name, options, edit printer))
}

fn draw_view(folder: Path, name: Str, options: ViewOptions, edit printer: Printer) -> Text {
  var store = snapshot_for(folder, name, options.revision)
  line = find_revision(edit store.pages, find_line(store.catalog, name), options.revision)
  (window, span) = (options.window.map(bounds_of), span_to_view(line, options))
  request = Request { tolerance: options.tolerance.units, window, span }
  io.with_stdout(add => {
    view.each_run(edit store.pages, line, request, (from, to) => printer.draw(from, to, add))
    printer.flush(add)
  })

  page_counts(store.pages)
}

fn bounds_of(window: Window) -> Bounds {
  (west, south, east, north) = window
  Bounds { west: west.units, south: south.units, east: east.units, north: north.units }
}

pub fn print_diff(folder: Path, name: Str, a: Int, b: Int) -> Text {
  claim if fails Damaged(_) { io.printed() is some(out) and out.ends_with("incomplete\n") }

  print_rows(is_numbered: true, (edit printer) => draw_diff(folder, name, a, b, edit printer))
}

fn draw_diff(folder: Path, name: Str, a: Int, b: Int, edit printer: Printer) -> Text {
  var store = Store.snapshot(folder, history_of: name)
  var revisions = Revisions(find_line(store.catalog, name))
  (from, to) = (kept_number(revisions.history, a), kept_number(revisions.history, b))
  shared = sharing.between(edit store.pages, edit revisions, from, to)
  (line_a, line_b) =
    (revisions.get(edit store.pages, from).line, revisions.get(edit store.pages, to).line)
  io.with_stdout(add => {
    diff.print(edit store.pages, line_a, line_b, shared, edit printer, add)
    printer.flush(add)
  })

  page_counts(store.pages)
}

// Ends the rows with `incomplete` if they could otherwise pass for the whole answer.
inline fn print_rows(
  is_numbered: Bool,
  draw: fn(edit Printer) -> Text fails Refused | NoStore | Damaged | io.Error,
) -> Text {
  var printer = Printer(is_numbered)
  draw(edit printer) catch failure {
    match failure {
      // Exit code 4 promises the row. Without it the code is 3, but the damage is still reported.
      Damaged(damage) => print_incomplete() catch unwritten {
        _ = exits.report_damage(damage)
        fail unwritten
      }
      // Rows that were printed before any other failure would pass for the whole answer too.
      else => if printer.printed > 0 { print_incomplete() }
    }

    fail failure
  }
}

// A pipe doesn't pass on the exit code, so the output itself has to show that it failed. A
// Printer only writes whole rows, so this one has a line of its own.
fn print_incomplete() { io.with_stdout(add => add("{notation.incomplete_row}\n")) }

pub fn print_lines(folder: Path) -> Text {
  store = Store.snapshot(folder)
  io.with_stdout(
    add => for name, kept in store.catalog.lines { add(wording.line_row(name, kept.latest.line)) }
  )

  page_counts(store.pages)
}

pub fn print_hierarchy(folder: Path, name: Str, revision: Int?) -> Text {
  var store = snapshot_for(folder, name, revision)
  var pending: List<(Size, Section)> = [
    (1, Section.of(find_revision(edit store.pages, find_line(store.catalog, name), revision))),
  ]
  io.with_stdout(
    add => while pending.pop() is some((depth, section)) {
      if section.branch is :empty { continue }

      halves = section.divide(edit store.pages)
      add(wording.split_row(depth, halves.split.vertex))
      pending.push((depth + 1, halves.after))
      pending.push((depth + 1, halves.before))
    }
  )

  page_counts(store.pages)
}

pub fn print_history(folder: Path, name: Str) -> Text {
  var store = Store.snapshot(folder, history_of: name)
  var revisions = Revisions(find_line(store.catalog, name))
  (first, last) = (revisions.history.first, revisions.history.last())
  io.with_stdout(
    add => for number in first..=last {
      Revision { line, origin, note } = revisions.get(edit store.pages, number)
      text = note.map(address => history.read_note(edit store.pages, address))
      add(wording.revision_row(line, origin, text))
    }
  )

  page_counts(store.pages)
}

pub fn check_folder(folder: Path) -> Text {
  var store = Store.open(folder)
  audit.check_store(edit store)
  io.with_stdout(add => add("ok\n"))
  page_counts(store.pages)
}

// The catalog has the latest revision, so that doesn't need the line's history.
fn snapshot_for(folder: Path, name: Str, revision: Int?) -> Store {
  Store.snapshot(folder, history_of: if revision is none { none } else { name })
}
