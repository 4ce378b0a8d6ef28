// The commands. Each command opens the store, does one thing and exits.
import cli
import io
import ./arguments { Command, Options, Usual, ViewOptions, Window }
import ./audit
import ./catalog { Revision }
import ./changes
import ./conversion
import ./damage { Damaged }
import ./diff
import ./exits
import ./geometry { Bounds }
import ./history { Revisions }
import ./journal
import ./notation
import ./opening { NoStore }
import ./page_file { PageFile }
import ./printing { Printer }
import ./refusals { Refused, find_line, find_revision, kept_number, span_to_view }
import ./section { Section }
import ./sharing
import ./store { Store }
import ./view { Request }
import ./wording { page_counts }
import ./writer { Writer }

// These are the only ways to change a file, or to read a page. Each has claims of its own.
claim never uses files except [
  files.read,
  io.make_folders,
  io.lock,
  io.open_to_write,
  Writer.flush,
  Writer.trim,
  journal.start,
  journal.add,
  journal.seal,
  journal.sync_data,
  conversion.prepare,
  conversion.remove_catalog,
]

// No file is removed but the first version's catalog, and none is replaced but the journal.
claim never uses io.remove except [conversion.remove_catalog]
claim never uses conversion.remove_catalog except [conversion.commit]
claim never uses io.save except [journal.start]

claim never uses io.File.read_exact except [PageFile.checked_bytes, PageFile.read_outline]

// Only a commit changes which catalog is the committed one.
claim never uses journal.add except [Writer.commit]
claim never uses journal.start except [Writer.begin, Writer.commit]
claim never uses Writer.adopt except [Writer.begin, Writer.commit]

// No revision loses a page. All that's ever given up is a catalog, or a page of history that has
// been copied. Only an import starts a history, and any other change adds to one.
claim never uses Writer.free_page except [Writer.save_pages, history.add]
claim never uses Writer.set_line except [history.start, history.add]
claim never uses history.start except [changes.import_line]

// Only a change or a check keeps the store locked, so no other command's printing holds up a
// change.
claim never uses io.lock except [Store.snapshot, Store.open, Writer.open, Writer.create]
claim never uses Store.open except [Store.snapshot, check_folder]
claim never uses Writer.open except [changes.correct_line, changes.restore_line]
claim never uses Writer.create except [changes.open_for_import]

// The catalog has the latest revision, so that doesn't need the line's history.
fn snapshot_for(folder: Path, name: Str, revision: Int?) -> Store {
  Store.snapshot(folder, history_of: if revision is none { none } else { name })
}

fn print_view(folder: Path, name: Str, options: ViewOptions) -> Text {
  claim if fails Damaged(_) { io.printed() is some(out) and out.ends_with("incomplete\n") }

  print_rows(options.numbers, (edit printer) => draw_view(folder, name, options, edit printer))
}

fn print_diff(folder: Path, name: Str, a: Int, b: Int) -> Text {
  claim if fails Damaged(_) { io.printed() is some(out) and out.ends_with("incomplete\n") }

  print_rows(is_numbered: true, (edit printer) => draw_diff(folder, name, a, b, edit printer))
}

// Ends the rows with `incomplete` if they could otherwise pass for the whole answer.
inline fn print_rows(
  is_numbered: Bool,
  draw: fn(edit Printer) -> Text fails Refused | NoStore | Damaged | io.Error,
) -> Text {
  var printer = Printer(is_numbered)
  draw(edit printer) catch failure {
    match failure {
      // Exit code 4 promises the row. Without it the code is 3, but the damage is still reported.
      Damaged(damage) => print_incomplete() catch unwritten {
        _ = exits.report_damage(damage)
        fail unwritten
      }
      // Rows that were printed before any other failure would pass for the whole answer too.
      else => if printer.printed > 0 { print_incomplete() }
    }

    fail failure
  }
}

fn draw_view(folder: Path, name: Str, options: ViewOptions, edit printer: Printer) -> Text {
  var store = snapshot_for(folder, name, options.revision)
  line = find_revision(edit store.pages, find_line(store.catalog, name), options.revision)
  (window, span) = (options.window.map(bounds_of), span_to_view(line, options))
  request = Request { tolerance: options.tolerance.units, window, span }
  io.with_stdout(add => {
    view.each_run(edit store.pages, line, request, (from, to) => printer.draw(from, to, add))
    printer.flush(add)
  })

  page_counts(store.pages)
}

fn draw_diff(folder: Path, name: Str, a: Int, b: Int, edit printer: Printer) -> Text {
  var store = Store.snapshot(folder, history_of: name)
  var revisions = Revisions(find_line(store.catalog, name))
  (from, to) = (kept_number(revisions.history, a), kept_number(revisions.history, b))
  shared = sharing.between(edit store.pages, edit revisions, from, to)
  (line_a, line_b) =
    (revisions.get(edit store.pages, from).line, revisions.get(edit store.pages, to).line)
  io.with_stdout(add => {
    diff.print(edit store.pages, line_a, line_b, shared, edit printer, add)
    printer.flush(add)
  })

  page_counts(store.pages)
}

// A pipe doesn't pass on the exit code, so the output itself has to show that it failed. A
// Printer only writes whole rows, so this one has a line of its own.
fn print_incomplete() { io.with_stdout(add => add("{notation.incomplete_row}\n")) }

fn bounds_of(window: Window) -> Bounds {
  (west, south, east, north) = window
  Bounds { west: west.units, south: south.units, east: east.units, north: north.units }
}

fn print_lines(folder: Path) -> Text {
  store = Store.snapshot(folder)
  io.with_stdout(
    add => for name, kept in store.catalog.lines { add(wording.line_row(name, kept.latest.line)) }
  )

  page_counts(store.pages)
}

fn print_hierarchy(folder: Path, name: Str, revision: Int?) -> Text {
  var store = snapshot_for(folder, name, revision)
  var pending: List<(Size, Section)> = [
    (1, Section.of(find_revision(edit store.pages, find_line(store.catalog, name), revision))),
  ]
  io.with_stdout(
    add => while pending.pop() is some((depth, section)) {
      if section.branch is :empty { continue }

      halves = section.divide(edit store.pages)
      add(wording.split_row(depth, halves.split.vertex))
      pending.push((depth + 1, halves.after))
      pending.push((depth + 1, halves.before))
    }
  )

  page_counts(store.pages)
}

fn print_history(folder: Path, name: Str) -> Text {
  var store = Store.snapshot(folder, history_of: name)
  var revisions = Revisions(find_line(store.catalog, name))
  (first, last) = (revisions.history.first, revisions.history.last())
  io.with_stdout(
    add => for number in first..=last {
      Revision { line, origin, note } = revisions.get(edit store.pages, number)
      text = note.map(address => history.read_note(edit store.pages, address))
      add(wording.revision_row(line, origin, text))
    }
  )

  page_counts(store.pages)
}

fn check_folder(folder: Path) -> Text {
  var store = Store.open(folder)
  audit.check_store(edit store)
  io.with_stdout(add => add("ok\n"))
  page_counts(store.pages)
}

fn run(command: Command) -> Text {
  match command {
    :add(folder, name, file, options) =>
      changes.import_line(folder.path(), name, file.path(), options.note)
    :view(folder, name, options) => print_view(folder.path(), name, options)
    :replace(folder, name, file, options) =>
      changes.correct_line(folder.path(), name, file.path(), options)
    :restore(folder, name, options) => changes.restore_line(folder.path(), name, options)
    :list(folder) => print_lines(folder.path())
    :hierarchy(folder, name, options) => print_hierarchy(folder.path(), name, options.revision)
    :history(folder, name) => print_history(folder.path(), name)
    :diff(folder, name, a, b) => print_diff(folder.path(), name, a, b)
    :check(folder) => check_folder(folder.path())
  }
}

fn run_usual(command: Usual) -> Text {
  match command {
    :view(folder, name, options) => print_view(folder, name, options)
    :replace(folder, name, file, options) => changes.correct_line(folder, name, file, options)
  }
}

fn main() -> u8 {
  exits.code_of(() => {
    if arguments.usual(Env.args()) is some(command) {
      _ = run_usual(command)
      return 0
    }

    options = cli.read<Options>("boundary") catch e { return cli.report(e) }
    work = run(options.command)
    if options.stats { exits.report_work(work) } else { 0 }
  })
}
