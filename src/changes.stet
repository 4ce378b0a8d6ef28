// The commands that change a store. Each saves one revision, and returns what `--stats` prints.
import io
import ./arguments { ReplaceOptions, RestoreOptions }
import ./catalog { Line, Origin, Revision }
import ./correction
import ./damage { Damaged }
import ./history
import ./intake { Intake }
import ./ranking { Span }
import ./reading
import ./refusals { Refused, find_line, find_revision, refuse_if_beyond, refuse_if_changed }
import ./sheet { Sheet }
import ./wording
import ./writer { Writer }

const too_short = "a line needs at least two points"

// An import holds no more than this many points of finished legs, if it's free to file them.
const most_waiting_points = 1 << 15

pub fn import_line(folder: Path, name: Str, file: Path?, note: Str?) -> Text {
  input = io.reader_or_stdin(file)
  is_file = input.size() is not none
  var job = Import { folder, name, locking: if is_file { :when_full } else { :at_end } }
  var sheet = Sheet {}
  reading.read_points(input, edit sheet, (edit leg) => job.take_leg(edit leg)) catch failure {
    job.abandon()
    fail failure
  }

  (writer, line) = take job.finish(edit sheet)
  save(writer, name, line, :imported, note, history.start)
}

// An import whose rows are still being read.
type Import { folder: Path, name: Str, intake: Intake = Intake(), locking: Locking }

// When an import locks the store. A long file does so early, so that it can file its legs and
// needn't hold them all. A pipe may come from a view of the same store, so it's read first.
type Locking = when_full | at_end | done(Writer)

// Takes the leg that's on the sheet, which has just reached a corner.
fn Import.take_leg(edit self, edit leg: Sheet) {
  @intake.end_leg(edit leg, at_corner: true)
  if @locking is :when_full and @intake.waiting_points > most_waiting_points {
    // If this fails it's tried again at the end, since a mistake in the rows is reported first.
    @locking = Locking.done(open_for_import(@folder, @name)) catch _ { :at_end }
  }

  if edit @locking is :done(writer) { @intake.file_waiting(edit writer, edit leg) }
}

// Takes the last leg, and files the whole line.
fn Import.finish(take self, edit leg: Sheet) -> (Writer, Line) {
  @intake.end_leg(edit leg, at_corner: false)
  if @intake.size() < 2 { fail Refused { why: too_short } }

  var writer = if take @locking is :done(opened) { opened } else { open_for_import(@folder, @name) }
  line = (take @intake).finish(edit writer)
  (writer, line)
}

fn Import.abandon(take self) {
  if take @locking is :done(writer) { writer.abandon() }
}

fn open_for_import(folder: Path, name: Str) -> Writer {
  writer = Writer.create(folder)
  if writer.catalog.lines.has(name) { fail Refused { why: "there's already a line named {name}" } }
  writer
}

pub fn correct_line(folder: Path, name: Str, file: Path?, options: ReplaceOptions) -> Text {
  // The points are read before the store is locked, since they may be piped from a view of it.
  points = reading.read_list(io.reader_or_stdin(file))
  if points.is_empty() {
    fail Refused { why: "a replacement needs at least one point" }
  }

  var writer = Writer.open(folder)
  line = find_line(writer.catalog, name).latest.line
  refuse_if_changed(line, options.revision)
  refuse_if_beyond(line, options.last)
  span = Span { first: options.first, last: options.last }
  if correction.size_after(line, span, points) < 2 { fail Refused { why: too_short } }

  corrected = correction.replace_span(edit writer, line, span, points)
  pages =
    save(writer, name, corrected.line, :replaced(span, points.size), options.note, history.add)
  "{pages}, {wording.branch_counts(corrected.tally)}"
}

pub fn restore_line(folder: Path, name: Str, options: RestoreOptions) -> Text {
  var writer = Writer.open(folder)
  kept = find_line(writer.catalog, name)
  wanted = find_revision(edit writer.pages, kept, options.to)
  refuse_if_changed(kept.latest.line, options.revision)

  line = Line { ..wanted, revision: kept.last() + 1 }
  save(writer, name, line, :restored(wanted.revision), options.note, history.add)
}

// Commits the line as its latest revision, which `record` puts in its history. Returns the counts
// of pages, without the commit's own.
fn save(
  take writer: Writer,
  name: Str,
  take line: Line,
  origin: Origin,
  note: Str?,
  record: fn(edit Writer, Str, take Revision) fails Damaged | io.Error,
) -> Text {
  revision = Revision { line, origin, note: history.write_note(edit writer, note) }
  record(edit writer, name, revision)
  counts = wording.page_counts(writer.pages, writer.pages_written)
  writer.commit()
  counts
}
