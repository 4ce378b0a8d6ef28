// Ways to save lines in a store, and to read them back, for the tests of any module.
import ./catalog { History, Line, Revision }
import ./correction
import ./filing { Layout }
import ./geometry { Point }
import ./history
import ./intake { Intake }
import ./page_file { PageFile }
import ./ranking { Span, Split }
import ./section { Section }
import ./sheet { Sheet }
import ./writer { Writer }

pub const tiny_pages: Layout = Layout {
  leaf_points: 3,
  tree_points: 3,
  upper_points: 2,
  bucket_points: 2,
}

pub const small_pages: Layout = Layout {
  leaf_points: 40,
  tree_points: 6,
  upper_points: 3,
  bucket_points: 2,
}

pub fn file_new_line(edit writer: Writer, points: [Point], layout: Layout = Layout {}) -> Line {
  var intake = Intake(layout), sheet = Sheet {}
  for point in points {
    sheet.push(point)
    if point.is_corner {
      intake.end_leg(edit sheet, at_corner: true)
      if point.x % 2 == 0 { intake.file_waiting(edit writer, edit sheet) }
    }
  }

  intake.end_leg(edit sheet, at_corner: false)
  intake.finish(edit writer)
}

// Files a line named "line" in the store "s".
pub fn saved(points: [Point], layout: Layout) -> Line {
  var writer = Writer.create("s")
  line = file_new_line(edit writer, points, layout)
  writer.set_line("line", History(line))
  writer.commit()
  line
}

// A corrected line, and the work that it took before its history was written.
pub data Outcome { line: Line, read: Size, written: Size, reranked: Size }

// Saves a correction to the line that `saved` filed.
pub fn save_correction(span: Span, points: [Point], layout: Layout) -> Outcome {
  var writer = Writer.open("s")
  had = copy writer.catalog.lines["line"].latest.line
  corrected = correction.replace_span(edit writer, had, span, points, layout)
  (read, written) = (writer.pages.pages_read, writer.pages_written)
  latest = Revision { line: corrected.line, origin: :replaced(span, points.size) }
  history.add(edit writer, "line", latest)
  writer.commit()
  Outcome { line: corrected.line, read, written, reranked: corrected.tally.reranked }
}

// The splits of a stored line, in preorder.
pub fn stored_splits(edit pages: PageFile, line: Line) -> List<Split> {
  var splits = List<Split>(), pending: List<Section> = [Section.of(line)]
  while pending.pop() is some(section) {
    if section.branch is :empty { continue }
    halves = section.divide(edit pages)
    splits.push(halves.split)
    pending.push(halves.after)
    pending.push(halves.before)
  }

  splits
}
