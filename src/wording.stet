// The rows of `list`, `hierarchy` and `history`, and what `--stats` reports.
import ./catalog { Line, Origin }
import ./mending { Tally }
import ./notation
import ./page_file { PageFile }
import ./ranking { Vertex }

pub fn line_row(name: Str, line: Line) -> Text {
  "{name}: {line.size()} points, revision {line.revision}\n"
}

pub inline fn split_row(depth: Size, vertex: Vertex) -> Text {
  "{depth} {vertex.number} {notation.point_text(vertex.point)}\n"
}

pub fn revision_row(line: Line, origin: Origin, note: Str?) -> Text {
  ending = if note is some(text) { "; {text}" } else { "" }
  "revision {line.revision}: {line.size()} points, {origin_text(origin)}{ending}\n"
}

fn origin_text(origin: Origin) -> Text {
  match origin {
    :imported => "imported"
    :carried_over => "carried over"
    :replaced(span, count) => "replaced {span.first} to {span.last} with {count}"
    :restored(number) => "restored revision {number}"
  }
}

pub fn page_counts(pages: PageFile, written: Size = 0) -> Text {
  "pages read: {pages.pages_read}, pages written: {written}"
}

pub fn branch_counts(tally: Tally) -> Text {
  "branches rechecked: {tally.rechecked}, re-ranked: {tally.reranked}"
}
