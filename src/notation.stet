// How people write numbers and points. A point is a row such as `512.25 -80 corner`.
import ./geometry { Coordinate, Point }

pub type Written = Decimal(9)
pub type Position = Written where -1_000_000_000 <= it <= 1_000_000_000
pub type Length = Written where 0 <= it <= 1_000_000_000

pub table Mistake | message: Str {
  not_a_point     | "expected X Y, or X Y corner"
  bad_number      | "a coordinate has to be a number from -1e9 to 1e9, with at most 9 decimal places"
  incomplete      | "the input is incomplete"
  cut_short       | "the input is incomplete, and may have been cut short: a complete file needs a final line break"
  in_pieces       | "a blank row separates pieces, and a line has to be in one piece"
}

// The last row of a view that failed.
pub const incomplete_row = "incomplete"

// A number that couldn't be kept exactly is refused, and never rounded.
fn read_coordinate(text: Str) -> Coordinate? { Coordinate.of((try Written.read(text)).units) }

pub fn is_blank(row: [u8]) -> Bool { row.trim().is_empty() }

// Returns none for a blank row or a comment.
pub fn read_point(row: [u8]) -> Point? {
  if is_blank(row) or row.trim().starts_with("#") { return none }
  if row.trim() == incomplete_row.bytes { fail Mistake.incomplete }

  var words = (row.utf8() else fail Mistake.not_a_point).words()
  x = words.next() else fail Mistake.not_a_point
  y = words.next() else fail Mistake.not_a_point
  mark = words.next()
  if (mark is some(word) and word != "corner") or words.next() is not none {
    fail Mistake.not_a_point
  }

  Point {
    x: read_coordinate(x) else fail Mistake.bad_number,
    y: read_coordinate(y) else fail Mistake.bad_number,
    is_corner: mark is not none,
  }
}

fn coordinate_text(coordinate: Coordinate) -> Text {
  Written.units(coordinate).text().without_trailing_zeros()
}

pub fn point_text(point: Point) -> Text {
  mark = if point.is_corner { " corner" } else { "" }
  "{coordinate_text(point.x)} {coordinate_text(point.y)}{mark}"
}
