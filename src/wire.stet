// The small values that pages and the catalog are made of, as bytes.
import cursor { Cursor }
import ./geometry { Coordinate, Point }

// The bytes aren't what they should be.
pub data Malformed {}

pub fn read_size(edit input: Cursor) -> Size { Size.of(input.varint_size()) else fail Malformed {} }

pub fn read_coordinate(edit input: Cursor) -> Coordinate {
  Coordinate.of(Int.wrap(input.le64())) else fail Malformed {}
}

pub fn put_point(edit out: List<u8>, point: Point) {
  out.put_le_i64(point.x)
  out.put_le_i64(point.y)
  out.push(u8(point.is_corner))
}

pub fn read_point(edit input: Cursor) -> Point {
  (x, y) = (read_coordinate(edit input), read_coordinate(edit input))
  Point { x, y, is_corner: read_flag(edit input) }
}

pub fn read_flag(edit input: Cursor) -> Bool {
  match input.u8() {
    0 => false
    1 => true
    else => fail Malformed {}
  }
}
