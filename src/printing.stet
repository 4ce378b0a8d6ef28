// Prints the rows of a view. Neighboring points share their sign and their thousands, so that text
// is kept from one row to the next, and the last six digits come from tables.
import hint
import ./geometry { Coordinate }
import ./ranking { Vertex }

const thousandth = 1_000_000
const one = 1_000_000_000
const thousand = 1_000_000_000_000

// The longest row, with room for the eight bytes that each store writes.
const row_room = 80

// The text of 000 to 999, as little-endian words.
const whole_texts: List<u32> =
  List.filled_by(1000, n => u32(n.zero_pad(3).bytes.load_le64_padded()))

// The text of .000 to .999 without trailing zeros, and its size in the top byte.
const fraction_texts: List<u64> = List.filled_by(1000, n => {
  text = if n == 0 { "" } else { ".{n.zero_pad(3)}".bytes.trim_end_chars("0").utf8_lossy() }
  text.bytes.load_le64_padded() | (u64(text.size) << 56)
})

// The start of the last coordinate in a column. A size of 0 means that it had no thousands.
data Prefix { sign: Sign = 1, least: Coordinate = 0, text: u64 = 0, size: PrefixSize = 0 }

type Sign = Int where -1 <= it <= 1
type PrefixSize = Int where 0 <= it <= 8

pub type Printer {
  is_numbered: Bool,
  buffer: List<u8> = [],
  size: Size = 0,         // of the text in the buffer
  printed: Size = 0,      // the bytes that have left it
  last_number: Size = 0,  // of the last point, or 0 before the first
  x: Prefix = Prefix {},
  y: Prefix = Prefix {},
}

pub fn Printer.new(is_numbered: Bool) -> Printer { Printer { is_numbered } }

// Prints the segments that run from `from` through each of `to`.
pub fn Printer.draw<E>(edit self, from: Vertex, to: [Vertex], add: fn([u8]) fails E) {
  // A line can leave a window and come back, so a blank row separates its pieces.
  if @last_number != from.number { @add_rows([from], after_gap: @last_number > 0) }
  @add_rows(to)

  // A short view is quicker with little memory, and a long one with few writes.
  if @size >= if @printed < 1 << 17 { 1 << 14 } else { 1 << 17 } { @flush(add) }
}

pub fn Printer.flush<E>(edit self, add: fn([u8]) fails E) {
  add(@buffer[..@size])
  @printed += @size
  @size = 0
}

simd fn Printer.add_rows(edit self, vertices: [Vertex], after_gap: Bool = false) {
  @buffer.grow_to(@size + 1 + vertices.size * row_room, 0)
  edit out = @buffer[..]
  var at = @size, x = @x, y = @y
  if after_gap {
    out[at] = '\n'
    at += 1
  }

  for vertex in vertices {
    edit row = out[at..at + row_room]
    var size: Size = 0
    if @is_numbered {
      size = put_digits(edit row, 0, vertex.number, digit_count(vertex.number)) + 1
      row[size - 1] = ' '
    }

    size = put_coordinate(edit row, size, vertex.point.x, edit x)
    row[size] = ' '
    size = put_coordinate(edit row, size + 1, vertex.point.y, edit y)
    if vertex.point.is_corner {
      row[size..size + 7].copy_from(" corner")
      size += 7
    }

    row[size] = '\n'
    at += size + 1
  }

  (@size, @x, @y) = (at, x, y)
  if vertices.last() is some(last) { @last_number = last.number }
}

// Each of these writes at `at`, and returns where its text ends.
inline fn put_coordinate(edit row: [u8], at: Size, value: Coordinate, edit prefix: Prefix) -> Size {
  rest = value * prefix.sign - prefix.least
  if 0 <= rest < thousand and prefix.size > 0 and u64(rest) % thousandth == 0 {
    thousandths = u32(u64(rest) / thousandth)
    fraction = fraction_texts[thousandths % 1000]
    row.store_le64(at, prefix.text)
    row.store_le64(at + prefix.size, whole_texts[thousandths / 1000] | (fraction <<% 24))
    return at + prefix.size + 3 + Int(fraction >> 56)
  }

  if not (0 <= rest < thousand) { prefix = prefix_of(value) }
  put_any_coordinate(edit row, at, value)
}

fn prefix_of(value: Coordinate) -> Prefix {
  (sign, thousands) = (if value < 0 { -1 } else { 1 }, value.abs() / thousand)
  if thousands == 0 { return Prefix { sign } }

  var text = [u8(0); 16]
  size = put_any_coordinate(edit text, 0, sign * thousands * one)
  Prefix { sign, least: thousands * thousand, text: text.load_le64(0), size }
}

fn put_any_coordinate(edit row: [u8], at: Size, value: Coordinate) -> Size {
  hint.no_inline()
  (whole, fraction) = (value.abs() / one, value.abs() % one)
  row[at] = '-'
  var end = put_digits(edit row, at + Int(value < 0), whole, digit_count(whole))
  if fraction == 0 { return end }

  row[end] = '.'
  end = put_digits(edit row, end + 1, fraction, 9)
  while row[end - 1] == '0' { end -= 1 }
  end
}

fn digit_count(number: Size) -> Size { u64(max(number, 1)).ilog10() + 1 }

fn put_digits(edit row: [u8], at: Size, number: Size, count: Size) -> Size {
  var rest = u64(number)
  for place in reverse at..at + count {
    row[place] = '0' + u8(rest % 10)
    rest /= 10
  }

  at + count
}
