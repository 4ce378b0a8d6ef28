// Prints the rows of a view or a diff. Neighboring points share their sign and their thousands, so
// that text is kept from one row to the next, and the last six digits come from tables.
import ./geometry { Coordinate }
import ./grid { Grid }
import ./ranking { Vertex }

const one = 1_000_000_000
const thousand = 1_000_000_000_000

// The longest row, with room for the eight bytes that each store writes.
const row_room = 80

// The same for two coordinates with at most three places.
const alike_room = 32

const batch_rows = 64
const short_write = 1 << 14
const long_write = 1 << 17

// The text of 000 to 999, as little-endian words.
const whole_texts: [u32; 1000] = whole_table()

fn whole_table() -> [u32; 1000] {
  var texts = [u32(0); 1000]
  for n in 0..1000 { texts[n] = u32(n.zero_pad(3).bytes.load_le64_padded()) }
  texts
}

// The text of .000 to .999 without trailing zeros, after room for three digits. The top byte has
// the size of both.
const fraction_texts: [u64; 1000] = fraction_table()

fn fraction_table() -> [u64; 1000] {
  var texts = [u64(0); 1000]
  for n in 0..1000 {
    text = if n == 0 { "" } else { ".{n.zero_pad(3)}".bytes.trim_end_chars("0").utf8_lossy() }
    texts[n] = (text.bytes.load_le64_padded() << 24) | (u64(3 + text.size) << 56)
  }

  texts
}

const thousandths: Grid = Grid { zeros: 6 }

// The sign and the thousands that some coordinates share. `sign_bits` is -1 if they're negative,
// and `least` is the one nearest zero, with those bits flipped.
data Prefix { sign_bits: Int, least: Int, text: u64, size: PrefixSize }

type PrefixSize = Int where 0 <= it <= 8

pub type Printer {
  is_numbered: Bool,
  buffer: List<u8> = [],
  size: Size = 0,                  // of the text in the buffer
  pub readonly printed: Size = 0,  // the bytes that have left it
  last_number: Size = 0,           // of the last point, or 0 before the first
}

pub fn Printer.new(is_numbered: Bool) -> Printer { Printer { is_numbered } }

// Prints the segments that run from `from` through each of `to`.
pub fn Printer.draw<E>(edit self, from: Vertex, to: [Vertex], add: fn([u8]) fails E) {
  if @last_number != from.number {
    // A line can leave a window and come back, so a blank row separates its pieces.
    if @last_number > 0 { @add_blank() }
    @add_rows([from], add)
  }

  for batch in to.chunks(batch_rows) { @add_rows(batch, add) }
}

// Prints a point's row after a mark.
pub fn Printer.add_marked<E>(edit self, mark: Str, vertex: Vertex, add: fn([u8]) fails E) {
  @make_room(mark.size + row_room, add)
  @buffer[@size..][..mark.size].copy_from(mark)
  @size = put_rows(edit @buffer, @size + mark.size, [vertex], @is_numbered)
}

// There's room for this after any other row.
pub fn Printer.add_blank(edit self) {
  @buffer[@size] = '\n'
  @size += 1
}

pub fn Printer.flush<E>(edit self, add: fn([u8]) fails E) {
  add(@buffer[..@size])
  @printed += @size
  @size = 0
}

fn Printer.add_rows<E>(edit self, vertices: [Vertex], add: fn([u8]) fails E) {
  @make_room(vertices.size * row_room, add)
  @size = put_rows(edit @buffer, @size, vertices, @is_numbered)
  @last_number = vertices[vertices.size - 1].number
}

fn Printer.make_room<E>(edit self, room: Size, add: fn([u8]) fails E) {
  // A short view is quicker with little memory, and a long one with few writes.
  write_size = if @printed < long_write { short_write } else { long_write }
  if @size >= write_size { @flush(add) }

  needed = @size + room + 1
  if @buffer.size < needed {
    @buffer.reserve_exact(write_size + batch_rows * row_room + 1 - @buffer.size)
    @buffer.grow_to(needed, 0)
  }
}

// Each of these writes at `start`, and returns where its text ends.
simd fn put_rows(edit out: [u8], start: Size, vertices: [Vertex], is_numbered: Bool) -> Size {
  var at = start, done: Size = 0
  while done < vertices.size {
    vertex = vertices[done]
    if is_numbered {
      at = put_digits(edit out, at, vertex.number, digit_count(vertex.number)) + 1
      out[at - 1] = ' '
    }

    before = done
    if prefix_of(vertex.point.x) is some(x) and prefix_of(vertex.point.y) is some(y) {
      end = if is_numbered { done + 1 } else { vertices.size }
      at = put_alike(edit out, at, vertices[..end], edit done, x, y.after_space())
    }

    if done == before {
      at = put_any_coordinate(edit out, at, vertex.point.x) + 1
      out[at - 1] = ' '
      at = put_any_coordinate(edit out, at, vertex.point.y) + 1
      out[at - 1] = '\n'
      done += 1
    }

    if vertices[done - 1].point.is_corner {
      out[at - 1..at + 7].copy_from(" corner\n")
      at += 7
    }
  }

  at
}

// Goes on until a vertex lacks these prefixes or has more than three places, or past a corner.
inline fn put_alike(
  edit out: [u8],
  start: Size,
  vertices: [Vertex],
  edit done: Size,
  x: Prefix,
  y: Prefix,
) -> Size {
  var at = start
  for vertex in vertices[done..] {
    east = x.thousandths_to(vertex.point.x) else break
    north = y.thousandths_to(vertex.point.y) else break
    edit row = out[at..at + alike_room]
    end = y.put(edit row, x.put(edit row, 0, east), north)
    row[end] = '\n'
    at += end + 1
    done += 1
    if vertex.point.is_corner { break }
  }

  at
}

type Thousandths = Int where 0 <= it < 1_000_000

// Multiplying and rotating divides a multiple of a million, and leaves anything else far too large.
inline fn Prefix.thousandths_to(self, value: Coordinate) -> Thousandths? {
  rest = u64.wrap((value ^ @sign_bits) -% @least)
  Thousandths.of((rest *% inverse_of_15625).rotate_right(6))
}

const inverse_of_15625 = u64.wrap(thousandths.count(1 << 6))

inline fn Prefix.put(self, edit row: [u8], start: Size, rest: Thousandths) -> Size {
  fraction = fraction_texts[u32(rest) % 1000]
  row.store_le64(start, @text)
  row.store_le64(start + @size, whole_texts[u32(rest) / 1000] | fraction)
  start + @size + Int((fraction >> 56) & 7)
}

// Returns none unless the value has from one to six digits of thousands.
inline fn prefix_of(value: Coordinate) -> Prefix? {
  thousands = value.abs() / thousand
  if not (0 < thousands < 1_000_000) { return none }

  padded = u64(whole_texts[thousands / 1000]) | (u64(whole_texts[thousands % 1000]) << 24)
  zeros = min((padded & 0x0f0f_0f0f_0f0f).trailing_zeros() / 8, 5)
  digits = padded >> (8 * zeros)
  least = thousands * thousand
  if value > 0 {
    Prefix { sign_bits: 0, least, text: digits, size: 6 - zeros }
  } else {
    Prefix { sign_bits: -1, least: least - 1, text: (digits << 8) | '-', size: 7 - zeros }
  }
}

inline fn Prefix.after_space(self) -> Prefix {
  Prefix { ..self, text: (@text << 8) | ' ', size: @size + 1 }
}

fn put_any_coordinate(edit row: [u8], start: Size, value: Coordinate) -> Size {
  (whole, fraction) = (value.abs() / one, value.abs() % one)
  row[start] = '-'
  var end = put_digits(edit row, start + Int(value < 0), whole, digit_count(whole))
  if fraction == 0 { return end }

  row[end] = '.'
  end = put_digits(edit row, end + 1, fraction, 9)
  while row[end - 1] == '0' { end -= 1 }
  end
}

fn digit_count(number: Size) -> Size { u64(max(number, 1)).ilog10() + 1 }

fn put_digits(edit row: [u8], start: Size, number: Size, count: Size) -> Size {
  var rest = u64(number)
  for place in reverse start..start + count {
    row[place] = '0' + u8(rest % 10)
    rest /= 10
  }

  start + count
}
