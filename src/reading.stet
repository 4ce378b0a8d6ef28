// Reads rows of points quickly. Most rows are two plain decimals, and are laid out like the row
// before. Any other row goes to notation.read_point, which has the last word on what's valid.
import io
import masks
import cpu/simd512
import ./geometry { Coordinate, Point }
import ./notation
import ./sheet { Sheet }

pub data BadRow { number: Size, mistake: notation.Mistake }

const byte_order_mark = "\u{feff}"

// Pushes each point onto the sheet. After it has pushed a corner it calls `at_corner`, which may
// take points off.
pub fn read_points<E>(
  take input: io.Reader,
  edit sheet: Sheet,
  at_corner: fn(edit Sheet) fails E | BadRow | io.Error,
) {
  var rows: Size = 0, piece = Piece {}
  loop {
    before = sheet.size()
    input.skip(read_plain_rows(input.buffered(), edit sheet))
    rows += sheet.size() - before
    if sheet.size() > before { piece.note_points() }

    start = input.position()
    row = input.read_until('\n') else return
    rows += 1
    has_line_break = input.position() > start + row.size
    if not has_line_break { fail BadRow { number: rows, mistake: :cut_short } }

    text = if start == 0 { row.strip_prefix(byte_order_mark) else row } else { row }
    found = notation.read_point(text) catch mistake { fail BadRow { number: rows, mistake } }
    if found is some(point) {
      piece.note_points()
      sheet.push(point)
      if point.is_corner { at_corner(edit sheet) }
    } else if notation.is_blank(text) {
      piece.note_blank(rows)
    }
  }
}

// The input's points have to be in one piece, which ends at the first blank row after a point.
type Piece { has_begun: Bool = false, ending_row: Size? = none }

fn Piece.note_points(edit self) {
  if @ending_row is some(number) { fail BadRow { number, mistake: :in_pieces } }
  @has_begun = true
}

fn Piece.note_blank(edit self, number: Size) {
  if @has_begun and @ending_row is none { @ending_row = number }
}

pub fn read_list(take input: io.Reader) -> List<Point> {
  var sheet = Sheet {}, corners = List<Size>()
  read_points(input, edit sheet, (edit so_far) => corners.push(so_far.size() - 1))

  var points = List.filled_by(sheet.size(), at => sheet.point(at))
  for at in corners { points[at].is_corner = true }
  points
}

// The bytes that are loaded to read a plain row, which is always shorter.
const lookahead = 64

// Rows are read in bulk after this many with one layout, which a file of mixed layouts seldom has.
const rows_before_bulk = 12
const bulk_rows = 64

// Where a number's digits are in its row.
data Field { start: Offset, whole_digits: WholeDigits, places: Places, is_negative: Bool }

type Offset = Int where 0 <= it < 40
type WholeDigits = Int where 1 <= it <= 8
type Places = Int where 0 <= it <= 9

// Returns the number of bytes that it has read. It stops at a row that isn't plain, or near the
// end.
simd fn read_plain_rows(text: [u8], edit sheet: Sheet) -> Size {
  var at: Size = 0, last_layout: u64 = 0, alike = 0
  while at + lookahead <= text.size {
    row = text[at..at + lookahead]
    others = masks.bitmask_x64(k => row[k] -% '0' > 9)
    x = find_field(row, others, 0) else break
    if row[x.end()] is not ' ' | '\t' { break }

    y = find_field(row, others, x.end() + 1) else break
    size = y.end() + Int(row[y.end()] == '\r') + 1
    if row[size - 1] != '\n' { break }

    sheet.push(Point { x: x.value(row), y: y.value(row) })
    layout = others <<% (lookahead - size)
    alike = (alike + 1) * Int(layout == last_layout)
    last_layout = layout
    at += size
    if alike == rows_before_bulk { at += read_alike(text[at..], row[..size], x, y, edit sheet) }
  }

  at
}

// `others` has a bit for each of the row's bytes that isn't a digit.
inline fn find_field(row: [u8], others: u64, from: Size) -> Field? {
  require row.size == lookahead, from < 24

  is_negative = row[from] == '-'
  start = from + Int(is_negative)
  whole_digits = try WholeDigits.of((others >> start).trailing_zeros())
  var places: Places = 0
  if row[start + whole_digits] == '.' {
    places = try Places.of((others >> (start + whole_digits + 1)).trailing_zeros())
  }

  Field { start, whole_digits, places, is_negative }
}

inline fn Field.fraction_start(self) -> Size { @start + @whole_digits + 1 }

inline fn Field.end(self) -> Size { @start + @whole_digits + Int(@places > 0) + @places }

inline fn Field.value(self, row: [u8]) -> Coordinate {
  require row.size == lookahead

  at = @fraction_start()
  @combine(row.load_le64(@start), row.load_le64(at), if @places == 9 { row[at + 8] } else { 0 })
}

// The number whose whole part and fraction begin with these bytes.
inline fn Field.combine(self, whole: u64, fraction: u64, ninth_place: u32) -> Coordinate {
  half_mask = 4 * min(@places, 8)
  kept = ~((~u64(0) <<% half_mask) <<% half_mask)
  units = eight_digits(whole <<% (64 - 8 * @whole_digits)) * 1_000_000_000
    + eight_digits(fraction & kept) * 10
    + (ninth_place & 15)
  if @is_negative { -units } else { units }
}

// Adds up the digits in pairs, then in fours and then in eights. The first is in the lowest byte.
inline fn eight_digits(word: u64) -> Int {
  pairs = (((word & 0x0f0f_0f0f_0f0f_0f0f) *% 2561) >> 8) & 0x00ff_00ff_00ff_00ff
  fours = ((pairs *% 6_553_601) >> 16) & 0x0000_ffff_0000_ffff
  Int(((fours *% 42_949_672_960_001) >> 32) & 0x07ff_ffff)
}

// Reads the rows that differ from `model` only in their digits, and returns their size in bytes.
simd fn read_alike(text: [u8], model: [u8], x: Field, y: Field, edit sheet: Sheet) -> Size {
  simd512.enable()
  var least = [u8(0); lookahead], range = [u8(255); lookahead]
  for k, byte in model {
    (least[k], range[k]) = if byte.is_digit() { ('0', 9) } else { (byte, 0) }
  }

  var at: Size = 0, xs = Words {}, ys = Words {}
  loop {
    var count = 0
    while count < bulk_rows and at + lookahead <= text.size {
      row = text[at..at + lookahead]
      if masks.bitmask_x64(k => row[k] -% least[k] > range[k]) != 0 { break }

      xs.load(count, row, x)
      ys.load(count, row, y)
      count += 1
      at += model.size
    }

    xs.convert(count, x, edit sheet.xs)
    ys.convert(count, y, edit sheet.ys)
    if count < bulk_rows { return at }
  }
}

// The bytes of one field, from several rows.
type Words {
  wholes: [u64; bulk_rows] = [0; bulk_rows],
  fractions: [u64; bulk_rows] = [0; bulk_rows],
  ninth_places: [u32; bulk_rows] = [0; bulk_rows],
}

inline fn Words.load(edit self, at: Size, row: [u8], field: Field) {
  require at < bulk_rows, row.size == lookahead

  @wholes[at] = row.load_le64(field.start)
  @fractions[at] = row.load_le64(field.fraction_start())
  if field.places == 9 { @ninth_places[at] = row[field.fraction_start() + 8] }
}

inline fn Words.convert(self, count: Size, field: Field, edit column: List<Coordinate>) {
  require count <= bulk_rows

  var values: [Coordinate; bulk_rows] = [0; bulk_rows]
  for at in 0..bulk_rows {
    values[at] = field.combine(@wholes[at], @fractions[at], @ninth_places[at])
  }

  column.extend(values[..count])
}
