// A leaf page holds the whole hierarchy of a stretch that has no corner inside it. It starts with
// its *survey*, which is all that an exact view reads: a header, and then its points in order, each
// as the steps from the one before. Then come the stretch's choices, and its outlines.
import crc
import cpu/simd512
import ./geometry { Bounds, Coordinate, Point }
import ./grid { Grid }
import ./outline { Outlines }
import ./ranking { Stretch }
import ./sheet { Sheet, count_of }
import ./store { Damaged }

// The bytes in a count of steps.
pub type Width = Int where 1 <= it <= 8

pub fn width_for(longest: Int) -> Width { (u64(longest).bit_width() + 1).ceil_div(8) }

// A count is loaded and stored as eight bytes, so counts are stored in order, and the last one
// needs this much room after it.
pub const spare_bytes = 7

pub inline fn load_count(saved: [u8], at: Size, width: Width) -> Int {
  Int.wrap(saved.load_le64(at) <<% (64 - 8 * width)) >> (64 - 8 * width)
}

pub inline fn store_count(edit saved: [u8], at: Size, count: Int) {
  saved.store_le64(at, u64.wrap(count))
}

// The coordinate that's a count of steps from another, unless that's out of range.
pub inline fn stepped(from: Coordinate, count: Int, step: grid.Step) -> Coordinate? {
  Coordinate.of(try from.checked_add(try count.checked_mul(step)))
}

const header_size = 2

fn survey_size(inner_count: Size, width: Width) -> Size {
  header_size + 2 * width * inner_count + spare_bytes
}

// What a link says about a leaf, so that a view can read only a part of it.
pub data Summary { survey_size: u32, survey_checksum: u32, outlines: Outlines }
  where survey_size > 0

// A ranked sheet as a page.
pub data Encoded { saved: List<u8>, top: Point, bounds: Bounds, summary: Summary }

// Makes room for `more` bytes after the page.
pub fn encode(sheet: Sheet, more: Size = 0) -> Encoded {
  frame = grid.frame(sheet.xs, sheet.ys)
  (count, width) = (sheet.choices.size, width_for(frame.longest))
  size = survey_size(count, width)
  var saved = List<u8>()
  saved.reserve_exact(size + 2 * count + outline.room(sheet, frame) + more)
  saved.extend([u8(frame.grid.zeros), u8(width)])
  saved.grow_to(size, 0)
  put_steps(edit saved[header_size..], sheet.xs[..=count], sheet.ys[..=count], frame.grid, width)
  survey_checksum = crc.crc32c(0, saved)

  saved.put_le16s(sheet.choices, choice => choice)
  outlines = outline.append(edit saved, sheet, frame)
  Encoded {
    saved,
    top: sheet.point(count_of(sheet.choices[0])),
    bounds: frame.inside,
    summary: Summary { survey_size: u32(size), survey_checksum, outlines },
  }
}

simd fn put_steps(edit out: [u8], xs: [Coordinate], ys: [Coordinate], grid: Grid, width: Width) {
  require xs.size == ys.size, out.size >= 2 * width * (xs.size - 1) + spare_bytes

  simd512.enable()

  // Two bytes are usual, and that loop runs on vectors.
  if width == 2 {
    for at in 1..xs.size {
      east = u16.wrap(grid.count(xs[at] - xs[at - 1]))
      north = u16.wrap(grid.count(ys[at] - ys[at - 1]))
      out.store_le32(4 * (at - 1), u32(east) | (u32(north) << 16))
    }
  } else {
    for at in 1..xs.size {
      store_count(edit out, 2 * width * (at - 1), grid.count(xs[at] - xs[at - 1]))
      store_count(edit out, 2 * width * (at - 1) + width, grid.count(ys[at] - ys[at - 1]))
    }
  }
}

// A page that has been read, or its survey.
pub type Leaf {
  pub readonly stretch: Stretch,
  pub readonly saved: List<u8>,
  grid: Grid,
  width: Width,
}

pub fn Leaf.open(stretch: Stretch, take saved: List<u8>) -> Leaf? {
  zeros = try grid.Zeros.of(try saved.get(0))
  width = try Width.of(try saved.get(1))
  count = stretch.inner_count()
  if not (1 <= count <= sheet.max_inner_points) or saved.size < survey_size(count, width) {
    return none
  }

  Leaf { stretch, saved, grid: Grid { zeros }, width }
}

// Passes `f` the `count` points that follow `point`, which is `skipped` points from the stretch's
// first, with their positions among them.
pub inline fn Leaf.each_point(
  self,
  skipped: Size,
  point: Point,
  count: Size,
  f: fn(Size, Coordinate, Coordinate),
) {
  (width, step) = (@width, @grid.step())
  steps = @saved[header_size + 2 * width * skipped..]
  var x = point.x, y = point.y
  if width == 2 {
    pairs = steps[..4 * count]
    for at in 0..count {
      x = Coordinate.of(x + i16.wrap(pairs.load_le16(4 * at)) * step) else fail out_of_range()
      y = Coordinate.of(y + i16.wrap(pairs.load_le16(4 * at + 2)) * step) else fail out_of_range()
      f(at, x, y)
    }
  } else {
    for at in 0..count {
      x = stepped(x, load_count(steps, 2 * width * at, width), step) else fail out_of_range()
      y = stepped(y, load_count(steps, 2 * width * at + width, width), step)
        else fail out_of_range()
      f(at, x, y)
    }
  }
}

// Returns the last of the points that `each_point` would give, if it's quick to see that none of
// them, nor any segment between them, reaches the window.
pub simd fn Leaf.pass_by(self, skipped: Size, point: Point, count: Size, window: Bounds) -> Point? {
  require count <= 1 << 14

  simd512.enable()
  if @width != 2 { return none }

  // They can't get farther in a direction than all of their steps that way would take them.
  pairs = @saved[header_size + 4 * skipped..][..4 * count]
  var east: i32 = 0, west: i32 = 0, north: i32 = 0, south: i32 = 0
  for at in 0..count {
    pair = pairs.load_le32(4 * at)
    (dx, dy) = (i32(i16.wrap(pair)), i32.wrap(pair) >> 16)
    (east, west) = (east + max(dx, 0), west + min(dx, 0))
    (north, south) = (north + max(dy, 0), south + min(dy, 0))
  }

  step = @grid.step()
  if point.x + west * step <= window.east
      and window.west <= point.x + east * step
      and point.y + south * step <= window.north
      and window.south <= point.y + north * step {
    return none
  }

  Point {
    x: try Coordinate.of(point.x + (Int(east) + west) * step),
    y: try Coordinate.of(point.y + (Int(north) + south) * step),
  }
}

fn out_of_range() -> Damaged { Damaged { what: "a page has a point that's out of range" } }

// The sheet has room for `more` points.
pub fn Leaf.sheet(self, more: Size = 0) -> Sheet {
  count = @stretch.inner_count()
  var sheet = Sheet.starting(@stretch.first, count + 2 + more)
  sheet.xs.grow_by(count, 0)
  sheet.ys.grow_by(count, 0)
  @fill(edit sheet.xs[1..], edit sheet.ys[1..])
  sheet.push(@stretch.last.point)

  start = survey_size(count, @width)
  choices = @saved.slice(start, start + 2 * count)
    else fail Damaged { what: "a page lacks its splits" }
  sheet.choices = choices.load_le16s(choice => choice)
  sheet
}

fn Leaf.fill(self, edit xs: [Coordinate], edit ys: [Coordinate]) {
  require xs.size == ys.size

  @each_point(0, @stretch.first.point, xs.size, (at, x, y) => (xs[at], ys[at]) = (x, y))
}
