// A leaf page holds the whole hierarchy of a stretch that has no corner inside it. After a header
// it has the stretch's choices, and then its points in order, each as the steps from the one
// before.
import cpu/simd512
import ./geometry { Coordinate, Point }
import ./grid { Frame, Grid }
import ./ranking { Stretch }
import ./sheet { Sheet }
import ./store { Damaged }

// The bytes in a count of steps.
pub type Width = Int where 1 <= it <= 8

pub fn width_for(longest: Int) -> Width { (u64(longest).bit_width() + 1).ceil_div(8) }

// A count is loaded and stored as eight bytes, so counts are stored in order, and the last one
// needs this much room after it.
pub const spare_bytes = 7

pub inline fn load_count(saved: [u8], at: Size, width: Width) -> Int {
  Int.wrap(saved.load_le64(at) <<% (64 - 8 * width)) >> (64 - 8 * width)
}

pub inline fn store_count(edit saved: [u8], at: Size, count: Int) {
  saved.store_le64(at, u64.wrap(count))
}

// The coordinate that's a count of steps from another, unless that's out of range.
pub inline fn stepped(from: Coordinate, count: Int, step: grid.Step) -> Coordinate? {
  Coordinate.of(try from.checked_add(try count.checked_mul(step)))
}

const header_size = 2

fn steps_start(inner_count: Size) -> Size { header_size + 2 * inner_count }

fn size_for(inner_count: Size, width: Width) -> Size {
  steps_start(inner_count) + 2 * width * inner_count + spare_bytes
}

// Makes room for `more` bytes after the page.
pub fn encode(sheet: Sheet, frame: Frame, more: Size = 0) -> List<u8> {
  (count, width) = (sheet.choices.size, width_for(frame.longest))
  var saved = List<u8>()
  saved.reserve_exact(size_for(count, width) + more)
  saved.extend([u8(frame.grid.zeros), u8(width)])
  saved.put_le16s(sheet.choices, choice => choice)
  saved.grow_to(size_for(count, width), 0)
  put_steps(
    edit saved[steps_start(count)..],
    sheet.xs[..=count],
    sheet.ys[..=count],
    frame.grid,
    width,
  )
  saved
}

simd fn put_steps(edit out: [u8], xs: [Coordinate], ys: [Coordinate], grid: Grid, width: Width) {
  require xs.size == ys.size, out.size >= 2 * width * (xs.size - 1) + spare_bytes

  simd512.enable()

  // Two bytes are usual, and that loop runs on vectors.
  if width == 2 {
    for at in 1..xs.size {
      east = u16.wrap(grid.count(xs[at] - xs[at - 1]))
      north = u16.wrap(grid.count(ys[at] - ys[at - 1]))
      out.store_le32(4 * (at - 1), u32(east) | (u32(north) << 16))
    }
  } else {
    for at in 1..xs.size {
      store_count(edit out, 2 * width * (at - 1), grid.count(xs[at] - xs[at - 1]))
      store_count(edit out, 2 * width * (at - 1) + width, grid.count(ys[at] - ys[at - 1]))
    }
  }
}

// A page that has been read, and is long enough for its stretch.
pub type Leaf {
  pub readonly stretch: Stretch,
  pub readonly saved: List<u8>,
  grid: Grid,
  width: Width,
}

pub fn Leaf.open(stretch: Stretch, take saved: List<u8>) -> Leaf? {
  zeros = try grid.Zeros.of(try saved.get(0))
  width = try Width.of(try saved.get(1))
  count = stretch.inner_count()
  if not (1 <= count <= sheet.max_inner_points) or saved.size < size_for(count, width) {
    return none
  }

  Leaf { stretch, saved, grid: Grid { zeros }, width }
}

// Passes `f` the `count` points that follow `point`, which is `skipped` points from the stretch's
// first, with their positions among them.
pub inline fn Leaf.each_point(
  self,
  skipped: Size,
  point: Point,
  count: Size,
  f: fn(Size, Coordinate, Coordinate),
) {
  (width, step) = (@width, @grid.step())
  steps = @saved[steps_start(@stretch.inner_count()) + 2 * width * skipped..]
  var x = point.x, y = point.y
  if width == 2 {
    pairs = steps[..4 * count]
    for at in 0..count {
      x = Coordinate.of(x + i16.wrap(pairs.load_le16(4 * at)) * step) else fail out_of_range()
      y = Coordinate.of(y + i16.wrap(pairs.load_le16(4 * at + 2)) * step) else fail out_of_range()
      f(at, x, y)
    }
  } else {
    for at in 0..count {
      x = stepped(x, load_count(steps, 2 * width * at, width), step) else fail out_of_range()
      y = stepped(y, load_count(steps, 2 * width * at + width, width), step)
        else fail out_of_range()
      f(at, x, y)
    }
  }
}

fn out_of_range() -> Damaged { Damaged { what: "a page has a point that's out of range" } }

// The sheet has room for `more` points.
pub fn Leaf.sheet(self, more: Size = 0) -> Sheet {
  count = @stretch.inner_count()
  var sheet = Sheet.starting(@stretch.first, count + 2 + more)
  sheet.xs.grow_by(count, 0)
  sheet.ys.grow_by(count, 0)
  @fill(edit sheet.xs[1..], edit sheet.ys[1..])
  sheet.push(@stretch.last.point)
  sheet.choices = @saved[header_size..steps_start(count)].load_le16s(choice => choice)
  sheet
}

fn Leaf.fill(self, edit xs: [Coordinate], edit ys: [Coordinate]) {
  require xs.size == ys.size

  @each_point(0, @stretch.first.point, xs.size, (at, x, y) => (xs[at], ys[at]) = (x, y))
}
