// A leaf page holds the whole hierarchy of a stretch that has no corner inside it. It starts with
// its *track*, which is all that an exact view reads: a header, and then its points in order, each
// as the steps from the one before. Then come the stretch's choices, and its outlines.
import crc
import cpu/simd512
import ./damage { Damaged }
import ./geometry { Bounds, Coordinate, Point }
import ./grid { Grid }
import ./outline { Outlines }
import ./ranking { Stretch }
import ./sheet { Sheet, count_of }

part lemmas/leaf

// The bytes in a count of steps.
pub type Width = Int where 1 <= it <= 8

pub fn width_for(longest: Int) -> Width {
  claim 0 <= longest < half_range(result)

  (u64(longest).bit_width() + 1).ceil_div(8)
}

pub spec fn half_range(width: Width) -> Int { 1 << (8 * width - 1) }

// The signed number that's in these bytes, with its lowest byte first.
pub spec fn count_at(saved: [u8], at: Int, width: Width) -> Int {
  opaque
  if at < 0 or at + width > saved.size { return 0 }

  number = little_endian(saved[at..at + width])
  if number < half_range(width) { number } else { number - 2 * half_range(width) }
}

// A count is loaded and stored as eight bytes, so counts are stored in order, and the last one
// needs this much room after it.
pub const spare_bytes = 7

pub inline fn load_count(saved: [u8], at: Size, width: Width) -> Int {
  claim result == count_at(saved, at, width)

  Int.wrap(saved.load_le64(at) <<% (64 - 8 * width)) >> (64 - 8 * width)
}

pub inline fn store_count(edit saved: [u8], at: Size, count: Int) {
  saved.store_le64(at, u64.wrap(count))
}

// The coordinate that's a count of steps from another, unless that's out of range.
pub inline fn stepped(from: Coordinate, count: Int, step: grid.Step) -> Coordinate? {
  claim if result is some(to) {
    to == from + count * step
  } else {
    (from + count * step).abs() > geometry.max_coordinate
  }

  Coordinate.of(try from.checked_add(try count.checked_mul(step)))
}

const header_size = 2

fn track_size(inner_count: Size, width: Width) -> Size {
  header_size + 2 * width * inner_count + spare_bytes
}

// Whether the counts before `end` are the steps between these points: east and then north for each.
spec fn has_steps(
  counts: [u8],
  width: Width,
  grid: Grid,
  xs: [Coordinate],
  ys: [Coordinate],
  end: Int,
) -> Bool {
  require end <= xs.size, end <= ys.size

  every at in 1..end {
    count_at(counts, 2 * width * (at - 1), width) * grid.step() == xs[at] - xs[at - 1]
      and count_at(counts, 2 * width * (at - 1) + width, width) * grid.step() == ys[at] - ys[at - 1]
  }
}

// What a link says about a leaf, so that a view can read only a part of it.
pub data Summary { track_size: u32, track_checksum: u32, outlines: Outlines } where track_size > 0

// A ranked sheet as a page.
pub data Encoded { saved: List<u8>, top: Point, bounds: Bounds, summary: Summary }

// Whether a page starts with the track of the points inside a sheet.
pub spec fn is_track_of(saved: [u8], sheet: Sheet) -> Bool {
  count = sheet.xs.size - 2
  count >= 1
    and sheet.ys.size == sheet.xs.size
    and saved.size >= header_size
    and saved[0] <= 9
    and 1 <= saved[1] <= 8
    and saved.size >= header_size + 2 * saved[1] * count + spare_bytes
    and has_steps(
      saved[header_size..],
      saved[1],
      Grid { zeros: saved[0] },
      sheet.xs,
      sheet.ys,
      count + 1,
    )
}

// Whether it has the sheet's choices too.
pub spec fn is_page_of(saved: [u8], sheet: Sheet) -> Bool {
  is_track_of(saved, sheet)
    and sheet.choices.size == sheet.xs.size - 2
    and has_choices(
      saved,
      header_size + 2 * saved[1] * sheet.choices.size + spare_bytes,
      sheet.choices,
    )
}

spec fn has_choices(saved: [u8], start: Int, choices: [u16]) -> Bool {
  0 <= start <= saved.size - 2 * choices.size
    and every at in 0..choices.size { saved.load_le16(start + 2 * at) == choices[at] }
}

// Makes room for `more` bytes after the page.
pub fn encode(sheet: Sheet, more: Size = 0) -> Encoded {
  require sheet.choices.size == sheet.size() - 2
  claim if succeeds { is_page_of(result.saved, sheet) }
  claim if succeeds {
    size = result.summary.track_size
    size <= result.saved.size and is_track_of(result.saved[..size], sheet)
  }

  claim if succeeds {
    every at in 1..sheet.size() - 1 { result.bounds.has(sheet.point(at)) }
  }

  frame = grid.frame(sheet.xs, sheet.ys)
  (count, width) = (sheet.choices.size, width_for(frame.longest))
  size = track_size(count, width)
  var saved = List<u8>()
  saved.reserve_exact(size + 2 * count + outline.room(sheet, frame) + more)
  saved.extend([u8(frame.grid.zeros), u8(width)])
  saved.grow_to(size, 0)
  proof {
    width_holds(frame.grid, sheet.xs, frame.longest, width)
    width_holds(frame.grid, sheet.ys, frame.longest, width)
  }

  put_steps(edit saved[header_size..], sheet.xs[..=count], sheet.ys[..=count], frame.grid, width)
  spec track = saved
  track_checksum = crc.crc32c(0, saved)

  saved.put_le16s(sheet.choices, choice => choice)
  outlines = outline.append(edit saved, sheet, frame)
  proof track_is_kept(track, saved, sheet)
  Encoded {
    saved,
    top: sheet.point(count_of(sheet.choices[0])),
    bounds: frame.inside,
    summary: Summary { track_size: u32(size), track_checksum, outlines },
  }
}

simd fn put_steps(edit out: [u8], xs: [Coordinate], ys: [Coordinate], grid: Grid, width: Width) {
  require xs.size == ys.size, out.size >= 2 * width * (xs.size - 1) + spare_bytes
  proved require xs.size > 0,
    grid.holds(xs, half_range(width) - 1),
    grid.holds(ys, half_range(width) - 1)
  claim has_steps(out, width, grid, xs, ys, xs.size)

  simd512.enable()

  // Two bytes are usual, and that loop runs on vectors.
  if width == 2 {
    for at in 1..xs.size {
      invariant has_steps(out, width, grid, xs, ys, at)

      spec before = out
      east = u16.wrap(grid.count(xs[at] - xs[at - 1]))
      north = u16.wrap(grid.count(ys[at] - ys[at - 1]))
      out.store_le32(4 * (at - 1), u32(east) | (u32(north) << 16))
      proof {
        stored_pair(out, 4 * (at - 1), grid, xs[at] - xs[at - 1], ys[at] - ys[at - 1])
        steps_are_kept(before, out, width, grid, xs, ys, at)
      }
    }
  } else {
    for at in 1..xs.size {
      spec before = out
      store_count(edit out, 2 * width * (at - 1), grid.count(xs[at] - xs[at - 1]))
      spec between = out
      proof stored_step(out, 2 * width * (at - 1), width, grid, xs[at] - xs[at - 1])
      store_count(edit out, 2 * width * (at - 1) + width, grid.count(ys[at] - ys[at - 1]))
      proof {
        stored_step(out, 2 * width * (at - 1) + width, width, grid, ys[at] - ys[at - 1])
        same_count(between, out, 2 * width * (at - 1), 2 * width * (at - 1), width)
        steps_are_kept(before, out, width, grid, xs, ys, at)
      }
    }
  }
}

// A page that has been read, or its track.
pub type Leaf {
  pub readonly stretch: Stretch,
  pub readonly saved: List<u8>,
  grid: Grid,
  width: Width,
}
  claim 1 <= @stretch.inner_count() <= sheet.max_inner_points
  claim @saved.size >= header_size + 2 * @width * @stretch.inner_count() + spare_bytes
  claim @saved[0] == @grid.zeros and @saved[1] == @width

// The steps east, for axis 0, or north, for axis 1, from the stretch's first point to another.
spec fn travel(counts: [u8], width: Width, axis: Int, at: Int) -> Int {
  decreases at

  if at <= 0 { return 0 }
  travel(counts, width, axis, at - 1) + count_at(counts, 2 * width * (at - 1) + axis * width, width)
}

// Whether the leaf has these coordinates `at` points after its stretch's first.
pub spec fn Leaf.has(self, at: Int, x: Int, y: Int) -> Bool { x == @x(at) and y == @y(at) }

pub spec fn Leaf.x(self, at: Int) -> Int {
  @stretch.first.point.x + travel(@saved[header_size..], @width, 0, at) * @grid.step()
}

pub spec fn Leaf.y(self, at: Int) -> Int {
  @stretch.first.point.y + travel(@saved[header_size..], @width, 1, at) * @grid.step()
}

pub spec fn is_sheet_for(stretch: Stretch, original: Sheet) -> Bool {
  (first, last, size) = (stretch.first, stretch.last, original.xs.size)
  3 <= size <= sheet.max_inner_points + 2
    and original.ys.size == size
    and original.first == first.number
    and last.number == first.number + size - 1
    and original.xs[0] == first.point.x
    and original.ys[0] == first.point.y
    and original.xs[size - 1] == last.point.x
    and original.ys[size - 1] == last.point.y
}

pub spec fn Leaf.has_points_of(self, original: Sheet) -> Bool {
  original.xs.size == original.ys.size
    and every at in 0..original.xs.size - 1 { @has(at, original.xs[at], original.ys[at]) }
}

pub fn Leaf.open(stretch: Stretch, take saved: List<u8>) -> Leaf? {
  claim if result is some(leaf) { leaf.stretch == stretch and leaf.saved == saved }

  // A track that was saved for this stretch opens, and has the sheet's points.
  claim every original: Sheet {
    if is_track_of(saved, original) and is_sheet_for(stretch, original) {
      result is some(leaf) and leaf.has_points_of(original)
    }
  }

  zeros = try grid.Zeros.of(try saved.get(0))
  width = try Width.of(try saved.get(1))
  count = stretch.inner_count()
  if not (1 <= count <= sheet.max_inner_points) or saved.size < track_size(count, width) {
    return none
  }

  Leaf { stretch, saved, grid: Grid { zeros }, width }
}

// Passes `f` the `count` points that follow `point`, which is `skipped` points from the stretch's
// first, with their positions among them.
pub inline fn Leaf.each_point(
  self,
  skipped: Size,
  point: Point,
  count: Size,
  f: fn(Int, Coordinate, Coordinate),
) {
  (width, step) = (@width, @grid.step())
  steps = @saved[header_size + 2 * width * skipped..]
  var x = point.x, y = point.y
  if width == 2 {
    pairs = steps[..4 * count]
    for at in 0..count {
      invariant if @has(skipped, point.x, point.y) { @has(skipped + at, x, y) }

      proof next_short_point(self, skipped, count, at)
      x = Coordinate.of(x + i16.wrap(pairs.load_le16(4 * at)) * step) else fail out_of_range()
      y = Coordinate.of(y + i16.wrap(pairs.load_le16(4 * at + 2)) * step) else fail out_of_range()
      f(at, x, y)
    }
  } else {
    for at in 0..count {
      invariant if @has(skipped, point.x, point.y) { @has(skipped + at, x, y) }

      proof next_point(self, skipped, at)
      x = stepped(x, load_count(steps, 2 * width * at, width), step) else fail out_of_range()
      y = stepped(y, load_count(steps, 2 * width * at + width, width), step)
        else fail out_of_range()
      f(at, x, y)
    }
  }
}

// Whether these points are all beyond one edge of the window, and so the segments between them too.
pub spec fn Leaf.stays_outside(self, window: Bounds, first: Int, last: Int) -> Bool {
  (every at in first..=last { @x(at) < window.west })
    or (every at in first..=last { @x(at) > window.east })
    or (every at in first..=last { @y(at) < window.south })
    or (every at in first..=last { @y(at) > window.north })
}

// Returns the last of the points that `each_point` would give, if it's quick to see that none of
// them, nor any segment between them, reaches the window.
pub simd fn Leaf.pass_by(self, skipped: Size, point: Point, count: Size, window: Bounds) -> Point? {
  require count <= 1 << 14
  claim if @has(skipped, point.x, point.y) and result is some(last) {
    @has(skipped + count, last.x, last.y)
      and not last.is_corner
      and @stays_outside(window, skipped, skipped + count)
  }

  simd512.enable()
  if @width != 2 { return none }

  // They can't get farther in a direction than all of their steps that way would take them.
  pairs = @saved[header_size + 4 * skipped..][..4 * count]
  var east: i32 = 0, west: i32 = 0, north: i32 = 0, south: i32 = 0
  for at in 0..count {
    invariant moves_within(@saved[header_size..], 0, skipped, skipped + at, west, east)
    invariant moves_within(@saved[header_size..], 1, skipped, skipped + at, south, north)

    pair = pairs.load_le32(4 * at)
    (dx, dy) = (i32(i16.wrap(pair)), i32.wrap(pair) >> 16)
    (east, west) = (east + max(dx, 0), west + min(dx, 0))
    (north, south) = (north + max(dy, 0), south + min(dy, 0))
  }

  step = @grid.step()
  proof if @has(skipped, point.x, point.y) {
    stays_within(self, skipped, skipped + count, west, east, south, north)
  }

  if point.x + west * step <= window.east
      and window.west <= point.x + east * step
      and point.y + south * step <= window.north
      and window.south <= point.y + north * step {
    return none
  }

  Point {
    x: try Coordinate.of(point.x + (Int(east) + west) * step),
    y: try Coordinate.of(point.y + (Int(north) + south) * step),
  }
}

fn out_of_range() -> Damaged { Damaged { what: "a page has a point that's out of range" } }

// The sheet has room for `more` points.
pub fn Leaf.sheet(self, more: Size = 0) -> Sheet {
  claim if succeeds { is_sheet_for(@stretch, result) and @has_points_of(result) }
  claim if succeeds { result.choices.size == @stretch.inner_count() }
  claim every original: Sheet {
    if is_page_of(@saved, original)
        and is_sheet_for(@stretch, original)
        and @has_points_of(original) {
      succeeds and result == original
    }
  }

  count = @stretch.inner_count()
  var sheet = Sheet.starting(@stretch.first, count + 2 + more)
  sheet.xs.grow_by(count, 0)
  sheet.ys.grow_by(count, 0)
  @fill(edit sheet.xs[1..], edit sheet.ys[1..])
  sheet.push(@stretch.last.point)

  start = track_size(count, @width)
  choices = @saved.slice(start, start + 2 * count)
    else fail Damaged { what: "a page lacks its splits" }
  sheet.choices = choices.load_le16s(choice => choice)
  sheet
}

fn Leaf.fill(self, edit xs: [Coordinate], edit ys: [Coordinate]) {
  require xs.size == ys.size
  claim if every at in 1..=xs.size { max(@x(at).abs(), @y(at).abs()) <= geometry.max_coordinate } {
    succeeds
  }

  claim if succeeds {
    every at in 0..xs.size { @has(at + 1, xs[at], ys[at]) }
  }

  @each_point(0, @stretch.first.point, xs.size, (at, x, y) => {
    invariant every done in 0..at { @has(done + 1, xs[done], ys[done]) }

    (xs[at], ys[at]) = (x, y)
  })
}

// A leaf gives back the points and the choices that went into it.
pub proof fn reads_back(stretch: Stretch, original: Sheet, more: Size) {
  require is_sheet_for(stretch, original), original.choices.size == original.size() - 2
  claim if encode(original, more) returns page { Leaf.open(stretch, page.saved) is not none }
  claim if encode(original, more) returns page
      and Leaf.open(stretch, page.saved) is some(leaf)
      and leaf.sheet(more) returns found {
    found == original
  }
}
