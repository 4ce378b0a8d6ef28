// A leaf's outlines are copies of its most important points, which let a coarse view skip the rest.
// Each point comes with its *reach*: the least squared distance of any split from the leaf's top
// down to its own. A view keeps just the points whose reach is beyond its tolerance.
import crc
import cursor { Cursor }
import masks
import cpu/simd512
import ./damage { Damaged }
import ./geometry { Point }
import ./grid { Frame, Grid, Zeros }
import ./leaf { Width, count_at, load_count, spare_bytes, stepped, store_count }
import ./ranking { Stretch, Vertex }
import ./scan { Bracket, Gauge }
import ./sheet { Sheet, Twig, checked_count }
import ./wire { Malformed }

part lemmas/outline

// The bits of a single float that isn't negative. They're in the same order as their values.
pub type Reach = u32

pub inline fn reach_of(squared_distance: F64) -> Reach { F32(squared_distance).bits() }

// Each outline has at most one in this many of the leaf's points. The first is kept in the leaf's
// link, and the others at the end of its page.
const shares = [256, 64, 8]

// An outline has every point whose reach is above its floor.
pub data Level { count: u16 = 0, floor: Reach, checksum: u32 = 0 }

pub data Outlines { zeros: Zeros, width: Width, levels: [Level; 3], first: List<u8> }

// An outline's bytes are a column of reaches, and then a row for each point in order: its place in
// the leaf, and its steps from the leaf's first point.
fn row_size(width: Width) -> Size { 2 + 2 * width }

fn size_for(count: Size, width: Width) -> Size {
  if count == 0 { 0 } else { count * (4 + row_size(width)) + spare_bytes }
}

pub fn Outlines.size(self, level: Size) -> Size { size_for(@levels[level].count, @width) }

// How far before the end of the page a level starts.
pub fn Outlines.distance_from_end(self, level: Size) -> Size {
  var distance: Size = 0
  for later in level..shares.size { distance += @size(later) }
  distance
}

// The most bytes that `append` adds.
pub fn room(sheet: Sheet, frame: Frame) -> Size {
  shares[1..].sum(share => size_for(sheet.choices.size / share, leaf.width_for(frame.spread)))
}

// Adds a ranked sheet's outlines to its page.
pub fn append(edit page: List<u8>, sheet: Sheet, frame: Frame) -> Outlines {
  claim (old page).is_prefix_of(page)

  (marks, levels) = most_important(sheet)
  var outlines = Outlines {
    zeros: frame.grid.zeros,
    width: leaf.width_for(frame.spread),
    levels,
    first: [],
  }

  for at, level in levels {
    edit out = if at == 0 { outlines.first } else { page }
    start = out.size
    out.grow_by(size_for(level.count, outlines.width), 0)
    put_marks(edit out[start..], sheet, marks[..level.count], frame.grid, outlines.width)
    outlines.levels[at].checksum = crc.crc32c(0, out[start..])
  }

  outlines
}

// A point of an outline, by its position in the leaf.
data Mark { split: u16, reach: Reach }

// The branches that are measured together, as a *group*, with vectors.
const lanes = 32

// A twig, with the position of its split.
data Bough { start: u16, end: u16, slot: u16, split: u16 }

// Takes splits in rounds. A round takes those with over half the greatest reach that's left, and
// measures their halves. Every level is the splits of as many rounds as fit in it, which are at the
// start of the list.
simd fn most_important(sheet: Sheet) -> (List<Mark>, [Level; 3]) {
  simd512.enable()
  var quotas = [Size(0); 3]
  for at, share in shares { quotas[at] = sheet.choices.size / share }
  room = (2 * quotas[2] + 1).round_up(lanes) + lanes

  // A branch that has been taken has a reach of zero here.
  var branches = List.filled(room, Bough { start: 0, end: 0, slot: 0, split: 0 })
  var reaches = List.filled(room, Reach(0)), marks = List<Mark>(), levels = [Level { floor: 0 }; 3]
  marks.reserve_exact(quotas[2])

  (branches[0], reaches[0]) = (bough_of(sheet, sheet.whole()), u32.max_value())
  var size: Size = 1, measured: Size = 0
  loop {
    measure(sheet, branches[measured..size], edit reaches[measured..])
    measured = size

    var floor: Reach = 0, count = 0
    padded = size.round_up(lanes)
    for reach in reaches[..padded] { floor = max(floor, reach) }
    for at, quota in quotas {
      if marks.size <= quota { levels[at] = Level { count: u16(marks.size), floor } }
    }

    // No tolerance is below 1.
    least = (F32.from_bits(floor) * 0.5).bits()
    for reach in reaches[..padded] { count += Int(reach > least) }
    if floor <= reach_of(0.25) or marks.size + count > quotas[2] { return (marks, levels) }

    for start in 0..measured by lanes {
      group = reaches[start..start + lanes]
      var mask = u64(masks.bitmask_x32(k => (group[k] > least) & (i32(k) < i32(measured - start))))
      while mask != 0 {
        at = start + masks.first_set_bit(mask)
        mask = masks.clear_first_set_bit(mask)
        (branch, reach) = (branches[at], replace(edit reaches[at], 0))
        marks.push(Mark { split: branch.split, reach })

        twig = Twig { start: branch.start, end: branch.end, slot: branch.slot }
        for half in [
          twig.before(branch.split - branch.start),
          twig.after(branch.split - branch.start),
        ] {
          if half.inner_count() == 0 { continue }
          (branches[size], reaches[size]) = (bough_of(sheet, half), reach)
          size += 1
        }
      }
    }
  }
}

inline fn bough_of(sheet: Sheet, twig: Twig) -> Bough {
  split = twig.start + checked_count(sheet.choices[twig.slot], twig.inner_count())
  Bough { start: u16(twig.start), end: u16(twig.end), slot: u16(twig.slot), split: u16(split) }
}

// Lowers each branch's reach from that of the split above it to its own.
simd fn measure(sheet: Sheet, branches: [Bough], edit reaches: [Reach]) {
  require sheet.xs.size == sheet.ys.size

  simd512.enable()
  (xs, ys) = (sheet.xs[..], sheet.ys[..])
  var us = [0; lanes], vs = [0; lanes], easts = [0; lanes], norths = [0; lanes]
  for start in 0..branches.size by lanes {
    count = min(branches.size - start, lanes)
    for k, branch in branches[start..start + count] {
      (x, y) = (xs[branch.start], ys[branch.start])
      (us[k], vs[k]) = (xs[branch.end] - x, ys[branch.end] - y)
      (easts[k], norths[k]) = (xs[branch.split] - x, ys[branch.split] - y)
    }

    edit group = reaches[start..start + lanes]
    for k in 0..lanes {
      distance = Gauge(us[k], vs[k]).squared_distance(easts[k], norths[k])
      group[k] = min(group[k], reach_of(distance))
    }
  }
}

simd fn put_marks(edit out: [u8], sheet: Sheet, marks: [Mark], grid: Grid, width: Width) {
  if marks.is_empty() { return }

  // A mark's row comes from counting the marks before it, in a set of their positions.
  var words = List.filled(sheet.size() / 64 + 1, u64(0)), earlier = List.filled(words.size, u16(0))
  for mark in marks { words[mark.split / 64] |= u64(1) << (mark.split % 64) }
  for at in 1..words.size {
    earlier[at] = earlier[at - 1] + u16(words[at - 1].count_ones())
  }

  var splits = List.filled(marks.size, u16(0))
  for mark in marks {
    below = words[mark.split / 64] & ((u64(1) << (mark.split % 64)) - 1)
    row = Int(earlier[mark.split / 64]) + below.count_ones()
    out.store_le32(4 * row, mark.reach)
    splits[row] = mark.split
  }

  origin = sheet.point(0)
  for row, split in splits {
    at = 4 * marks.size + row * row_size(width)
    out.store_le16(at, split)
    store_count(edit out, at + 2, grid.count(sheet.xs[split] - origin.x))
    store_count(edit out, at + 2 + width, grid.count(sheet.ys[split] - origin.y))
  }
}

// The smallest level that has every point that a view may keep.
pub fn Outlines.level_for(self, bracket: Bracket) -> Size? {
  claim if result is some(level) {
    level < 3 and not (bracket.near < 0.0) and @levels[level].floor <= reach_of(bracket.near)
  }

  if bracket.near < 0.0 { return none }
  @levels.find_where(level => level.floor <= reach_of(bracket.near))
}

// Whether a row of an outline with `count` rows has this vertex.
spec fn Outlines.has_row(
  self,
  count: Int,
  saved: [u8],
  first: Vertex,
  row: Int,
  vertex: Vertex,
) -> Bool {
  opaque
  at = 4 * count + row * (2 + 2 * @width)
  step = Grid { zeros: @zeros }.step()
  0 <= at <= saved.size - 2
    and vertex.number == first.number + saved.load_le16(at)
    and vertex.point.x == first.point.x + count_at(saved, at + 2, @width) * step
    and vertex.point.y == first.point.y + count_at(saved, at + 2 + @width, @width) * step
    and not vertex.point.is_corner
}

// Whether these are the vertices, among the first `rows`, whose reach is above `least`.
pub spec fn Outlines.are_above(
  self,
  count: Int,
  saved: [u8],
  first: Vertex,
  least: Int,
  rows: Int,
  vertices: [Vertex],
) -> Bool {
  decreases rows

  if rows <= 0 { return vertices.size == 0 }
  if not is_above(saved, rows - 1, least) {
    return @are_above(count, saved, first, least, rows - 1, vertices)
  }

  last = vertices.last() else return false
  @has_row(count, saved, first, rows - 1, last)
    and @are_above(count, saved, first, least, rows - 1, vertices[..vertices.size - 1])
}

spec fn is_above(saved: [u8], row: Int, least: Int) -> Bool {
  0 <= 4 * row <= saved.size - 4 and saved.load_le32(4 * row) > least
}

// Adds the points inside the stretch that a view keeps, from a level's bytes. Returns false if one
// is too near the tolerance to tell.
pub simd fn Outlines.select(
  self,
  level: Size,
  saved: [u8],
  stretch: Stretch,
  bracket: Bracket,
  edit kept: List<Vertex>,
) -> Bool {
  proved require kept.is_empty()
  claim if succeeds and result {
    rows = @levels[level].count
    @are_above(rows, saved, stretch.first, reach_of(bracket.near), rows, kept)
  }

  simd512.enable()
  if saved.size != @size(level) { fail bad_outline() }

  (near, far) = (reach_of(bracket.near), reach_of(bracket.far))
  (count, width, step) = (Int(@levels[level].count), @width, Grid { zeros: @zeros }.step())
  (reaches, rows) = (saved[..4 * count], saved[4 * count..])
  first = stretch.first
  var start: Size = 0
  while start < count {
    invariant @are_above(count, saved, first, near, min(start, count), kept)

    // The last group is filled out with reaches of zero.
    var group = [Reach(0); 64]
    end = min(start + 64, count)
    for k in 0..end - start { group[k] = reaches.load_le32(4 * (start + k)) }

    var mask = masks.bitmask_x64(k => group[k] > near)
    if mask != masks.bitmask_x64(k => group[k] > far) { return false }

    spec var done = start
    while mask != 0 {
      invariant every k in 0..64 {
        has_bit(mask, k) == (done <= start + k < end and is_above(saved, start + k, near))
      }

      spec next = start + masks.first_set_bit(mask)
      proof pass_rows(self, count, saved, first, near, done, next, kept)
      row = rows[(start + masks.first_set_bit(mask)) * row_size(width)..]
      x = stepped(first.point.x, load_count(row, 2, width), step) else fail bad_outline()
      y = stepped(first.point.y, load_count(row, 2 + width, width), step) else fail bad_outline()
      kept.push(Vertex { number: first.number + row.load_le16(0), point: Point { x, y } })
      proof take_row(self, count, saved, first, next, kept[kept.size - 1])
      spec done = next + 1
      mask = masks.clear_first_set_bit(mask)
    }

    proof pass_rows(self, count, saved, first, near, done, end, kept)
    start += 64
  }

  true
}

fn bad_outline() -> Damaged { Damaged { what: "an outline doesn't fit its page" } }

pub fn Outlines.put(self, edit out: List<u8>) {
  out.extend([u8(@zeros), u8(@width)])
  for level in @levels {
    out.put_le16(level.count)
    out.put_le32(level.floor)
    out.put_le32(level.checksum)
  }

  cursor.put_length_prefixed(edit out, @first)
}

pub fn read(edit input: Cursor) -> Outlines {
  zeros = Zeros.of(input.u8()) else fail Malformed {}
  width = Width.of(input.u8()) else fail Malformed {}
  var levels = [Level { floor: 0 }; 3]
  for edit level in levels {
    level = Level { count: input.le16(), floor: input.le32(), checksum: input.le32() }
  }

  Outlines { zeros, width, levels, first: copy input.length_prefixed() }
}
