// A leaf's outlines are copies of its most important points, which let a coarse view skip the rest.
// Each point comes with its *reach*: the least squared distance of any split from the leaf's top
// down to its own. A view keeps just the points whose reach is beyond its tolerance.
import arrays
import crc
import cursor { Cursor }
import cpu/simd512
import ./geometry { Point }
import ./grid { Frame, Grid, Zeros }
import ./leaf { Width, load_count, spare_bytes, stepped, store_count }
import ./ranking { Stretch, Vertex }
import ./scan { Bracket, Gauge }
import ./sheet { Sheet, Twig, checked_count }
import ./store { Damaged }
import ./wire { Malformed }

// The bits of a single float that isn't negative. They're in the same order as their values.
pub type Reach = u32

inline fn reach_of(squared_distance: F64) -> Reach { F32(squared_distance).bits() }

// Each outline has at most one in this many of the leaf's points. The first is kept in the leaf's
// link, and the others at the end of its page.
const shares = [256, 64, 8]

// An outline has every point whose reach is above its floor.
pub data Level { count: u16 = 0, floor: Reach, checksum: u32 = 0 }

pub data Outlines { zeros: Zeros, width: Width, levels: [Level; 3], first: List<u8> }

// An outline's bytes are a column of reaches, and then a row for each point in order: its place in
// the leaf, and its steps from the leaf's first point.
fn row_size(width: Width) -> Size { 2 + 2 * width }

fn size_for(count: Size, width: Width) -> Size {
  if count == 0 { 0 } else { count * (4 + row_size(width)) + spare_bytes }
}

pub fn Outlines.size(self, level: Size) -> Size { size_for(@levels[level].count, @width) }

// How far before the end of the page a level starts.
pub fn Outlines.distance_from_end(self, level: Size) -> Size {
  var distance: Size = 0
  for later in level..shares.size { distance += @size(later) }
  distance
}

// The most bytes that `append` adds.
pub fn room(sheet: Sheet, frame: Frame) -> Size {
  shares[1..].sum(share => size_for(sheet.choices.size / share, leaf.width_for(frame.reach)))
}

// Adds a ranked sheet's outlines to its page.
pub fn append(edit page: List<u8>, sheet: Sheet, frame: Frame) -> Outlines {
  (marks, levels) = most_important(sheet)
  var outlines = Outlines {
    zeros: frame.grid.zeros,
    width: leaf.width_for(frame.reach),
    levels,
    first: [],
  }

  for at, level in levels {
    edit out = if at == 0 { outlines.first } else { page }
    start = out.size
    out.grow_by(size_for(level.count, outlines.width), 0)
    put_marks(edit out[start..], sheet, marks[..level.count], frame.grid, outlines.width)
    outlines.levels[at].checksum = crc.crc32c(0, out[start..])
  }

  outlines
}

// A branch, with the position and the reach of its split.
data Mark { start: u16, end: u16, slot: u16, split: u16, reach: Reach }

inline fn Mark.new(sheet: Sheet, twig: Twig, above: Reach) -> Mark {
  split = twig.start + checked_count(sheet.choices[twig.slot], twig.inner_count())
  distance = Gauge(sheet.shortcut(twig)).squared_distance(sheet.xs[split], sheet.ys[split])
  Mark {
    start: u16(twig.start),
    end: u16(twig.end),
    slot: u16(twig.slot),
    split: u16(split),
    reach: min(reach_of(distance), above),
  }
}

// Takes splits in rounds, each with half the reach of the last. Every level is then the splits of
// as many rounds as fit in it, which are at the start of the list.
simd fn most_important(sheet: Sheet) -> (List<Mark>, [Level; 3]) {
  top = Mark(sheet, sheet.whole(), u32.max_value())
  quotas = arrays.map(shares, share => sheet.choices.size / share)
  var levels = [Level { floor: top.reach }; 3]

  // A mark is stored in both lists, and counted in one, which avoids a branch.
  var taken = List.filled(2 * quotas[2] + 4, top), waiting = List.filled(quotas[2] + 4, top)
  var count: Size = 0, left: Size = 1, floor = top.reach

  // No tolerance is below 1.
  while floor > reach_of(0.25) {
    bar = F32.from_bits(floor) * 0.5
    (least, before, done) = (bar.bits(), left, count)
    (left, floor) = (0, 0)
    for at in 0..before {
      mark = waiting[at]
      sort_mark(mark, least, edit taken, edit count, edit waiting, edit left, edit floor)
    }

    var next = done
    while next < count and count <= quotas[2] {
      mark = taken[next]
      twig = Twig { start: mark.start, end: mark.end, slot: mark.slot }
      (earlier, later) =
        (twig.before(Int(mark.split) - mark.start), twig.after(Int(mark.split) - mark.start))
      if earlier.inner_count() > 0 {
        sort_mark(
          Mark(sheet, earlier, mark.reach),
          least,
          edit taken,
          edit count,
          edit waiting,
          edit left,
          edit floor,
        )
      }

      if later.inner_count() > 0 {
        sort_mark(
          Mark(sheet, later, mark.reach),
          least,
          edit taken,
          edit count,
          edit waiting,
          edit left,
          edit floor,
        )
      }

      next += 1
    }

    if count > quotas[2] { break }
    for at, quota in quotas {
      if count <= quota { levels[at] = Level { count: u16(count), floor } }
    }
  }

  (taken, levels)
}

inline fn sort_mark(
  mark: Mark,
  least: Reach,
  edit taken: [Mark],
  edit count: Size,
  edit waiting: [Mark],
  edit left: Size,
  edit floor: Reach,
) {
  is_taken = mark.reach > least
  (taken[count], waiting[left]) = (mark, mark)
  count += Int(is_taken)
  left += Int(not is_taken)
  floor = max(floor, mark.reach * u32(not is_taken))
}

simd fn put_marks(edit out: [u8], sheet: Sheet, marks: [Mark], grid: Grid, width: Width) {
  if marks.is_empty() { return }

  // A mark's row comes from counting the marks before it, in a set of their positions.
  var words = List.filled(sheet.size() / 64 + 1, u64(0)), earlier = List.filled(words.size, u16(0))
  for mark in marks { words[mark.split / 64] |= u64(1) << (mark.split % 64) }
  for at in 1..words.size {
    earlier[at] = earlier[at - 1] + u16(words[at - 1].count_ones())
  }

  var splits = List.filled(marks.size, u16(0))
  for mark in marks {
    below = words[mark.split / 64] & ((u64(1) << (mark.split % 64)) - 1)
    row = Int(earlier[mark.split / 64]) + below.count_ones()
    out.store_le32(4 * row, mark.reach)
    splits[row] = mark.split
  }

  origin = sheet.point(0)
  for row, split in splits {
    at = 4 * marks.size + row * row_size(width)
    out.store_le16(at, split)
    store_count(edit out, at + 2, width, grid.count(sheet.xs[split] - origin.x))
    store_count(edit out, at + 2 + width, width, grid.count(sheet.ys[split] - origin.y))
  }
}

// The smallest level that has every point that a view may keep.
pub fn Outlines.level_for(self, bracket: Bracket) -> Size? {
  if bracket.near < 0.0 { return none }
  @levels.find_where(level => level.floor <= reach_of(bracket.near))
}

// Adds the points inside the stretch that a view keeps, from a level's bytes. Returns false if one
// is too near the tolerance to tell.
pub simd fn Outlines.select(
  self,
  level: Size,
  saved: [u8],
  stretch: Stretch,
  bracket: Bracket,
  edit kept: List<Vertex>,
) -> Bool {
  simd512.enable()
  if saved.size != @size(level) { fail bad_outline() }

  (near, far) = (reach_of(bracket.near), reach_of(bracket.far))
  (count, width, step) = (Int(@levels[level].count), @width, Grid { zeros: @zeros }.step())
  (reaches, rows) = (saved[..4 * count], saved[4 * count..])
  var found = List<u32>()
  for row in 0..count {
    if reaches.load_le32(4 * row) > near { found.push(u32(row)) }
  }

  first = stretch.first
  for row in found {
    if reaches.load_le32(4 * Int(row)) <= far { return false }

    at = Int(row) * row_size(width)
    x = stepped(first.point.x, load_count(rows, at + 2, width), step) else fail bad_outline()
    y = stepped(first.point.y, load_count(rows, at + 2 + width, width), step)
      else fail bad_outline()
    kept.push(Vertex { number: first.number + rows.load_le16(at), point: Point { x, y } })
  }

  true
}

fn bad_outline() -> Damaged { Damaged { what: "an outline doesn't fit its page" } }

pub fn Outlines.put(self, edit out: List<u8>) {
  out.extend([u8(@zeros), u8(@width)])
  for level in @levels {
    out.put_le16(level.count)
    out.put_le32(level.floor)
    out.put_le32(level.checksum)
  }

  cursor.put_length_prefixed(edit out, @first)
}

pub fn read(edit input: Cursor) -> Outlines {
  zeros = Zeros.of(input.u8()) else fail Malformed {}
  width = Width.of(input.u8()) else fail Malformed {}
  var levels = [Level { floor: 0 }; 3]
  for edit level in levels {
    level = Level { count: input.le16(), floor: input.le32(), checksum: input.le32() }
  }

  Outlines { zeros, width, levels, first: copy input.length_prefixed() }
}
