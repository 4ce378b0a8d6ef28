part of leaf

proof fn same_count(a: [u8], b: [u8], in_a: Int, in_b: Int, width: Width) {
  require 0 <= in_a <= a.size - width, 0 <= in_b <= b.size - width
  require every k in 0..width { a[in_a + k] == b[in_b + k] }
  claim count_at(a, in_a, width) == count_at(b, in_b, width)
}

proof fn small_step(grid: Grid, length: Int, most: Int) {
  require Int.min_value() <= length <= Int.max_value(), grid.spans(length, most)
  claim grid.count(length) * grid.step() == length, grid.count(length).abs() <= most
}

proof fn stored_count(saved: [u8], at: Size, width: Width, count: Int) {
  require at + 8 <= saved.size,
    count.abs() < half_range(width),
    saved.load_le64(at) == u64.wrap(count)
  claim count_at(saved, at, width) == count
}

proof fn stored_step(saved: [u8], at: Size, width: Width, grid: Grid, length: Int) {
  require at + 8 <= saved.size,
    Int.min_value() <= length <= Int.max_value(),
    grid.spans(length, half_range(width) - 1)
  require saved.load_le64(at) == u64.wrap(grid.count(length))
  claim count_at(saved, at, width) * grid.step() == length

  stored_count(saved, at, width, grid.count(length))
}

proof fn stored_pair(saved: [u8], at: Size, grid: Grid, east: Int, north: Int) {
  require at + 4 <= saved.size,
    Int.min_value() <= east <= Int.max_value(),
    Int.min_value() <= north <= Int.max_value()
  require grid.spans(east, half_range(2) - 1), grid.spans(north, half_range(2) - 1)
  require saved.load_le32(at)
    == u32(u16.wrap(grid.count(east))) | (u32(u16.wrap(grid.count(north))) << 16)
  claim count_at(saved, at, 2) * grid.step() == east,
    count_at(saved, at + 2, 2) * grid.step() == north

  small_step(grid, east, half_range(2) - 1)
  small_step(grid, north, half_range(2) - 1)
  prove count_at(saved, at, 2) == grid.count(east), count_at(saved, at + 2, 2) == grid.count(north)
}

proof fn steps_are_kept(
  before: [u8],
  after: [u8],
  width: Width,
  grid: Grid,
  xs: [Coordinate],
  ys: [Coordinate],
  end: Int,
) {
  require 1 <= end <= xs.size, end <= ys.size, has_steps(before, width, grid, xs, ys, end)

  spec size = 2 * width * (end - 1)

  require size <= before.size, size <= after.size, every at in 0..size { before[at] == after[at] }

  claim has_steps(after, width, grid, xs, ys, end)
}

proof fn next_point(leaf: Leaf, skipped: Size, at: Size) {
  spec (width, step) = (leaf.width, leaf.grid.step())

  require header_size + 2 * width * skipped <= leaf.saved.size

  spec steps = leaf.saved[header_size + 2 * width * skipped..]
  claim leaf.x(skipped + at + 1)
    == leaf.x(skipped + at) + count_at(steps, 2 * width * at, width) * step
  claim leaf.y(skipped + at + 1)
    == leaf.y(skipped + at) + count_at(steps, 2 * width * at + width, width) * step
}

proof fn next_short_point(leaf: Leaf, skipped: Size, count: Size, at: Size) {
  require leaf.width == 2, at < count, header_size + 4 * (skipped + count) <= leaf.saved.size

  spec pairs = leaf.saved[header_size + 4 * skipped..][..4 * count]
  spec step = leaf.grid.step()
  claim leaf.x(skipped + at + 1) == leaf.x(skipped + at) + i16.wrap(pairs.load_le16(4 * at)) * step
  claim leaf.y(skipped + at + 1)
    == leaf.y(skipped + at) + i16.wrap(pairs.load_le16(4 * at + 2)) * step

  next_point(leaf, skipped, at)
}

// `back` and `forth` add up the steps each way along an axis, from point `first` to point `last`.
spec fn moves_within(
  counts: [u8],
  axis: Int,
  first: Int,
  last: Int,
  back: Int,
  forth: Int,
) -> Bool {
  start = travel(counts, 2, axis, first)
  travel(counts, 2, axis, last) == start + back + forth
    and every at in first..=last { start + back <= travel(counts, 2, axis, at) <= start + forth }
}

proof fn stays_within(
  leaf: Leaf,
  first: Int,
  last: Int,
  west: Int,
  east: Int,
  south: Int,
  north: Int,
) {
  spec (counts, step) = (leaf.saved[header_size..], leaf.grid.step())

  require leaf.width == 2
  require moves_within(counts, 0, first, last, west, east),
    moves_within(counts, 1, first, last, south, north)

  claim leaf.has(last, leaf.x(first) + (east + west) * step, leaf.y(first) + (north + south) * step)
  claim every at in first..=last {
    leaf.x(first) + west * step <= leaf.x(at) <= leaf.x(first) + east * step
  }

  claim every at in first..=last {
    leaf.y(first) + south * step <= leaf.y(at) <= leaf.y(first) + north * step
  }
}

proof fn width_holds(grid: Grid, values: [Coordinate], longest: Int, width: Width) {
  require values.size > 0, grid.holds(values, longest), longest < half_range(width)
  claim grid.holds(values[..values.size - 1], half_range(width) - 1)
}

proof fn track_is_kept(track: [u8], saved: [u8], original: Sheet) {
  require is_track_of(track, original), track.is_prefix_of(saved)
  claim is_track_of(saved, original)
}
