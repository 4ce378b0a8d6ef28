// Keeps track of which blocks of the page file are free.
import bytes { Bytes }

// The blocks from `start` up to, but not including, `end`.
pub data Extent { start: Size, end: Size } where start < end

// The holes are free, and so is every block from `end` on.
pub type Space { pub readonly holes: List<Extent> = [], pub readonly end: Size = 0 }
  claim every i in 0..@holes.size { @holes[i].end < @end }
  claim every i in 1..@holes.size { @holes[i - 1].end < @holes[i].start }

pub Space is Bytes

pub spec fn Extent.has(self, block: Int) -> Bool { @start <= block < @end }

pub spec fn Space.is_free(self, block: Int) -> Bool {
  block >= @end or any i in 0..@holes.size { @holes[i].has(block) }
}

pub fn Space.new() -> Space { Space {} }

// Returns none unless the holes are in order, with a used block after each.
pub fn Space.with_holes(take holes: List<Extent>, end: Size) -> Space? {
  if any i in 0..holes.size { holes[i].end >= end } { return none }
  if any i in 1..holes.size { holes[i - 1].end >= holes[i].start } { return none }
  Space { holes, end }
}

pub fn Space.hole_blocks(self) -> Int { @holes.sum(hole => hole.end - hole.start) }

// It only uses a hole if that leaves at least `spare` blocks in the holes as a whole.
pub fn Space.allocate(edit self, blocks: Size, spare: Size = 0) -> Extent {
  require blocks > 0
  claim result.end - result.start == blocks

  // A page is only given free blocks, which then stop being free.
  claim every block in result.start..result.end { (old self).is_free(block) }
  claim every block: Int {
    @is_free(block) == ((old self).is_free(block) and not result.has(block))
  }

  // The file never grows past a hole that would do, unless the holes add up to little.
  claim if @end != old @end and (old self).hole_blocks() >= blocks + spare {
    every hole in old @holes { hole.end - hole.start < blocks }
  }

  // Small pages would otherwise eat into the holes that large ones need.
  fit = if @hole_blocks() >= blocks + spare { smallest_fit(@holes, blocks) } else { none }
  at = fit else {
    @end += blocks
    return Extent { start: @end - blocks, end: @end }
  }

  hole = @holes[at]
  taken = Extent { start: hole.start, end: hole.start + blocks }
  if taken == hole {
    _ = @holes.remove(at)
  } else {
    @holes[at] = Extent { start: taken.end, end: hole.end }
  }

  taken
}

fn smallest_fit(holes: [Extent], blocks: Size) -> Size? {
  claim if result is some(at) {
    at < holes.size and holes[at].end - holes[at].start >= blocks
  } else {
    every hole in holes { hole.end - hole.start < blocks }
  }

  var best: Size? = none, best_size = Int.max_value()
  for at, hole in holes {
    invariant if best is some(found) {
      found < at and holes[found].end - holes[found].start >= blocks
    } else {
      best_size == Int.max_value() and every each in holes[..at] { each.end - each.start < blocks }
    }

    size = hole.end - hole.start
    if size == blocks { return at }
    if blocks < size < best_size { (best, best_size) = (at, size) }
  }

  best
}

// Frees blocks that are in use, and joins them to any free blocks beside them.
pub fn Space.release(edit self, extent: Extent) {
  // No other block becomes free, and none is lost.
  claim every block: Int {
    @is_free(block) == ((old self).is_free(block) or extent.has(block))
  }

  // It doesn't return if one of them was free already.
  claim every block in extent.start..extent.end { not (old self).is_free(block) }

  prove every i in 0..@holes.size {
    every j in 0..i { @holes[j].end < @holes[i].start }
  }

  var at = @holes.partition_point(hole => hole.end <= extent.start)
  free_until = if at > 0 { @holes[at - 1].end } else { 0 }
  free_from = if at < @holes.size { @holes[at].start } else { @end }
  if extent.start < free_until or extent.end > free_from { panic("a block was freed twice") }

  var hole = extent
  if at < @holes.size and free_from == extent.end { hole.end = @holes.remove(at).end }
  if at > 0 and free_until == extent.start {
    at -= 1
    hole.start = @holes.remove(at).start
  }

  if hole.end == @end { @end = hole.start } else { @holes.insert(at, hole) }
}
