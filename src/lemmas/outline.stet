part of outline

proof fn pass_rows(
  outlines: Outlines,
  count: Int,
  saved: [u8],
  first: Vertex,
  least: Int,
  start: Int,
  end: Int,
  vertices: [Vertex],
) {
  require 0 <= start <= end, outlines.are_above(count, saved, first, least, start, vertices)
  require every row in start..end { not is_above(saved, row, least) }
  decreases end
  claim outlines.are_above(count, saved, first, least, end, vertices)

  if start < end {
    pass_rows(outlines, count, saved, first, least, start, end - 1, vertices)
  }
}

proof fn take_row(
  outlines: Outlines,
  count: Size,
  saved: [u8],
  first: Vertex,
  row: Size,
  vertex: Vertex,
) {
  spec (width, step) = (outlines.width, Grid { zeros: outlines.zeros }.step())
  spec at = 4 * count + row * (2 + 2 * width)

  require at + 2 <= saved.size

  spec rest = saved[4 * count..][row * (2 + 2 * width)..]

  require vertex.number == first.number + rest.load_le16(0), not vertex.point.is_corner
  require vertex.point.x == first.point.x + count_at(rest, 2, width) * step
  require vertex.point.y == first.point.y + count_at(rest, 2 + width, width) * step

  claim outlines.has_row(count, saved, first, row, vertex)
}
