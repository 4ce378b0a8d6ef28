part of excerpt

// Whether each search so far has found a point of the line that nothing in its stretch outranks.
// That's only tested, since a search reads pages as it goes.
pub spec fn searches_agree(surveyed: [Point]) -> Bool {
  every find_top(stretch: stretch) returned top {
    is_on(surveyed, top)
      and stretch.first.number < top.number < stretch.last.number
      and is_top(surveyed, stretch, top.point)
  }
}

// Whether the sections run from point `start` to point `end`.
spec fn are_parts(surveyed: [Point], parts: [Section], start: Int, end: Int) -> Bool {
  part = parts.last() else return start == end
  part.stretch.last.number == end
    and is_branch_of(surveyed, part.stretch, part.branch)
    and are_parts(surveyed, parts[..parts.size - 1], start, part.stretch.first.number)
}

// Whether the stretches, from the last back, run from one vertex to the other.
spec fn are_next_stretches(
  surveyed: [Point],
  pending: [Stretch],
  from: Vertex,
  to: Vertex,
) -> Bool {
  stretch = pending.last() else return from == to
  stretch.first == from
    and is_stretch_of(surveyed, stretch)
    and are_next_stretches(surveyed, pending[..pending.size - 1], stretch.last, to)
}

spec fn is_near(surveyed: [Point], part: Stretch, shortcut: Shortcut, tolerance: Int) -> Bool {
  opaque
  is_stretch_of(surveyed, part) and every at in part.first.number..part.last.number {
    shortcut.is_within(tolerance, surveyed[at])
  }
}

proof fn parts_have_ends(surveyed: [Point], parts: [Section], start: Int, end: Int) {
  require are_parts(surveyed, parts, start, end)
  decreases parts.size
  claim every part in parts { is_branch_of(surveyed, part.stretch, part.branch) }
  claim parts.size == 0 or (parts[0].stretch.first.number == start and start < end)

  if parts.last() is some(part) {
    parts_have_ends(surveyed, parts[..parts.size - 1], start, part.stretch.first.number)
  }
}

proof fn parts_are_near(
  surveyed: [Point],
  parts: [Section],
  start: Int,
  end: Int,
  shortcut: Shortcut,
  tolerance: Int,
) {
  require are_parts(surveyed, parts, start, end)
  require every part in parts { is_near(surveyed, part.stretch, shortcut, tolerance) }
  decreases parts.size
  claim every at in start..end {
    0 <= at < surveyed.size and shortcut.is_within(tolerance, surveyed[at])
  }

  if parts.last() is some(part) {
    parts_are_near(
      surveyed,
      parts[..parts.size - 1],
      start,
      part.stretch.first.number,
      shortcut,
      tolerance,
    )
  }
}

proof fn part_is_near(
  surveyed: [Point],
  part: Stretch,
  shortcut: Shortcut,
  stray: Int,
  tolerance: Int,
) {
  require 0 <= stray <= tolerance, is_stretch_of(surveyed, part)
  require every at in part.first.number..part.last.number - 1 {
    part.shortcut().is_within(stray, surveyed[at])
  }

  require shortcut.is_within(tolerance - stray, part.first.point),
    shortcut.is_within(tolerance - stray, part.last.point)
  claim is_near(surveyed, part, shortcut, tolerance)

  prove every at in part.first.number..part.last.number {
    shortcut.is_within(tolerance, surveyed[at])
  } by {
    geometry.near_by_way_of(part.shortcut(), shortcut, surveyed[at], stray, tolerance - stray)
  }
}

proof fn push_stretches(
  surveyed: [Point],
  pending: [Stretch],
  stretch: Stretch,
  top: Vertex,
  to: Vertex,
) {
  claim if are_next_stretches(surveyed, pending, stretch.last, to)
      and is_stretch_of(surveyed, stretch.until(top))
      and is_stretch_of(surveyed, stretch.since(top)) {
    are_next_stretches(
      surveyed,
      pending + [stretch.since(top)] + [stretch.until(top)],
      stretch.first,
      to,
    )
  }
}
