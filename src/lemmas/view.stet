part of view

spec fn is_leaf_vertex(leaf: Leaf, at: Int, vertex: Vertex) -> Bool {
  vertex.number == leaf.stretch.first.number + at
    and leaf.has(at, vertex.point.x, vertex.point.y)
    and not vertex.point.is_corner
}

spec fn are_consecutive(surveyed: [Point], vertices: [Vertex]) -> Bool {
  vertices.size > 0 and every at, vertex in vertices {
    is_on(surveyed, vertex) and vertex.number == vertices[0].number + at
  }
}

proof fn leaf_has_point(surveyed: [Point], leaf: Leaf, at: Int) {
  require 0 <= at <= leaf.stretch.inner_count()
  claim if is_leaf_of(surveyed, leaf) {
    point = surveyed[leaf.stretch.first.number + at - 1]
    leaf.has(at, point.x, point.y)
  }
}

proof fn pass_leaf_by(
  surveyed: [Point],
  request: Request,
  drawn: [Stretch],
  leaf: Leaf,
  start: Int,
  end: Int,
) {
  require 0 <= start <= end <= leaf.stretch.inner_count()

  spec first = leaf.stretch.first.number
  claim if is_leaf_of(surveyed, leaf)
      and request.window is some(window)
      and leaf.stays_outside(window, start, end)
      and is_view(surveyed, request, drawn, first + start) {
    is_view(surveyed, request, drawn, first + end)
  }
}

proof fn consecutive_run(
  surveyed: [Point],
  tolerance: Tolerance,
  vertices: [Vertex],
  start: Int,
  end: Int,
) {
  claim if are_consecutive(surveyed, vertices) and 0 <= start < end <= vertices.size {
    may_draw_run(surveyed, tolerance, vertices[start], vertices[start + 1..end])
  }
}

// The same for a sheet, whose two ends may have been corners.
spec fn is_sheet_of(surveyed: [Point], whole: Stretch, sheet: Sheet) -> Bool {
  is_stretch_of(surveyed, whole)
    and leaf.is_sheet_for(whole, sheet)
    and every at in 1..sheet.size() - 1 { surveyed[sheet.first + at - 1] == sheet.point(at) }
}

spec fn judges_sheet(bracket: Bracket, tolerance: Tolerance, sheet: Sheet) -> Bool {
  opaque
  tolerance > 0 and sheet.xs.size == sheet.ys.size and every start in 0..sheet.size() {
    every end in 0..sheet.size() {
      every point: Point {
        bracket.judges(
          tolerance,
          Shortcut { from: sheet.point(start), to: sheet.point(end) },
          point,
        )
      }
    }
  }
}

proof fn judged_twig(bracket: Bracket, tolerance: Tolerance, sheet: Sheet, twig: Twig, at: Size) {
  require max(max(twig.start, twig.end), at) < min(sheet.xs.size, sheet.ys.size)

  spec (shortcut, point) = (sheet.shortcut(twig), sheet.point(at))
  claim if judges_sheet(bracket, tolerance, sheet) {
    tolerance > 0
      and (scan.squared_distance(shortcut, point) > bracket.near
        or shortcut.is_within(tolerance, point))
  }
}

// Whether the twigs, from the last back, run from position `start` to the sheet's end.
spec fn are_next_twigs(sheet: Sheet, pending: [Twig], start: Int) -> Bool {
  twig = pending.last() else return start == sheet.size() - 1
  twig.start == start
    and sheet.is_ranked(twig)
    and are_next_twigs(sheet, pending[..pending.size - 1], twig.end)
}

proof fn divide_twig(sheet: Sheet, pending: [Twig], twig: Twig, count: Size) {
  require twig.slot < sheet.choices.size,
    count == count_of(sheet.choices[twig.slot]),
    1 <= count <= twig.inner_count()
  claim if sheet.is_ranked(twig) and are_next_twigs(sheet, pending, twig.end) {
    are_next_twigs(sheet, pending + [twig.after(count)] + [twig.before(count)], twig.start)
  }
}

spec fn is_top_of(sheet: Sheet, twig: Twig, top: Point?) -> Bool {
  twig.start < twig.end < min(sheet.xs.size, sheet.ys.size)
    and if top is some(point) {
      every at in twig.start + 1..twig.end {
        sheet.shortcut(twig).gap(sheet.point(at)) <= sheet.shortcut(twig).gap(point)
      }
    } else {
      twig.inner_count() == 0
    }
}

proof fn draw_twig(
  surveyed: [Point],
  tolerance: Tolerance,
  whole: Stretch,
  sheet: Sheet,
  twig: Twig,
  top: Point?,
  segment: Stretch,
) {
  require is_sheet_of(surveyed, whole, sheet),
    is_top_of(sheet, twig, top),
    is_stretch_of(surveyed, segment)
  require segment.first.number == sheet.first + twig.start,
    segment.last.number == sheet.first + twig.end
  require if top is some(point) {
    tolerance > 0 and sheet.shortcut(twig).is_within(tolerance, point)
  }

  claim may_draw(surveyed, tolerance, segment)

  prove every at in segment.first.number..segment.last.number - 1 {
    tolerance > 0
      and not surveyed[at].is_corner
      and segment.shortcut().is_within(tolerance, surveyed[at])
  } by {
    geometry.same_offsets(
      segment.shortcut(),
      surveyed[at],
      sheet.shortcut(twig),
      surveyed[at],
      tolerance,
    )
  }
}

proof fn hide_twig(
  surveyed: [Point],
  request: Request,
  whole: Stretch,
  sheet: Sheet,
  twig: Twig,
  top: Point?,
) {
  require is_sheet_of(surveyed, whole, sheet), is_top_of(sheet, twig, top)
  require request.window is some(window)
    and ((every at in twig.start..=twig.end { not window.has(sheet.point(at)) })
      or is_passed_by(sheet.shortcut(twig), top, window))
  claim is_unwanted(surveyed, request, sheet.first + twig.start, sheet.first + twig.end)

  prove every at in sheet.first + twig.start - 1..sheet.first + twig.end {
    not promise.is_wanted(request, surveyed[at])
  } by {
    point = sheet.point(at - sheet.first + 1)
    geometry.ends_have_no_gap(sheet.shortcut(twig), top else point)
  }
}

// Whether the whole window is farther from the shortcut than a stretch's farthest point is.
spec fn is_passed_by(shortcut: Shortcut, top: Point?, window: Bounds) -> Bool {
  every point: Point {
    if window.has(point) { shortcut.gap(point) > shortcut.gap(top else shortcut.from) }
  }
}

proof fn branch_covers(surveyed: [Point], stretch: Stretch, branch: Branch, at: Int) {
  require is_branch_of(surveyed, stretch, branch),
    stretch.first.number <= at < stretch.last.number - 1
  claim branch.covers(surveyed[at])

  if branch is :split(split, before, after) {
    if at < split.vertex.number - 1 {
      branch_covers(surveyed, stretch.until(split.vertex), before, at)
    } else if at >= split.vertex.number {
      branch_covers(surveyed, stretch.since(split.vertex), after, at)
    }
  }
}

spec fn is_bounded(surveyed: [Point], stretch: Stretch, bounds: Bounds) -> Bool {
  is_stretch_of(surveyed, stretch)
    and every at in stretch.first.number - 1..stretch.last.number { bounds.has(surveyed[at]) }
}

proof fn section_is_bounded(surveyed: [Point], section: Section) {
  spec stretch = section.stretch
  claim if is_branch_of(surveyed, stretch, section.branch) {
    is_stretch_of(surveyed, stretch) and every at in stretch.first.number..stretch.last.number - 1 {
      section.branch.covers(surveyed[at])
    }
  }

  if is_branch_of(surveyed, stretch, section.branch) {
    prove every at in stretch.first.number..stretch.last.number - 1 {
      section.branch.covers(surveyed[at])
    } by {
      branch_covers(surveyed, stretch, section.branch, at)
    }
  }
}

proof fn simplified_section(surveyed: [Point], request: Request, section: Section) {
  spec (stretch, top) = (section.stretch, section.branch.top())

  require if top is some(point) { may_simplify(stretch, point, request.tolerance) }

  claim if is_branch_of(surveyed, stretch, section.branch) {
    may_draw(surveyed, request.tolerance, stretch)
  }

  claim if is_branch_of(surveyed, stretch, section.branch)
      and request.window is some(window)
      and is_passed_by(stretch.shortcut(), top, window) {
    is_unwanted(surveyed, request, stretch.first.number, stretch.last.number)
  }

  geometry.ends_have_no_gap(stretch.shortcut(), top else stretch.first.point)
}

proof fn reach_keeps_order(distance: F64, near: F64) {
  require 0.25 <= near <= 2e36, reach_of(distance) <= reach_of(near)
  claim not (F32(distance) > F32(near))

  prove F32(near) >= 0.2
}

proof fn flat_part(
  surveyed: [Point],
  tolerance: Tolerance,
  whole: Stretch,
  bounds: Bounds,
  part: Stretch,
) {
  spec bracket = Bracket(tolerance, bounds)

  require tolerance > 0, not (bracket.near < 0.0), is_bounded(surveyed, whole, bounds)
  require agreement.is_flat(surveyed, whole, part, reach_of(bracket.near))

  claim may_draw(surveyed, tolerance, part)

  prove every top in surveyed {
    if reach_of(scan.squared_distance(part.shortcut(), top)) <= reach_of(bracket.near) {
      part.shortcut().is_within(tolerance, top)
    }
  } by {
    reach_keeps_order(scan.squared_distance(part.shortcut(), top), bracket.near)
  }
}

proof fn outlined_leaf(
  surveyed: [Point],
  tolerance: Tolerance,
  stretch: Stretch,
  bounds: Bounds,
  outlines: Outlines,
  level: Size,
  saved: [u8],
  kept: List<Vertex>,
) {
  spec bracket = Bracket(tolerance, bounds)

  require kept.size <= 1 << 48,
    tolerance > 0,
    level < 3,
    not (bracket.near < 0.0),
    outlines.levels[level].floor <= reach_of(bracket.near)

  spec rows = outlines.levels[level].count

  require outlines.are_above(rows, saved, stretch.first, reach_of(bracket.near), rows, kept)

  claim if is_bounded(surveyed, stretch, bounds)
      and agreement.is_outline_of(surveyed, stretch, outlines, level, saved) {
    may_draw_run(surveyed, tolerance, stretch.first, kept + [stretch.last])
  }

  if is_bounded(surveyed, stretch, bounds)
      and agreement.is_outline_of(surveyed, stretch, outlines, level, saved) {
    parts = segments_of(stretch.first, kept + [stretch.last])

    prove every part in parts { may_draw(surveyed, tolerance, part) } by {
      flat_part(surveyed, tolerance, stretch, bounds, part)
    }
  }
}

proof fn sheet_of_leaf(
  surveyed: [Point],
  tolerance: Tolerance,
  bounds: Bounds,
  found: Leaf,
  sheet: Sheet,
) {
  require tolerance > 0, leaf.is_sheet_for(found.stretch, sheet), found.has_points_of(sheet)
  claim if is_leaf_of(surveyed, found) and is_bounded(surveyed, found.stretch, bounds) {
    is_sheet_of(surveyed, found.stretch, sheet)
      and judges_sheet(Bracket(tolerance, bounds), tolerance, sheet)
  }

  if is_leaf_of(surveyed, found) and is_bounded(surveyed, found.stretch, bounds) {
    prove every at in 0..sheet.size() { bounds.has(sheet.point(at)) }
  }
}
