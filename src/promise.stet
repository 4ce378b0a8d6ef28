// What a view has to be, for proofs. `surveyed` is always the line's real points, in order.
import ./geometry { Point, Tolerance }
import ./ranking { Span, Stretch, Vertex }
import ./view { Request }

pub spec fn is_on(surveyed: [Point], vertex: Vertex) -> Bool {
  surveyed.get(vertex.number - 1) == vertex.point
}

pub spec fn is_stretch_of(surveyed: [Point], stretch: Stretch) -> Bool {
  is_on(surveyed, stretch.first)
    and is_on(surveyed, stretch.last)
    and stretch.first.number < stretch.last.number
}

// A segment joins two surveyed points. Those that it leaves out are plain, and near enough.
pub spec fn may_draw(surveyed: [Point], tolerance: Tolerance, segment: Stretch) -> Bool {
  opaque
  is_stretch_of(surveyed, segment) and every at in segment.first.number..segment.last.number - 1 {
    tolerance > 0
      and not surveyed[at].is_corner
      and segment.shortcut().is_within(tolerance, surveyed[at])
  }
}

pub spec fn is_wanted(request: Request, point: Point) -> Bool {
  if request.window is some(window) { window.has(point) } else { true }
}

// Whether the points from number `first` to `last` are all in any stretch that's asked for.
pub spec fn is_spanned(request: Request, first: Int, last: Int) -> Bool {
  if request.span is some(span) { span.first <= first and last <= span.last } else { true }
}

// Whether the segments are a view of the line as far as the point numbered `end`.
pub spec fn is_view(surveyed: [Point], request: Request, segments: [Stretch], end: Int) -> Bool {
  opaque
  1 <= end <= surveyed.size
    and (every segment in segments {
      may_draw(surveyed, request.tolerance, segment)
        and segment.last.number <= end
        and is_spanned(request, segment.first.number, segment.last.number)
    })
    and (every at in 1..segments.size { segments[at - 1].last.number <= segments[at].first.number })
    and every number in 1..end {
      if is_spanned(request, number, number + 1)
          and (is_wanted(request, surveyed[number - 1]) or is_wanted(request, surveyed[number])) {
        any segment in segments { segment.first.number <= number < segment.last.number }
      }
    }
}

// The segments that run from a vertex through each of the others.
pub spec fn segments_of(from: Vertex, to: [Vertex]) -> [Stretch] {
  claim result.size == to.size
  claim every at in 0..to.size {
    result[at] == Stretch { first: if at == 0 { from } else { to[at - 1] }, last: to[at] }
  }

  last = to.last() else return []
  earlier = to[..to.size - 1]
  segments_of(from, earlier) + [Stretch { first: earlier.last() else from, last }]
}

pub spec fn may_draw_run(
  surveyed: [Point],
  tolerance: Tolerance,
  from: Vertex,
  to: [Vertex],
) -> Bool {
  every at in 0..to.size {
    may_draw(surveyed, tolerance, Stretch {
      first: if at == 0 { from } else { to[at - 1] },
      last: to[at],
    })
  }
}

// Whether none of the points from number `first` to `last` is wanted.
pub spec fn is_unwanted(surveyed: [Point], request: Request, first: Int, last: Int) -> Bool {
  1 <= first <= last <= surveyed.size
    and every at in first - 1..last { not is_wanted(request, surveyed[at]) }
}

pub proof fn start_view(surveyed: [Point], request: Request) {
  claim surveyed.size == 0 or is_view(surveyed, request, [], 1)
}

pub proof fn skip_unwanted(
  surveyed: [Point],
  request: Request,
  segments: [Stretch],
  first: Int,
  last: Int,
) {
  claim if is_view(surveyed, request, segments, first)
      and is_unwanted(surveyed, request, first, last) {
    is_view(surveyed, request, segments, last)
  }
}

pub proof fn skip_unspanned(
  surveyed: [Point],
  request: Request,
  segments: [Stretch],
  first: Int,
  last: Int,
) {
  claim if is_view(surveyed, request, segments, first)
      and first <= last <= surveyed.size
      and request.span is some(span)
      and max(span.first, first) >= min(span.last, last) {
    is_view(surveyed, request, segments, last)
  }
}

pub proof fn add_run(
  surveyed: [Point],
  request: Request,
  segments: [Stretch],
  from: Vertex,
  to: [Vertex],
) {
  decreases to.size
  claim if is_view(surveyed, request, segments, from.number)
      and may_draw_run(surveyed, request.tolerance, from, to)
      and is_spanned(request, from.number, (to.last() else from).number) {
    is_view(surveyed, request, segments + segments_of(from, to), (to.last() else from).number)
  }

  if to.last() is some(last)
      and is_view(surveyed, request, segments, from.number)
      and may_draw_run(surveyed, request.tolerance, from, to)
      and is_spanned(request, from.number, last.number) {
    earlier = to[..to.size - 1]
    add_run(surveyed, request, segments, from, earlier)
  }
}

// Rules 1 and 3 of NOTES.md. A wanted point is the end of a segment, or else it's no corner and is
// within the tolerance of one.
pub proof fn no_point_is_lost(
  surveyed: [Point],
  request: Request,
  segments: [Stretch],
  number: Int,
) {
  require is_view(surveyed, request, segments, surveyed.size), surveyed.size >= 2
  require 1 <= number <= surveyed.size, is_wanted(request, surveyed[number - 1])
  require if request.span is some(span) {
    1 <= span.first < span.last <= surveyed.size and span.first <= number <= span.last
  }

  spec point = surveyed[number - 1]
  claim any segment in segments {
    (segment.first.number == number and segment.first.point == point)
      or (segment.last.number == number and segment.last.point == point)
      or (not point.is_corner and segment.shortcut().is_within(request.tolerance, point))
  }
}

// Rule 2. At zero tolerance and with no window, the segments are the survey itself.
pub proof fn exact_view_is_the_survey(surveyed: [Point], segments: [Stretch]) {
  require is_view(surveyed, Request {}, segments, surveyed.size)
  claim segments.size == surveyed.size - 1
  claim every at, segment in segments {
    segment.first.point == surveyed[at] and segment.last.point == surveyed[at + 1]
  }

  steps_are_numbered(segments, surveyed.size)
}

// Rule 12. A stretch is one piece, from the first point that was asked for to the last.
pub proof fn stretch_has_its_ends(
  surveyed: [Point],
  tolerance: Tolerance,
  span: Span,
  segments: [Stretch],
) {
  require is_view(surveyed, Request { tolerance, span }, segments, surveyed.size)
  require 1 <= span.first < span.last <= surveyed.size
  claim segments.size > 0
  claim segments[0].first == Vertex { number: span.first, point: surveyed[span.first - 1] }
  claim segments[segments.size - 1].last
    == Vertex { number: span.last, point: surveyed[span.last - 1] }
  claim every at in 1..segments.size { segments[at - 1].last == segments[at].first }
  claim every segment in segments {
    span.first <= segment.first.number < segment.last.number <= span.last
  }

  segments_join(segments, span.first, span.last)
}

proof fn segments_join(segments: [Stretch], start: Int, end: Int) {
  require start < end,
    every segment in segments { start <= segment.first.number < segment.last.number <= end }

  require every at in 1..segments.size { segments[at - 1].last.number <= segments[at].first.number }
  require every number in start..end {
    any segment in segments { segment.first.number <= number < segment.last.number }
  }

  decreases segments.size
  claim segments.size > 0,
    segments[0].first.number == start,
    segments[segments.size - 1].last.number == end
  claim every at in 1..segments.size { segments[at - 1].last.number == segments[at].first.number }

  if segments.size > 1 {
    segments_join(segments[..segments.size - 1], start, segments[segments.size - 1].first.number)
  }
}

proof fn steps_are_numbered(segments: [Stretch], end: Int) {
  require end >= 1,
    every segment in segments {
      1 <= segment.first.number < end and segment.last.number == segment.first.number + 1
    }

  require every at in 1..segments.size { segments[at - 1].last.number <= segments[at].first.number }
  require every number in 1..end {
    any segment in segments { segment.first.number <= number < segment.last.number }
  }

  decreases segments.size
  claim segments.size == end - 1, every at, segment in segments { segment.first.number == at + 1 }

  if segments.last() is some(last) { steps_are_numbered(segments[..segments.size - 1], end - 1) }
}
