// Simplifies a stored line, going down its hierarchy only as far as a request needs.
import io
import ./agreement { is_branch_of, is_leaf_of, is_top, pages_agree }
import ./catalog { Line }
import ./damage { Damaged }
import ./excerpt
import ./geometry { Bounds, Point, Shortcut, Tolerance }
import ./leaf { Leaf, Summary }
import ./lookup { Lookup }
import ./outline { Outlines, reach_of }
import ./page { Branch, Link }
import ./page_file { PageFile }
import ./promise {
  is_on, is_spanned, is_stretch_of, is_unwanted, is_view, may_draw, may_draw_run, segments_of,
}
import ./ranking { Span, Stretch, Vertex }
import ./scan { Bracket }
import ./section { Section, are_next, push_halves }
import ./sheet { Sheet, Twig, checked_count, count_of }

part lemmas/view

pub data Request { tolerance: Tolerance = 0, window: Bounds? = none, span: Span? = none }

// Whether a stretch can be drawn as its shortcut, given the point that splits it.
pub fn may_simplify(stretch: Stretch, top: Point, tolerance: Tolerance) -> Bool {
  claim if tolerance == 0 { not result }

  // Nothing that ranks below the top is lost if it's a corner, or lies beyond the tolerance.
  claim every point: Point {
    if result and stretch.yields(point, top) {
      not point.is_corner and stretch.shortcut().is_within(tolerance, point)
    }
  }

  // A stretch isn't divided without a reason.
  claim result
    or tolerance == 0
    or top.is_corner
    or not stretch.shortcut().is_within(tolerance, top)

  // Zero asks for the survey itself, including points that lie right on a shortcut.
  tolerance > 0 and not top.is_corner and stretch.shortcut().passes_within(tolerance, top)
}

// Everything is drawn through a pen, which remembers the segments for proofs.
type Pen {
  request: Request,
  surveyed: ProofOnly<List<Point>>,
  drawn: ProofOnly<List<Stretch>> = proof_only([]),
}
  claim every method { @request == old @request and @surveyed == old @surveyed }

// Whether what's been drawn is a view of the line as far as this point.
spec fn Pen.has_reached(self, number: Int) -> Bool { is_view(@surveyed, @request, @drawn, number) }

// Whether the section is one of the line's, and begins where the view has got to.
spec fn Pen.is_at(self, section: Section) -> Bool {
  @surveyed.size <= 1 << 48
    and is_branch_of(@surveyed, section.stretch, section.branch)
    and @has_reached(section.stretch.first.number)
}

inline fn Pen.draw<E>(edit self, from: Vertex, to: [Vertex], draw: fn(Vertex, [Vertex]) fails E) {
  claim if succeeds { @drawn == old @drawn + segments_of(from, to) }
  claim if succeeds
      and (old self).has_reached(from.number)
      and may_draw_run(@surveyed, @request.tolerance, from, to)
      and is_spanned(@request, from.number, (to.last() else from).number) {
    @has_reached((to.last() else from).number)
  }

  draw(from, to)
  proof promise.add_run(@surveyed, @request, @drawn, from, to)
  @drawn = proof_only(@drawn + segments_of(from, to))
}

// Whether the catalog's entry is for a line with these points.
pub spec fn is_line_of(surveyed: [Point], line: Line) -> Bool {
  line.whole.first.number == 1
    and line.size() == surveyed.size <= 1 << 48
    and is_branch_of(surveyed, line.whole, Section.of(line).branch)
}

// Only a stretch ever searches for a point.
spec fn reads_agree(surveyed: [Point], request: Request) -> Bool {
  pages_agree(surveyed) and (request.span is none or excerpt.searches_agree(surveyed))
}

// The claim on `each_run` is proved for every survey, so a caller needn't name one.
fn no_survey() -> ProofOnly<List<Point>> { proof_only([]) }

// Passes `draw` the segments of the simplified line in order, several at a time: those that run
// from a vertex through each of a list of others. With a window, it leaves out the segments whose
// stretches can't reach it. With a span, which has to be in the line, they run from its first point
// to its last. Only proofs use `surveyed`, and the list of segments that's returned.
pub fn each_run<E>(
  edit pages: PageFile,
  line: Line,
  request: Request,
  draw: fn(Vertex, [Vertex]) fails E | Damaged | io.Error,
  surveyed: ProofOnly<List<Point>> = no_survey(),
) -> ignorable ProofOnly<List<Stretch>> {
  claim if succeeds and is_line_of(surveyed, line) and reads_agree(surveyed, request) {
    is_view(surveyed, request, result, surveyed.size)
  }

  var pen = Pen { request, surveyed }
  proof promise.start_view(surveyed, request)
  if request.span is some(span) and span.first == span.last {
    // A stretch of one point has no segment, so it's just the vertex that they'd run from.
    var points = Lookup(line)
    pen.draw(Vertex { number: span.first, point: points.point(edit pages, span.first) }, [], draw)
    proof promise.skip_unspanned(surveyed, request, pen.drawn, 1, surveyed.size)
  } else {
    pen.draw_line(edit pages, line, draw)
  }

  pen.drawn
}

// What a view does with a section.
type Treatment =
  | skip                           // the request has none of it
  | shortcut                       // it's drawn as one segment
  | excerpt(Span)                  // it would be, but this span has only a part of it
  | leaf(read Link, read Summary)  // it's drawn from this one page
  | divide

inline fn Request.treatment(self, section: Section, surveyed: ProofOnly<List<Point>>) -> Treatment {
  spec first = section.stretch.first.number
  spec last = section.stretch.last.number
  claim if is_branch_of(surveyed, section.stretch, section.branch) {
    match result {
      :skip => is_unwanted(surveyed, self, first, last)
        or (@span is some(span) and not span.overlaps(section.stretch.span()))
      :shortcut => may_draw(surveyed, @tolerance, section.stretch) and is_spanned(self, first, last)
      :excerpt(span) => may_draw(surveyed, @tolerance, section.stretch) and span == @span
      :leaf(_, _) => is_spanned(self, first, last)
      :divide => true
    }
  }

  (stretch, top) = (section.stretch, section.branch.top())
  proof section_is_bounded(surveyed, section)
  if @window is some(window) and not bounds_of(section).meets(window) { return :skip }
  if @span is some(span) and not span.overlaps(stretch.span()) { return :skip }

  is_cut = @span is some(span) and not span.covers(stretch.span())
  if top is some(point) and not may_simplify(stretch, point, @tolerance) {
    if not is_cut and section.branch is :stored(link) and link.kind is :leaf(summary) {
      return :leaf(link, summary)
    }

    return :divide
  }

  proof simplified_section(surveyed, self, section)
  if is_cut and @span is some(span) { return :excerpt(span) }
  if @window is some(window) and passes_by(stretch.shortcut(), top, window) { return :skip }
  :shortcut
}

fn Pen.draw_line<E>(
  edit self,
  edit pages: PageFile,
  line: Line,
  draw: fn(Vertex, [Vertex]) fails E | Damaged | io.Error,
) {
  spec is_sound = is_line_of(old @surveyed, line) and (old self).has_reached(1)
  claim if succeeds and is_sound and reads_agree(@surveyed, @request) {
    @has_reached(@surveyed.size)
  }

  // Copying the request, and inlining the functions that get a section, makes this loop quicker.
  request = copy @request
  var pending: List<Section> = [Section.of(line)], kept = List<Vertex>()
  spec var reached = 1
  while pending.pop() is some(section) {
    invariant @request == old @request, @surveyed == old @surveyed
    invariant if is_sound and reads_agree(@surveyed, @request) {
      @has_reached(reached) and are_next(@surveyed, pending, reached, @surveyed.size)
    }

    stretch = section.stretch
    spec reached = stretch.last.number
    match request.treatment(section, @surveyed) {
      :skip => {
        proof promise.skip_unwanted(@surveyed, @request, @drawn, stretch.first.number, reached)
        proof promise.skip_unspanned(@surveyed, @request, @drawn, stretch.first.number, reached)
      }
      :shortcut => @draw(stretch.first, [stretch.last], draw)
      :excerpt(span) => @draw_excerpt(edit pages, section, span, draw)
      :leaf(link, summary) => @draw_leaf(edit pages, section, link, summary, edit kept, draw)
      :divide => {
        spec reached = stretch.first.number
        halves = section.divide(edit pages)
        prove if is_sound and reads_agree(@surveyed, @request) {
          is_branch_of(@surveyed, halves.before.stretch, halves.before.branch)
            and is_branch_of(@surveyed, halves.after.stretch, halves.after.branch)
        }

        proof push_halves(@surveyed, pending, halves, @surveyed.size)
        pending.push(halves.after)
        pending.push(halves.before)
      }
    }
  }
}

// Draws the span's part of a section that would be one segment.
inline fn Pen.draw_excerpt<E>(
  edit self,
  edit pages: PageFile,
  take section: Section,
  span: Span,
  draw: fn(Vertex, [Vertex]) fails E | Damaged | io.Error,
) {
  spec first = (old section).stretch.first.number
  spec last = (old section).stretch.last.number
  spec is_sound = (old self).is_at(old section)
    and may_draw(old @surveyed, (old @request).tolerance, (old section).stretch)
    and span == (old @request).span
  claim if succeeds and is_sound and reads_agree(@surveyed, @request) { @has_reached(last) }

  run = excerpt.simplify(edit pages, section, span, @request.tolerance, @surveyed)
  proof promise.skip_unspanned(@surveyed, @request, @drawn, first, run.from.number)
  @draw(run.from, run.to, draw)
  proof promise.skip_unspanned(@surveyed, @request, @drawn, min(span.last, last), last)
}

// Reads as little of the section's page as will do. `kept` only lends its room.
inline fn Pen.draw_leaf<E>(
  edit self,
  edit pages: PageFile,
  section: Section,
  link: Link,
  summary: Summary,
  edit kept: List<Vertex>,
  draw: fn(Vertex, [Vertex]) fails E | Damaged | io.Error,
) {
  spec first = section.stretch.first.number
  spec last = section.stretch.last.number
  spec is_sound = (old self).is_at(section) and is_spanned(old @request, first, last)
  claim if succeeds and is_sound and pages_agree(@surveyed) { @has_reached(last) }

  (stretch, tolerance) = (section.stretch, copy @request.tolerance)
  if tolerance == 0 {
    return @draw_track(pages.read_track(stretch, link.address, summary), draw)
  }

  bounds = bounds_of(section)
  (bracket, outlines) = (Bracket(tolerance, bounds), summary.outlines)
  proof section_is_bounded(@surveyed, section)

  // An outline doesn't say where the points that it leaves out are, so it can't be cut down.
  is_all_shown = @request.window?.covers(bounds) else true
  if is_all_shown and outlines.level_for(bracket) is some(level) {
    var from_page = List<u8>()
    if level > 0 {
      from_page = pages.read_outline(link.address, outlines, level)
    }

    kept.clear()
    saved = if level > 0 { from_page[..] } else { outlines.first[..] }
    if outlines.select(level, saved, stretch, bracket, edit kept) {
      proof outlined_leaf(@surveyed, tolerance, stretch, bounds, outlines, level, saved, kept)
      kept.push(stretch.last)
      return @draw(stretch.first, kept, draw)
    }
  }

  leaf = pages.read_leaf(stretch, link)
  sheet = leaf.sheet()
  proof sheet_of_leaf(@surveyed, tolerance, bounds, leaf, sheet)
  @draw_simplified(sheet, stretch, bracket, draw)
}

// The most segments of a leaf that are drawn together.
const batch_segments = 128

// At zero tolerance a leaf's hierarchy isn't needed.
fn Pen.draw_track<E>(edit self, leaf: Leaf, draw: fn(Vertex, [Vertex]) fails E | Damaged) {
  spec is_sound = is_leaf_of(old @surveyed, leaf)
    and (old self).has_reached(leaf.stretch.first.number)
    and is_spanned(old @request, leaf.stretch.first.number, leaf.stretch.last.number)
  claim if succeeds and is_sound { @has_reached(leaf.stretch.last.number) }

  (first, count) = (leaf.stretch.first, leaf.stretch.inner_count())
  var batch = [first; batch_segments + 1], skipped: Size = 0
  while skipped < count {
    invariant skipped <= count, batch[0].number == first.number + skipped
    invariant if is_sound { is_on(@surveyed, batch[0]) and @has_reached(batch[0].number) }

    size = min(batch_segments, count - skipped)
    before = copy batch[0].point
    proof leaf_has_point(@surveyed, leaf, skipped)
    if @request.window is some(bounds)
        and leaf.pass_by(skipped, before, size, bounds) is some(point) {
      proof pass_leaf_by(@surveyed, @request, @drawn, leaf, skipped, skipped + size)
      batch[0] = Vertex { number: first.number + skipped + size, point }
    } else {
      leaf.each_point(skipped, before, size, (at, x, y) => {
        invariant if is_sound {
          every k in 1..=at { is_leaf_vertex(leaf, skipped + k, batch[k]) }
        }

        batch[at + 1] = Vertex { number: first.number + skipped + at + 1, point: Point { x, y } }
      })

      @draw_touching(batch[..=size], draw)
      batch[0] = batch[size]
    }

    skipped += size
  }

  @draw_touching([batch[0], leaf.stretch.last], draw)
}

// Draws the surveyed segments between these vertices that touch any window.
fn Pen.draw_touching<E>(
  edit self,
  vertices: [Vertex],
  draw: fn(Vertex, [Vertex]) fails E | Damaged,
) {
  spec is_sound = are_consecutive(old @surveyed, vertices)
    and (old self).has_reached(vertices[0].number)
    and is_spanned(old @request, vertices[0].number, vertices[vertices.size - 1].number)
  claim if succeeds and is_sound { @has_reached(vertices[vertices.size - 1].number) }

  proof consecutive_run(@surveyed, @request.tolerance, vertices, 0, vertices.size)
  some(bounds) = copy @request.window else return @draw(vertices[0], vertices[1..], draw)
  var start: Size = 0
  for end in 1..vertices.size + 1 {
    invariant start < end, end <= vertices.size or start == vertices.size
    invariant if is_sound { @has_reached(vertices[min(start, vertices.size - 1)].number) }

    if end < vertices.size and touches(vertices[end - 1].point, vertices[end].point, bounds) {
      continue
    }

    if end - start > 1 { @draw(vertices[start], vertices[start + 1..end], draw) }

    // The segment that broke the run has neither end in the window, so it may be left out.
    proof promise.skip_unwanted(
      @surveyed,
      @request,
      @drawn,
      vertices[end - 1].number,
      vertices[end - 1].number + 1,
    )
    start = end
  }
}

inline fn touches(from: Point, to: Point, window: Bounds) -> Bool {
  claim if window.has(from) or window.has(to) { result }

  from.bounds().union(to.bounds()).meets(window)
    and (to.bounds().meets(window) or not passes_by(Shortcut { from, to }, none, window))
}

fn Pen.draw_simplified<E>(
  edit self,
  sheet: Sheet,
  whole: Stretch,
  bracket: Bracket,
  draw: fn(Vertex, [Vertex]) fails E | Damaged,
) {
  spec is_sound = is_sheet_of(old @surveyed, whole, sheet)
    and sheet.is_ranked(sheet.whole())
    and judges_sheet(bracket, (old @request).tolerance, sheet)
    and (old self).has_reached(whole.first.number)
    and is_spanned(old @request, whole.first.number, whole.last.number)
  claim if succeeds and is_sound { @has_reached(whole.last.number) }

  request = copy @request
  var pending: List<Twig> = [sheet.whole()], from = whole.first, batch = List<Vertex>()
  while pending.pop() is some(twig) {
    spec reached = batch.last() else from

    invariant batch.is_empty() or not pending.is_empty()
    invariant if is_sound {
      are_next_twigs(sheet, pending, reached.number - sheet.first)
        and is_on(@surveyed, reached)
        and whole.first.number <= from.number
        and @has_reached(from.number)
        and may_draw_run(@surveyed, request.tolerance, from, batch)
    }

    spec first = batch.last() else from
    var top: Point? = none
    if twig.inner_count() > 0 {
      count = checked_count(sheet.choices[twig.slot], twig.inner_count())
      point = sheet.point(twig.start + count)
      stretch = Stretch { first: sheet.vertex(twig.start), last: sheet.vertex(twig.end) }
      distance = scan.squared_distance(stretch.shortcut(), point)
      proof judged_twig(bracket, request.tolerance, sheet, twig, twig.start + count)
      if distance > bracket.far
          or (distance > bracket.near and not may_simplify(stretch, point, request.tolerance)) {
        proof divide_twig(sheet, pending, twig, count)
        pending.push(twig.after(count))
        pending.push(twig.before(count))
        continue
      }

      top = point
    }

    last = if twig.end == sheet.size() - 1 { whole.last } else { sheet.vertex(twig.end) }
    is_hidden = request.window is some(window)
      and (not sheet.bounds(twig.start, twig.end + 1).meets(window)
        or passes_by(sheet.shortcut(twig), top, window))
    proof if is_sound {
      draw_twig(@surveyed, request.tolerance, whole, sheet, twig, top, Stretch { first, last })
      if is_hidden { hide_twig(@surveyed, request, whole, sheet, twig, top) }
    }

    if not is_hidden { batch.push(last) }
    if is_hidden or batch.size == batch_segments or pending.is_empty() {
      if not batch.is_empty() { @draw(from, batch, draw) }
      proof promise.skip_unwanted(@surveyed, request, @drawn, first.number, last.number)
      from = last
      batch.clear()
    }
  }
}

fn bounds_of(section: Section) -> Bounds {
  ends = section.stretch.shortcut()
  section.branch.widen(ends.from.bounds().union(ends.to.bounds()))
}

// A slanting stretch can miss a window that its rectangle overlaps. Only ask this of a stretch with
// no corners inside it, whose top is therefore its farthest point.
fn passes_by(shortcut: Shortcut, top: Point?, window: Bounds) -> Bool {
  claim every point: Point {
    if result and window.has(point) { shortcut.gap(point) > shortcut.gap(top else shortcut.from) }
  }

  shortcut.clears(window, shortcut.deviation(top else shortcut.from))
}
