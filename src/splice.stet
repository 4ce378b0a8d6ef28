// How a correction renumbers a line. "Old" and "new" mean before and after it.
import ./geometry { Point }
import ./ranking { Span, Stretch, Vertex }

// From point number `start` on, `removed` points give way to `added` others.
pub data Splice { start: Size, removed: Size, added: Size }

// It keeps every point's number, and touches no stretch.
pub const no_change: Splice = Splice { start: 1, removed: 0, added: 0 }

// The splice that turns the points `had` into `wanted`, which both begin at number `start`. It
// leaves out what they share at either end, so that restating a point doesn't re-rank it.
pub fn between(start: Size, had: [Point], wanted: [Point]) -> Splice {
  claim result.added - result.removed == wanted.size - had.size

  common = min(had.size, wanted.size)
  var head = 0, tail = 0
  while head < common and had[head] == wanted[head] { head += 1 }
  while head + tail < common and had[had.size - 1 - tail] == wanted[wanted.size - 1 - tail] {
    tail += 1
  }

  Splice { start: start + head, removed: had.size - head - tail, added: wanted.size - head - tail }
}

// Returns none for a point that's removed.
pub fn Splice.new_number(self, old_number: Size) -> Size? {
  if old_number < @start { return old_number }
  if old_number < @start + @removed { none } else { old_number - @removed + @added }
}

// Returns none for a point that's added.
fn Splice.old_number(self, new_number: Size) -> Size? {
  Splice { start: @start, removed: @added, added: @removed }.new_number(new_number)
}

// The old stretch between the same two points, if neither of them is added.
pub fn Splice.old_stretch(self, stretch: Stretch) -> Stretch? {
  Stretch {
    first: Vertex { ..stretch.first, number: try @old_number(stretch.first.number) },
    last: Vertex { ..stretch.last, number: try @old_number(stretch.last.number) },
  }
}

// Whether an old stretch gains or loses a point, counting its ends.
pub fn Splice.touches(self, span: Span) -> Bool {
  @removed + @added > 0 and span.first < @start + @removed and span.last >= @start
}

// A correction keeps the hierarchy of a stretch that it doesn't touch. Such a stretch has just the
// points that it had.
pub proof fn untouched_is_unchanged(
  line: [Point],
  added: [Point],
  splice: Splice,
  stretch: Stretch,
  number: Int,
) {
  require splice.start >= 1,
    splice.start - 1 + splice.removed <= line.size,
    splice.added == added.size
  require 1
    <= stretch.first.number
    <= number
    <= stretch.last.number
    <= line.size - splice.removed + added.size

  spec corrected = line[..splice.start - 1] + added + line[splice.start - 1 + splice.removed..]
  claim if splice.old_stretch(stretch) is some(was) and not splice.touches(was.span()) {
    was.inner_count() == stretch.inner_count()
      and corrected[number - 1] == line[number - stretch.first.number + was.first.number - 1]
  }
}
