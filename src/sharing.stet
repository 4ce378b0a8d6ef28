// Works out which points two revisions share, from their history alone. Each revision but the first
// was made from one other, so the two go back to a common one. They share the points of that one
// which no replacement has taken from either.
import ./damage { Damaged }
import ./geometry { Point }
import ./history { Revisions }
import ./page_file { PageFile }
import ./ranking { Span }

// Consecutive points that are shared, by the number of the first in one revision and in another.
// A list of runs is in order along both lines.
pub data Run { from: Size, to: Size, size: Size }

spec fn Run.links(self, from: Int, to: Int) -> Bool {
  @from <= from < @from + @size and to - @to == from - @from
}

// Whether the runs say that point `from` of one revision is point `to` of the other.
spec fn links(runs: [Run], from: Int, to: Int) -> Bool {
  any at in 0..runs.size { runs[at].links(from, to) }
}

spec fn Run.precedes(self, other: Run) -> Bool {
  @from + @size <= other.from and @to + @size <= other.to
}

spec fn in_order(runs: [Run]) -> Bool {
  every j in 0..runs.size {
    every i in 0..j { runs[i].precedes(runs[j]) }
  }
}

// Whether each run has the same points in these two lines.
spec fn are_true(runs: [Run], one: [Point], other: [Point]) -> Bool {
  every from: Int, to: Int {
    if links(runs, from, to) {
      1 <= from <= one.size and 1 <= to <= other.size and one[from - 1] == other[to - 1]
    }
  }
}

// The runs from revision `a` to revision `b`.
pub fn between(edit pages: PageFile, edit revisions: Revisions, a: Size, b: Size) -> List<Run> {
  var from_a = Trail(a, revisions.get(edit pages, a).line.size())
  var from_b = Trail(b, revisions.get(edit pages, b).line.size())
  while from_a.revision != from_b.revision {
    edit later = if from_a.revision > from_b.revision { from_a } else { from_b }
    later.step_back(edit pages, edit revisions)
  }

  through(through_all(from_a.steps), turned(through_all(from_b.steps)))
}

// A way back through a history, as far as `revision`, with the runs for each step.
type Trail { revision: Size, steps: List<List<Run>> }

fn Trail.new(revision: Size, size: Size) -> Trail {
  Trail { revision, steps: [[Run { from: 1, to: 1, size }]] }
}

fn Trail.step_back(edit self, edit pages: PageFile, edit revisions: Revisions) {
  revision = revisions.get(edit pages, @revision)
  match revision.origin {
    :replaced(span, count) => {
      @steps.push(around(span, count, revision.line.size()))
      @revision -= 1
    }
    :restored(number) if revisions.history.first <= number < @revision => @revision = number
    else => fail Damaged { what: "revision {@revision} doesn't follow from its history" }
  }
}

// The runs from a line of `size` points back to the one in which `count` of them replaced the span.
fn around(span: Span, count: Size, size: Size) -> List<Run> {
  claim if span.first <= span.last { in_order(result) }
  claim every had: List<Point>, added: List<Point> {
    if 1 <= span.first <= span.last <= had.size and added.size == count {
      corrected = had[..span.first - 1] + added + had[span.last..]
      if corrected.size == size { are_true(result, corrected, had) }
    }
  }

  after = span.first + count
  [
    Run { from: 1, to: 1, size: span.first - 1 },
    Run { from: after, to: span.last + 1, size: size + 1 - after },
  ]
}

fn turned(runs: [Run]) -> List<Run> {
  claim if in_order(runs) { in_order(result) }
  claim every from: Int, to: Int { links(result, from, to) == links(runs, to, from) }

  runs.map(run => Run { from: run.to, to: run.from, size: run.size })
}

// Halving keeps this quick for thousands of steps, each of which may add a run.
fn through_all(steps: [List<Run>]) -> List<Run> {
  if steps.size == 1 { return steps[0] }

  middle = steps.size / 2
  through(through_all(steps[..middle]), through_all(steps[middle..]))
}

// The runs from one revision to a third, given those to a second and those from there on.
fn through(first: [Run], second: [Run]) -> List<Run> {
  spec is_ordered = in_order(first) and in_order(second)
  claim if is_ordered { in_order(result) }

  // No point that's shared all the way is missed.
  claim every from: Int, via: Int, to: Int {
    if is_ordered and links(first, from, via) and links(second, via, to) { links(result, from, to) }
  }

  // A point is never taken for a different one.
  claim every a: List<Point>, b: List<Point>, c: List<Point> {
    if are_true(first, a, b) and are_true(second, b, c) { are_true(result, a, c) }
  }

  var runs = List<Run>(), i: Size = 0, j: Size = 0
  while i < first.size and j < second.size {
    invariant if is_ordered and i < first.size and j < second.size {
      every at in 0..runs.size { is_behind(runs[at], first[i], second[j]) }
    }

    // Each pair of runs that's been passed has given all of the points that it has in common.
    invariant every p in 0..first.size, q in 0..second.size, from: Int, via: Int, to: Int {
      if is_ordered
          and (p < i or q < j)
          and first[p].links(from, via)
          and second[q].links(via, to) {
        links(runs, from, to)
      }
    }

    (into, onward) = (first[i], second[j])
    start = max(into.to, onward.from)
    end = min(into.to + into.size, onward.from + onward.size)
    if start < end {
      runs.push(Run {
        from: into.from + (start - into.to),
        to: onward.to + (start - onward.from),
        size: end - start,
      })

      prove every from: Int, to: Int {
        if runs[runs.size - 1].links(from, to) {
          via = from - into.from + into.to
          links(first, from, via) and links(second, via, to)
        }
      }
    }

    if end == into.to + into.size { i += 1 } else { j += 1 }
  }

  runs
}

// Whether a run ends before any points that these two, or later ones, could have in common.
spec fn is_behind(run: Run, into: Run, onward: Run) -> Bool {
  run.from + run.size <= into.from + (onward.from - into.to).clamp(0, into.size)
    and run.to + run.size <= onward.to + (into.to - onward.from).clamp(0, onward.size)
}
