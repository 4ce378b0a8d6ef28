// Works out which points two revisions share, from their history alone. Each revision but the first
// was made from one other, so the two go back to a common one. They share the points of that one
// which no replacement has taken from either.
import ./history { Revisions }
import ./ranking { Span }
import ./store { Damaged, Store }

// Consecutive points that are shared, by the number of the first in one revision and in another.
// A list of runs is in order along both lines.
pub data Run { from: Size, to: Size, size: Size }

// The runs from revision `a` to revision `b`.
pub fn between(edit store: Store, edit revisions: Revisions, a: Size, b: Size) -> List<Run> {
  var from_a = Trail(a, revisions.get(edit store, a).line.size())
  var from_b = Trail(b, revisions.get(edit store, b).line.size())
  while from_a.revision != from_b.revision {
    edit later = if from_a.revision > from_b.revision { from_a } else { from_b }
    later.step_back(edit store, edit revisions)
  }

  through(through_all(from_a.steps), turned(through_all(from_b.steps)))
}

// A way back through a history, as far as `revision`, with the runs for each step.
type Trail { revision: Size, steps: List<List<Run>> }

fn Trail.new(revision: Size, size: Size) -> Trail {
  Trail { revision, steps: [[Run { from: 1, to: 1, size }]] }
}

fn Trail.step_back(edit self, edit store: Store, edit revisions: Revisions) {
  revision = revisions.get(edit store, @revision)
  match revision.origin {
    :replaced(span, count) => {
      @steps.push(around(span, count, revision.line.size()))
      @revision -= 1
    }
    :restored(number) if revisions.history.first <= number < @revision => @revision = number
    else => fail Damaged { what: "revision {@revision} doesn't follow from its history" }
  }
}

// The runs from a line of `size` points back to the one in which `count` of them replaced the span.
fn around(span: Span, count: Size, size: Size) -> List<Run> {
  after = span.first + count
  [
    Run { from: 1, to: 1, size: span.first - 1 },
    Run { from: after, to: span.last + 1, size: size + 1 - after },
  ]
}

fn turned(runs: [Run]) -> List<Run> {
  runs.map(run => Run { from: run.to, to: run.from, size: run.size })
}

// Halving keeps this quick for thousands of steps, each of which may add a run.
fn through_all(steps: [List<Run>]) -> List<Run> {
  if steps.size == 1 { return steps[0] }

  middle = steps.size / 2
  through(through_all(steps[..middle]), through_all(steps[middle..]))
}

// The runs from one revision to a third, given those to a second and those from there on.
fn through(first: [Run], second: [Run]) -> List<Run> {
  var runs = List<Run>(), i: Size = 0, j: Size = 0
  while i < first.size and j < second.size {
    (into, onward) = (first[i], second[j])
    start = max(into.to, onward.from)
    end = min(into.to + into.size, onward.from + onward.size)
    if start < end {
      runs.push(Run {
        from: into.from + (start - into.to),
        to: onward.to + (start - onward.from),
        size: end - start,
      })
    }

    if end == into.to + into.size { i += 1 } else { j += 1 }
  }

  runs
}
