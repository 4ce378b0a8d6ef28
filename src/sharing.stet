// Works out which points two revisions share, from their history alone. Each revision but the first
// was made from one other, so the two go back to a common one. They share the points of that one
// which no replacement has taken from either.
import ./damage { Damaged }
import ./geometry { Point }
import ./history { Revisions }
import ./page_file { PageFile }
import ./ranking { Span }

// Consecutive points that are shared, by the number of the first in one revision and in another.
// A list of pairings is in order along both lines.
pub data Pairing { from: Size, to: Size, size: Size }

spec fn Pairing.links(self, from: Int, to: Int) -> Bool {
  @from <= from < @from + @size and to - @to == from - @from
}

// Whether the pairings say that point `from` of one revision is point `to` of the other.
spec fn links(pairings: [Pairing], from: Int, to: Int) -> Bool {
  any at in 0..pairings.size { pairings[at].links(from, to) }
}

spec fn Pairing.precedes(self, other: Pairing) -> Bool {
  @from + @size <= other.from and @to + @size <= other.to
}

spec fn in_order(pairings: [Pairing]) -> Bool {
  every j in 0..pairings.size {
    every i in 0..j { pairings[i].precedes(pairings[j]) }
  }
}

// Whether each pairing has the same points in these two lines.
spec fn are_true(pairings: [Pairing], one: [Point], other: [Point]) -> Bool {
  every from: Int, to: Int {
    if links(pairings, from, to) {
      1 <= from <= one.size and 1 <= to <= other.size and one[from - 1] == other[to - 1]
    }
  }
}

// The pairings from revision `a` to revision `b`.
pub fn between(edit pages: PageFile, edit revisions: Revisions, a: Size, b: Size) -> List<Pairing> {
  var from_a = Trail(a, revisions.get(edit pages, a).line.size())
  var from_b = Trail(b, revisions.get(edit pages, b).line.size())
  while from_a.revision != from_b.revision {
    edit later = if from_a.revision > from_b.revision { from_a } else { from_b }
    later.step_back(edit pages, edit revisions)
  }

  through(through_all(from_a.steps), turned(through_all(from_b.steps)))
}

// A way back through a history, as far as `revision`, with the pairings for each step.
type Trail { revision: Size, steps: List<List<Pairing>> }

fn Trail.new(revision: Size, size: Size) -> Trail {
  Trail { revision, steps: [[Pairing { from: 1, to: 1, size }]] }
}

fn Trail.step_back(edit self, edit pages: PageFile, edit revisions: Revisions) {
  revision = revisions.get(edit pages, @revision)
  match revision.origin {
    :replaced(span, count) => {
      @steps.push(around(span, count, revision.line.size()))
      @revision -= 1
    }
    :restored(number) if revisions.history.first <= number < @revision => @revision = number
    else => fail Damaged { what: "revision {@revision} doesn't follow from its history" }
  }
}

// The pairings from a line of `size` points back to the one in which `count` of them replaced the
// span.
fn around(span: Span, count: Size, size: Size) -> List<Pairing> {
  claim if span.first <= span.last { in_order(result) }
  claim every had: List<Point>, added: List<Point> {
    if 1 <= span.first <= span.last <= had.size and added.size == count {
      corrected = had[..span.first - 1] + added + had[span.last..]
      if corrected.size == size { are_true(result, corrected, had) }
    }
  }

  after = span.first + count
  [
    Pairing { from: 1, to: 1, size: span.first - 1 },
    Pairing { from: after, to: span.last + 1, size: size + 1 - after },
  ]
}

fn turned(pairings: [Pairing]) -> List<Pairing> {
  claim if in_order(pairings) { in_order(result) }
  claim every from: Int, to: Int { links(result, from, to) == links(pairings, to, from) }

  pairings.map(pairing => Pairing { from: pairing.to, to: pairing.from, size: pairing.size })
}

// Halving keeps this quick for thousands of steps, each of which may add a pairing.
fn through_all(steps: [List<Pairing>]) -> List<Pairing> {
  if steps.size == 1 { return steps[0] }

  middle = steps.size / 2
  through(through_all(steps[..middle]), through_all(steps[middle..]))
}

// The pairings from one revision to a third, given those to a second and those from there on.
fn through(first: [Pairing], second: [Pairing]) -> List<Pairing> {
  spec is_ordered = in_order(first) and in_order(second)
  claim if is_ordered { in_order(result) }

  // No point that's shared all the way is missed.
  claim every from: Int, via: Int, to: Int {
    if is_ordered and links(first, from, via) and links(second, via, to) { links(result, from, to) }
  }

  // A point is never taken for a different one.
  claim every a: List<Point>, b: List<Point>, c: List<Point> {
    if are_true(first, a, b) and are_true(second, b, c) { are_true(result, a, c) }
  }

  var pairings = List<Pairing>(), i: Size = 0, j: Size = 0
  while i < first.size and j < second.size {
    invariant if is_ordered and i < first.size and j < second.size {
      every at in 0..pairings.size { is_behind(pairings[at], first[i], second[j]) }
    }

    // Any two pairings that have been passed have given all the points that they have in common.
    invariant every p in 0..first.size, q in 0..second.size, from: Int, via: Int, to: Int {
      if is_ordered
          and (p < i or q < j)
          and first[p].links(from, via)
          and second[q].links(via, to) {
        links(pairings, from, to)
      }
    }

    (into, onward) = (first[i], second[j])
    start = max(into.to, onward.from)
    end = min(into.to + into.size, onward.from + onward.size)
    if start < end {
      pairings.push(Pairing {
        from: into.from + (start - into.to),
        to: onward.to + (start - onward.from),
        size: end - start,
      })

      prove every from: Int, to: Int {
        if pairings[pairings.size - 1].links(from, to) {
          via = from - into.from + into.to
          links(first, from, via) and links(second, via, to)
        }
      }
    }

    if end == into.to + into.size { i += 1 } else { j += 1 }
  }

  pairings
}

// Whether a pairing ends before any points that these two, or later ones, could have in common.
spec fn is_behind(pairing: Pairing, into: Pairing, onward: Pairing) -> Bool {
  pairing.from + pairing.size <= into.from + (onward.from - into.to).clamp(0, into.size)
    and pairing.to + pairing.size <= onward.to + (into.to - onward.from).clamp(0, onward.size)
}
