import random
import system { FakeDisk }
import ./catalog { Line, Origin, Revision }
import ./geometry { Point }
import ./helpers
import ./plain
import ./store { Store }
import ./surveys { Surveys }
import ./writer { Writer }

with Fs, Disk, FileInfo, FileControl = FakeDisk.new()

fn dots(count: Size) -> List<Point> { List.filled(count, Point { x: 0, y: 0 }) }

// Sharing only depends on the history, so every revision links to the same page.
fn line_like(line: Line, surveys: Surveys) -> Line {
  size = surveys.latest().size
  Line { ..line, whole: plain.stretch(dots(size), 1, size), revision: surveys.revisions.size }
}

test "two revisions share just the points that came from the same row" (seed: u64) {
  var rng = random.new(seed), surveys = Surveys(dots(12))
  line = helpers.saved(dots(12), helpers.small_pages)
  for _ in 0..10 {
    var origin = Origin.imported
    if rng.chance(0.3) {
      number = rng.between(1, surveys.revisions.size)
      surveys.restore(number)
      origin = :restored(number)
    } else {
      first = rng.between(1, surveys.latest().size)
      (last, count) = (min(first + rng.below(3), surveys.latest().size), rng.between(1, 3))
      if surveys.latest().size - (last - first + 1) + count < 3 { continue }

      surveys.replace(first, last, dots(count))
      origin = :replaced(Span { first, last }, count)
    }

    var writer = Writer.open("s")
    history.add(edit writer, "line", Revision { line: line_like(line, surveys), origin })
    writer.commit()
  }

  var store = Store.open("s")
  var revisions = Revisions(store.catalog.lines["line"])
  for a in 1..=surveys.revisions.size {
    for b in 1..=surveys.revisions.size {
      pairings = between(edit store.pages, edit revisions, a, b)
      expect pairings.flat_map(
        pairing => List.filled_by(pairing.size, at => (pairing.from + at, pairing.to + at))
      ) == surveys.shared(a, b)
    }
  }

  expect store.pages.pages_read <= 1
}
