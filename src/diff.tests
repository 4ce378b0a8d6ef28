import random
import system { FakeDisk }
import ./catalog { Revision }
import ./filing { Layout }
import ./geometry { Point }
import ./helpers { save_correction, saved, small_pages, tiny_pages }
import ./history { Revisions }
import ./notation
import ./plain
import ./ranking { Span }
import ./store { Store }
import ./surveys { Surveys }
import ./writer { Writer }

with Fs, Disk, FileInfo, FileControl = FakeDisk.new()

fn Surveys.save_replacement(edit self, span: Span, points: [Point], layout: Layout) {
  _ = save_correction(span, points, layout)
  @replace(span.first, span.last, points)
}

fn Surveys.save_restore(edit self, number: Size) {
  var writer = Writer.open("s")
  var revisions = Revisions(writer.catalog.lines["line"])
  line = Line { ..revisions.get(edit writer.pages, number).line, revision: @revisions.size + 1 }
  history.add(edit writer, "line", Revision { line, origin: :restored(number) })
  writer.commit()
  @restore(number)
}

fn printed_diff(edit store: Store, a: Size, b: Size) -> Text {
  var revisions = Revisions(store.catalog.lines["line"])
  (line_a, line_b) =
    (revisions.get(edit store.pages, a).line, revisions.get(edit store.pages, b).line)
  shared = sharing.between(edit store.pages, edit revisions, a, b)
  var printer = Printer(is_numbered: true), out = List<u8>()
  print(edit store.pages, line_a, line_b, shared, edit printer, rows => out.extend(rows))
  printer.flush(rows => out.extend(rows))
  out.into_text() else panic("a diff is text")
}

// Takes the `-` points out, and then puts the `+` points in at their numbers.
fn patched(points: [Point], rows: Str) -> List<Text> {
  var line = points.map(point => notation.point_text(point))
  changes = rows.lines().filter(row => not row.is_empty()).map(row => {
    (number, text) = row[2..].cut(' ')
    (row[0], (number.to_int() else panic("a row has a number")) - 1, Text(text else ""))
  })

  for (mark, at, text) in reverse changes {
    if mark == '-' { expect line.remove(at) == text }
  }

  for (mark, at, text) in changes {
    if mark == '+' { line.insert(at, text) }
  }

  line
}

// With so few spots, a gap often has equal points at its ends.
fn spots(edit rng: random.Rng, count: Size) -> List<Point> {
  List.filled_by(count, _ => Point { x: rng.below(2), y: rng.below(2), is_corner: rng.chance(0.1) })
}

test "a diff is the plain version's, and turns A into B" (seed: u64, is_tiny: Bool) {
  layout = if is_tiny { tiny_pages } else { small_pages }
  var rng = random.new(seed), surveys = Surveys(spots(edit rng, 16))
  _ = saved(surveys.points(1), layout)
  for _ in 0..6 {
    size = surveys.latest().size
    first = rng.between(1, size)
    last = min(first + rng.below(5), size)
    points = spots(edit rng, rng.between(1, 4))
    if rng.chance(0.25) or size - (last - first + 1) + points.size < 2 {
      surveys.save_restore(rng.between(1, surveys.revisions.size))
    } else {
      surveys.save_replacement(Span { first, last }, points, layout)
    }
  }

  var store = Store.open("s")
  for a in 1..=7 {
    for b in 1..=7 {
      rows = printed_diff(edit store, a, b)
      expect rows == surveys.diff(a, b)
      expect patched(surveys.points(a), rows)
        == surveys.points(b).map(point => notation.point_text(point))
    }
  }
}

test "a diff reads only the pages around its gaps" {
  points = plain.wander(1, 60_000)
  var surveys = Surveys(points)
  (line, moved) = (saved(points, Layout {}), [100, 59_000])
  for number in moved {
    near = points[number - 1]
    span = Span { first: number, last: number }
    surveys.save_replacement(span, [Point { ..near, x: near.x + 1 }], Layout {})
  }

  surveys.save_restore(1)

  // Each reads a page of history, and in both revisions the pages on the way to each gap.
  for (a, b, numbers) in [(1, 4, moved[..0]), (1, 2, moved[..1]), (4, 3, moved[..])] {
    var store = Store.open("s"), lookup = Lookup(line)
    for number in numbers { _ = lookup.point(edit store.pages, number) }
    on_the_way = store.pages.pages_read
    _ = printed_diff(edit store, a, b)
    expect on_the_way <= 2 * numbers.size
      and store.pages.pages_read - on_the_way == 1 + 2 * on_the_way
  }
}
