import system { FakeDisk }
import ./catalog { Revision }
import ./geometry { Point }
import ./helpers
import ./history
import ./page { Branch }
import ./plain
import ./ranking { Span, Split }
import ./writer { Writer }

with Fs, Disk, FileInfo, FileControl = FakeDisk.new()

const hill: List<Point> = [
  Point { x: 0, y: 0 },
  Point { x: 1, y: 1 },
  Point { x: 2, y: 9 },
  Point { x: 3, y: 0 },
]

fn store_with_hill() -> Writer {
  var writer = Writer.create("s")
  line = helpers.file_new_line(edit writer, hill)
  writer.set_line("hill", History(line))
  writer.commit()
  Writer.open("s")
}

fn split_at(number: Size, take after: Branch) -> Branch {
  :split(Split { vertex: Vertex { number, point: hill[number - 1] } }, :empty, after)
}

// Commits what the writer has done, and expects a check to find this damage.
fn expect_found(take writer: Writer, what: Str) {
  writer.commit()

  var store = Store.open("s"), found = ""
  check_store(edit store) catch Damaged(damage) { found = damage.what }
  expect found == what
}

test "a split that isn't the farthest point is found" {
  var writer = store_with_hill()
  whole = plain.stretch(hill, 1, 4)
  root = writer.write_page(whole, split_at(2, split_at(3, :empty)))
  writer.set_line("hill", History(Line { whole, root, revision: 1 }))
  expect_found(writer, "point 2 of hill is ranked wrongly")
}

test "a leaf's split that isn't the farthest point is found" {
  points = [Point { x: -9, y: 0 }, Point { x: -8, y: 99 }].list() + hill
  var writer = Writer.create("s")
  sheet = Sheet {
    xs: points.map(each => each.x),
    ys: points.map(each => each.y),
    choices: [1, 1, 1, 1],
  }

  line = Line { whole: plain.stretch(points, 1, 6), root: writer.write_leaf(sheet), revision: 1 }
  writer.set_line("hill", History(line))
  expect_found(writer, "point 4 of hill is ranked wrongly")
}

test "a corner below a plain point, or below a nearer corner, is found" {
  is_top_a_corner = each(false, true)
  var writer = Writer.create("s")
  (top, lower) = if is_top_a_corner { (2, 3) } else { (3, 2) }
  corner = Vertex { number: lower, point: Point { ..hill[lower - 1], is_corner: true } }
  below: Branch = :split(Split { vertex: corner }, :empty, :empty)
  split = Split {
    vertex: Vertex { number: top, point: Point { ..hill[top - 1], is_corner: is_top_a_corner } },
  }

  whole = plain.stretch(hill, 1, 4)
  root = writer.write_page(
    whole,
    if top < lower { :split(split, :empty, below) } else { :split(split, below, :empty) },
  )
  writer.set_line("hill", History(Line { whole, root, revision: 1 }))
  expect_found(writer, "point 2 of hill is ranked wrongly")
}

test "a link with the wrong summary is found" {
  var writer = store_with_hill()
  var line = copy writer.catalog.lines["hill"].latest.line
  if edit line.root is some(link) and edit link.kind is :leaf(summary) {
    if each(false, true) {
      summary.outlines.levels[0].floor = 0
    } else {
      summary.track_checksum ^= 1
    }
  }

  writer.set_line("hill", History(line))
  expect_found(writer, "a link in hill doesn't match its page")
}

test "a link with the wrong rectangle is found" {
  var writer = store_with_hill()
  line = writer.catalog.lines["hill"].latest.line
  root = line.root.map(link => Link { ..link, bounds: link.top.bounds() })
  writer.set_line("hill", History(Line { ..line, root }))
  expect_found(writer, "a link in hill doesn't match its page")
}

test "a page that two lines share is found" {
  var writer = store_with_hill()
  writer.set_line("twin", writer.catalog.lines["hill"])
  expect_found(writer, "a block is lost, or used twice")
}

const whole_hill: Span = Span { first: 1, last: 4 }

// Gives the hill a second revision that has these points.
fn correct_hill(edit writer: Writer, points: [Point], origin: Origin) {
  line = Line { ..helpers.file_new_line(edit writer, points), revision: 2 }
  history.add(edit writer, "hill", Revision { line, origin })
}

test "damage that only an earlier revision has is found" {
  var writer = store_with_hill()
  correct_hill(edit writer, hill[1..], :replaced(whole_hill, 3))
  Fs.files["s/pages"][0] ^= 1
  expect_found(writer, "the page at block 0 can't be read")
}

test "a page that two revisions share with different ends is found" {
  var writer = store_with_hill()
  line = writer.catalog.lines["hill"].latest.line
  var moved = copy line
  moved.whole.first.point.y += 1
  writer.set_line("hill", History(moved))
  latest = Revision { line: Line { ..line, revision: 2 }, origin: :replaced(whole_hill, 4) }
  history.add(edit writer, "hill", latest)
  expect_found(writer, "a link in hill doesn't match its page")
}

test "a revision that couldn't have come about as its history says is found" {
  var writer = store_with_hill()
  origin = each(
    Origin.imported,
    Origin.replaced(whole_hill, 4),
    Origin.replaced(Span { first: 4, last: 5 }, 1),
    Origin.restored(1),
    Origin.restored(2),
  )

  correct_hill(edit writer, hill[1..], origin)
  expect_found(writer, "revision 2 of hill doesn't follow from its history")
}
