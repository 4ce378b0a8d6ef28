import ./geometry { Point }
import ./notation

const thousandth = 1_000_000

fn numbered(points: [Point], first: Size = 1) -> List<Vertex> {
  List.filled_by(points.size, i => Vertex { number: first + i, point: points[i] })
}

fn printed(pieces: [List<Vertex>], is_numbered: Bool) -> List<u8> {
  var printer = Printer(is_numbered), out = List<u8>()
  for piece in pieces { printer.draw(piece[0], piece[1..], text => out.extend(text)) }
  printer.flush(text => out.extend(text))
  out
}

fn expect_plain_rows(points: [Point], first: Size = 1) {
  vertices = numbered(points, first)
  expect printed([vertices], is_numbered: false)
    == points.map(point => "{notation.point_text(point)}\n").join("").bytes
  expect printed([vertices], is_numbered: true)
    == vertices.map(each => "{each.number} {notation.point_text(each.point)}\n").join("").bytes
}

test "rows are spelled as the plain version spells them" (first: Point, rest: List<Point>) {
  expect_plain_rows([first] + rest)
}

test "neighbors that share their thousands are spelled as in the plain version" (
  start: i32,
  steps: List<(i16, Bool)>,
) {
  var x = Int(start) / 8 * thousandth * each(1, 1000), points = [Point { x, y: -x }].list()
  for (step, is_fine) in steps {
    x += Int(step) * if is_fine { 1000 } else { 50 * thousandth }
    points.push(Point { x, y: -x })
  }

  expect_plain_rows(points)
}

test "the longest rows fit, across many writes" {
  far = geometry.max_coordinate
  values = [-far, -far, 1 - far, far, far, far - thousandth, thousand, thousand - thousandth, 0, -1]
  points = values.map(x => Point { x, y: x, is_corner: true })
  expect_plain_rows(points, first: (1 << 56) - 20)

  pieces = List.filled_by(2000, i => numbered(points[..2], first: 1 + i))
  expect printed(pieces, is_numbered: false)
    == "{notation.point_text(points[0])}\n".repeat(2001).bytes
}

test "a blank row separates pieces that don't meet" {
  points = [Point { x: one, y: 0 }, Point { x: 0, y: one }]
  expect printed([numbered(points), numbered(points, first: 7)], is_numbered: true)
    == "1 1 0\n2 0 1\n\n7 1 0\n8 0 1\n".bytes
}
