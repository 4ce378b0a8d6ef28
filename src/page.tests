fn stretch_of(first: Point, last: Point, start: Size = 1) -> Stretch {
  Stretch {
    first: Vertex { number: start, point: first },
    last: Vertex { number: start + 9, point: last },
  }
}

fn sample(top: Point, lower: Point, link: Link, start: Size = 1) -> Branch {
  before: Branch =
    :split(Split { vertex: Vertex { number: start + 1, point: lower } }, :empty, :empty)
  split = Split { vertex: Vertex { number: start + 2, point: top }, is_repeated: true }
  :split(split, before, :stored(link))
}

test "a page reads back, even after its stretch is renumbered" (points: [Point; 4], link: Link) {
  [first, lower, top, last] = points
  saved = encode(stretch_of(first, last), sample(top, lower, link))
  for start in [1, 500] {
    expect decode(stretch_of(first, last, start), saved) == sample(top, lower, link, start)
  }
}

test "a page with a wrong number is refused, or is exactly some other page" (
  points: [Point; 4],
  link: Link,
  position: u8,
  number: Int,
) {
  [first, lower, top, last] = points
  stretch = stretch_of(first, last)
  var packed = Packed {}
  packed.add(stretch, sample(top, lower, link))
  packed.numbers[Int(position) % packed.numbers.size] = number
  saved = packed.to_bytes()
  if decode(stretch, saved) is some(page) { expect encode(stretch, page) == saved }
}

test "a link sums up its page and the pages below" (address: Address) {
  bounds = Bounds { west: 5, south: -7, east: 9, north: 0 }
  below = Link { address, top: Point { x: 5, y: -7 }, bounds, is_leaf: true }
  top = Point { x: 2, y: 8 }
  expect link_to(sample(top, Point { x: 1, y: 1 }, below), address)
    == Link { address, top, bounds: Bounds { ..bounds, west: 1, north: 8 }, is_leaf: false }
}
