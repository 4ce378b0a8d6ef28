fn stretch_of(first: Point, last: Point, start: Size = 1) -> Stretch {
  Stretch {
    first: Vertex { number: start, point: first },
    last: Vertex { number: start + 9, point: last },
  }
}

fn sample(top: Point, lower: Point, link: Link, start: Size = 1) -> Branch {
  before: Branch =
    :split(Split { vertex: Vertex { number: start + 1, point: lower } }, :empty, :empty)
  split = Split { vertex: Vertex { number: start + 2, point: top }, is_repeated: true }
  :split(split, before, :stored(link))
}

test "a page reads back, even after its stretch is renumbered" (points: [Point; 4], link: Link) {
  [first, lower, top, last] = points
  saved = encode(stretch_of(first, last), sample(top, lower, link))
  for start in [1, 500] {
    expect decode(stretch_of(first, last, start), saved) == sample(top, lower, link, start)
  }
}

test "a page with a wrong number is refused, or is exactly some other page" (
  points: [Point; 4],
  link: Link,
  position: u8,
  number: Int,
) {
  [first, lower, top, last] = points
  stretch = stretch_of(first, last)
  var varints = List<u8>(), links = List<u8>()
  put_branch(edit varints, edit links, stretch, sample(top, lower, link))

  var input = cursor.new(varints), changed = List<u8>()
  for at in 0..7 {
    original = input.zigzag_varint()
    leb128.put_zigzag(edit changed, if at == position % 7 { number } else { original })
  }

  expect input.is_at_end()
  saved = assemble(changed, links)
  if decode(stretch, saved) is some(page) { expect encode(stretch, page) == saved }
}

test "a link sums up its page and the pages below" (address: Address) {
  bounds = Bounds { west: 5, south: -7, east: 9, north: 0 }
  below = Link { address, top: Point { x: 5, y: -7 }, bounds, kind: :legacy_tree }
  top = Point { x: 2, y: 8 }
  expect link_to(sample(top, Point { x: 1, y: 1 }, below), address)
    == Link { address, top, bounds: Bounds { ..bounds, west: 1, north: 8 }, kind: :tree }
}
