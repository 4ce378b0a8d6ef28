type Blocks = Int where 1 <= it <= 4
type Step = allocate(Blocks) | release(u8)

test "every block is either free or held by one page" (steps: List<Step>) {
  var space = Space(), held = List<Extent>()
  for step in steps {
    match step {
      :allocate(blocks) => held.push(space.allocate(blocks))
      :release(which) => if held.size > 0 { space.release(held.remove(Int(which) % held.size)) }
    }

    var next = 0
    for extent in (held + space.holes).sorted_by(each => each.start) {
      expect extent.start == next
      next = extent.end
    }

    expect next == space.end
  }

  for extent in held { space.release(extent) }
  expect space == Space()
}

test "neighboring holes join, and are used before the file grows" {
  var space = Space()
  (a, b, _) = (space.allocate(2), space.allocate(3), space.allocate(1))
  space.release(a)
  space.release(b)
  expect space.allocate(5) == Extent { start: 0, end: 5 }
}

test "a page takes the smallest hole that it fits" {
  var space = Space()
  extents = [5, 1, 3, 1, 1, 1].map(blocks => space.allocate(blocks))
  for at in [0, 2, 4] { space.release(extents[at]) }
  expect space.allocate(2) == Extent { start: 6, end: 8 }
}
