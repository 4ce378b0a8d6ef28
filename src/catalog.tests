import ./geometry { Point }

type Blocks = Int where 1 <= it <= 1000

test "a catalog reads back, with any padding" (
  entries: List<(Text, Point, Point, Link?, u32, Origin, Address?, List<Address>)>,
  extents: List<(Blocks, Bool)>,
) {
  var catalog = Catalog {}
  for (name, from, to, root, count, origin, note, pages) in entries {
    last = Vertex { number: if root is none { 2 } else { 3 + count }, point: to }
    whole = Stretch { first: Vertex { number: 1, point: from }, last }
    line = Line { whole, root, revision: count + max(pages.size * revisions_per_page - 1, 0) }
    catalog.lines[name] = History { latest: Revision { line, origin, note }, first: count, pages }
  }

  taken = extents.map(((blocks, _)) => catalog.space.allocate(blocks))
  for at, extent in taken {
    size = catalog.encode().size
    if extents[at].1 { catalog.space.release(extent) }
    expect catalog.encode().size <= size + hole_size
  }

  saved = catalog.encode()
  expect decode(saved + [0, 0]) == catalog
  expect decode(saved[..saved.size - 1]) is none

  // This is how the second version reads a catalog.
  var input = cursor.new(saved)
  expect read_catalog(edit input, has_histories: false) fails Malformed {}
}
