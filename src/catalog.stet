// The page that lists a store's lines and its free space.
import cursor { Cursor }
import leb128
import ./page { Link }
import ./ranking { Stretch, Vertex }
import ./space { Extent, Space }
import ./wire { Malformed, read_size }

// A line of two points has no root page.
pub data Line { whole: Stretch, root: Link?, revision: Size }

pub fn Line.size(self) -> Size { @whole.last.number }

pub data Catalog { lines: Map<Text, Line> = Map(), space: Space = Space() }

// The most bytes that freeing or allocating one extent adds.
pub const hole_size = 3 * leb128.max_size

pub fn Catalog.encode(self) -> List<u8> {
  var out = List<u8>()
  leb128.put(edit out, u64(@lines.size))
  for name, line in @lines {
    cursor.put_length_prefixed(edit out, name)
    leb128.put(edit out, u64(line.revision))
    leb128.put(edit out, u64(line.size()))
    wire.put_point(edit out, line.whole.first.point)
    wire.put_point(edit out, line.whole.last.point)
    if line.root is some(link) { page.put_link(edit out, link) }
  }

  leb128.put(edit out, u64(@space.end))
  leb128.put(edit out, u64(@space.holes.size))
  var previous_end: Size = 0
  for hole in @space.holes {
    leb128.put(edit out, u64(hole.start - previous_end))
    leb128.put(edit out, u64(hole.end - hole.start))
    previous_end = hole.end
  }

  out
}

// Any bytes after the catalog are padding.
pub fn decode(saved: [u8]) -> Catalog? {
  var input = cursor.new(saved)
  read_catalog(edit input) catch _ { return none }
}

fn read_catalog(edit input: Cursor) -> Catalog {
  var lines = Map<Text, Line>()
  for _ in 0..read_size(edit input) {
    name = input.length_prefixed().utf8() else fail Malformed {}
    lines[name] = read_line(edit input)
  }

  end = read_size(edit input)
  var holes = List<Extent>()
  for _ in 0..read_size(edit input) {
    first = (holes.last()?.end else 0) + read_size(edit input)
    last = first + read_size(edit input)
    if not (first < last < end) { fail Malformed {} }
    holes.push(Extent { start: first, end: last })
  }

  Catalog { lines, space: Space.with_holes(holes, end) else fail Malformed {} }
}

fn read_line(edit input: Cursor) -> Line {
  (revision, size) = (read_size(edit input), read_size(edit input))
  if size < 2 { fail Malformed {} }

  first = Vertex { number: 1, point: wire.read_point(edit input) }
  last = Vertex { number: size, point: wire.read_point(edit input) }
  root: Link? = if size > 2 { page.read_link(edit input) } else { none }
  Line { whole: Stretch { first, last }, root, revision }
}
