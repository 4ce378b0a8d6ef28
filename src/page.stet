// A line's hierarchy, and how a page of it is saved. A page holds the top of one branch, with links
// to the pages below. It counts its points from the start of its own stretch, so it stays valid
// when a correction elsewhere renumbers them.
import cursor { Cursor }
import leb128
import ./geometry { Bounds, Coordinate, Point }
import ./leaf { Encoded, Summary }
import ./outline
import ./ranking { Split, Stretch, Vertex }
import ./wire { Malformed }

// Where a page is. Its checksum is kept here, and not in it, so that a stale page is noticed too.
pub data Address { block: Size, size: u32, checksum: u32 } where size > 0

// All that's needed to decide whether a page is worth reading.
pub data Link {
  address: Address,
  top: Point,      // the point that splits its stretch
  bounds: Bounds,  // around the points inside its stretch
  kind: Kind,
}

pub type Kind =
  | tree
  | legacy_tree         // as the first version saved it
  | leaf(Box<Summary>)  // boxed, since a walk may hold a branch for each point of a line

// The hierarchy of the points inside a stretch.
pub type Branch = empty | stored(Link) | split(Split, Branch, Branch)

pub fn Branch.top(self) -> Point? {
  match self {
    :empty => none
    :stored(link) => link.top
    :split(split, _, _) => split.vertex.point
  }
}

pub spec fn Branch.covers(self, point: Point) -> Bool {
  match self {
    :empty => false
    :stored(link) => link.bounds.has(point)
    :split(split, before, after) =>
      split.vertex.point == point or before.covers(point) or after.covers(point)
  }
}

// Widens a rectangle to take in the branch's points.
pub fn Branch.widen(self, bounds: Bounds) -> Bounds {
  claim every point: Point {
    if bounds.has(point) or @covers(point) { result.has(point) }
  }

  match self {
    :empty => bounds
    :stored(link) => bounds.union(link.bounds)
    :split(split, before, after) =>
      after.widen(before.widen(bounds.union(split.vertex.point.bounds())))
  }
}

pub fn link_to(page: Branch, address: Address, kind: Kind = :tree) -> Link {
  top = page.top() else panic("a page holds at least one point")
  Link { address, top, bounds: page.widen(top.bounds()), kind }
}

pub fn link_to_leaf(page: Encoded, address: Address) -> Link {
  Link { address, top: page.top, bounds: page.bounds, kind: :leaf(Box.of(page.summary)) }
}

pub fn put_address(edit out: List<u8>, address: Address) {
  leb128.put(edit out, u64(address.block))
  out.put_le32(address.size)
  out.put_le32(address.checksum)
}

pub fn read_address(edit input: Cursor) -> Address {
  (block, size, checksum) = (wire.read_size(edit input), input.le32(), input.le32())
  if size == 0 { fail Malformed {} }
  Address { block, size, checksum }
}

pub fn put_link(edit out: List<u8>, link: Link) {
  put_address(edit out, link.address)
  wire.put_point(edit out, link.top)
  for edge in [link.bounds.west, link.bounds.south, link.bounds.east, link.bounds.north] {
    out.put_le_i64(edge)
  }

  match link.kind {
    :tree => out.push(0)
    :legacy_tree => out.push(1)
    :leaf(summary) => {
      out.push(2)
      out.put_le32(summary.track_size)
      out.put_le32(summary.track_checksum)
      summary.outlines.put(edit out)
    }
  }
}

pub fn read_link(edit input: Cursor) -> Link {
  address = read_address(edit input)
  top = wire.read_point(edit input)
  (west, south) = (wire.read_coordinate(edit input), wire.read_coordinate(edit input))
  (east, north) = (wire.read_coordinate(edit input), wire.read_coordinate(edit input))
  kind: Kind = match input.u8() {
    0 => :tree
    1 => :legacy_tree
    2 => {
      (track_size, track_checksum) = (input.le32(), input.le32())
      if track_size == 0 { fail Malformed {} }
      :leaf(Box.of(Summary { track_size, track_checksum, outlines: outline.read(edit input) }))
    }
    else => fail Malformed {}
  }

  Link { address, top, bounds: Bounds { west, south, east, north }, kind }
}

// A tree page has some varints, and then its links. The varints are in preorder. A link is a
// single `link_mark`. A split is its place and flags, and then its x and y, each counted from its
// stretch's first point. An empty branch takes no room.
const link_mark = 0
const corner_flag = 1
const repeated_flag = 2
const flag_bits = 2

pub fn encode(stretch: Stretch, page: Branch) -> List<u8> {
  var varints = List<u8>(), links = List<u8>()
  put_branch(edit varints, edit links, stretch, page)
  assemble(varints, links)
}

pub fn assemble(varints: [u8], links: [u8]) -> List<u8> {
  var saved = List<u8>()
  cursor.put_length_prefixed(edit saved, varints)
  saved.extend(links)
  saved
}

fn put_branch(edit varints: List<u8>, edit links: List<u8>, stretch: Stretch, branch: Branch) {
  match branch {
    :empty => {}
    :stored(link) => {
      leb128.put_zigzag(edit varints, link_mark)
      put_link(edit links, link)
    }
    :split(split, before, after) => {
      (first, vertex) = (stretch.first, split.vertex)
      flags = Int(vertex.point.is_corner) * corner_flag + Int(split.is_repeated) * repeated_flag
      leb128.put_zigzag(edit varints, ((vertex.number - first.number) << flag_bits) | flags)
      leb128.put_zigzag(edit varints, vertex.point.x - first.point.x)
      leb128.put_zigzag(edit varints, vertex.point.y - first.point.y)
      put_branch(edit varints, edit links, stretch.until(vertex), before)
      put_branch(edit varints, edit links, stretch.since(vertex), after)
    }
  }
}

// Returns none if the bytes aren't a page that fits the stretch.
pub fn decode(stretch: Stretch, saved: [u8]) -> Branch? {
  {
    var links = cursor.new(saved)
    var varints = cursor.new(links.length_prefixed())
    page = read_branch(edit varints, edit links, stretch)
    if page is :split(_, _, _) and varints.is_at_end() and links.is_at_end() { return page }
  } catch _ {}

  none
}

fn read_branch(edit varints: Cursor, edit links: Cursor, stretch: Stretch) -> Branch {
  if stretch.inner_count() == 0 { return :empty }

  mark = varints.zigzag_varint()
  if mark == link_mark { return :stored(read_link(edit links)) }

  (first, offset) = (stretch.first, mark >> flag_bits)
  if not (1 <= offset <= stretch.inner_count()) { fail Malformed {} }

  x = moved(first.point.x, varints.zigzag_varint()) else fail Malformed {}
  y = moved(first.point.y, varints.zigzag_varint()) else fail Malformed {}
  point = Point { x, y, is_corner: (mark & corner_flag) != 0 }
  vertex = Vertex { number: first.number + offset, point }
  before = read_branch(edit varints, edit links, stretch.until(vertex))
  after = read_branch(edit varints, edit links, stretch.since(vertex))
  :split(Split { vertex, is_repeated: (mark & repeated_flag) != 0 }, before, after)
}

fn moved(from: Coordinate, by: Int) -> Coordinate? { Coordinate.of(try from.checked_add(by)) }
