// A line's hierarchy, and how a page of it is saved. A page holds the top of one branch, with links
// to the pages below. It counts its points from the start of its own stretch, so it stays valid
// when a correction elsewhere renumbers them.
import bytes { Bytes }
import leb128
import ./geometry { Bounds, Coordinate, Point }
import ./ranking { Split, Stretch, Vertex }

// Where a page is. Its checksum is kept here, and not in it, so that a stale page is noticed too.
pub data Address { block: Size, size: u32, checksum: u32 } where size > 0

// All that's needed to decide whether a page is worth reading.
pub data Link {
  address: Address,
  top: Point,      // the point that splits its stretch
  bounds: Bounds,  // around the points inside its stretch
  is_leaf: Bool,   // whether it has no pages below it
}

// The hierarchy of the points inside a stretch.
pub type Branch = empty | stored(Link) | split(Split, Branch, Branch)

pub fn Branch.top(self) -> Point? {
  match self {
    :empty => none
    :stored(link) => link.top
    :split(split, _, _) => split.vertex.point
  }
}

// Widens a rectangle to take in the branch's points.
pub fn Branch.widen(self, bounds: Bounds) -> Bounds {
  match self {
    :empty => bounds
    :stored(link) => bounds.union(link.bounds)
    :split(split, before, after) =>
      after.widen(before.widen(bounds.union(split.vertex.point.bounds())))
  }
}

fn Branch.has_links(self) -> Bool {
  match self {
    :empty => false
    :stored(_) => true
    :split(_, before, after) => before.has_links() or after.has_links()
  }
}

pub fn link_to(page: Branch, address: Address) -> Link {
  top = page.top() else panic("a page holds at least one point")
  Link { address, top, bounds: page.widen(top.bounds()), is_leaf: not page.has_links() }
}

// A page in preorder. A link is a single `link_mark` in `numbers`. A split is its place and flags,
// and then its x and y, each counted from its stretch's first point. An empty branch takes no room.
data Packed { numbers: List<Int> = [], links: List<Link> = [] }

// Most of the numbers are small, so they take half the room as varints.
data SavedPage { varints: List<u8>, links: List<Link> }

SavedPage is Bytes { is_saved = true }

fn Packed.to_bytes(self) -> List<u8> {
  var varints = List<u8>()
  for number in @numbers { leb128.put_zigzag(edit varints, number) }
  bytes.encode(SavedPage { varints, links: @links })
}

fn Packed.from_bytes(saved: [u8]) -> Packed? {
  page = try bytes.try_decode<SavedPage>(saved)
  var numbers = List<Int>(), at = 0
  while at < page.varints.size {
    numbers.push(leb128.from_zigzag(try leb128.read(page.varints, edit at)))
  }

  Packed { numbers, links: page.links }
}

const link_mark = 0
const corner_flag = 1
const repeated_flag = 2
const flag_bits = 2

pub fn encode(stretch: Stretch, page: Branch) -> List<u8> {
  var packed = Packed {}
  packed.add(stretch, page)
  packed.to_bytes()
}

fn Packed.add(edit self, stretch: Stretch, branch: Branch) {
  match branch {
    :empty => {}
    :stored(link) => {
      @numbers.push(link_mark)
      @links.push(link)
    }
    :split(split, before, after) => {
      (first, vertex) = (stretch.first, split.vertex)
      flags = Int(vertex.point.is_corner) * corner_flag + Int(split.is_repeated) * repeated_flag
      @numbers.push(((vertex.number - first.number) << flag_bits) | flags)
      @numbers.push(vertex.point.x - first.point.x)
      @numbers.push(vertex.point.y - first.point.y)
      @add(stretch.until(vertex), before)
      @add(stretch.since(vertex), after)
    }
  }
}

// Returns none if the bytes aren't a page that fits the stretch.
pub fn decode(stretch: Stretch, saved: [u8]) -> Branch? {
  var packed = try Packed.from_bytes(saved)
  packed.numbers.reverse()
  packed.links.reverse()
  page = try packed.pop_branch(stretch)
  if page is :split(_, _, _) and packed == (Packed {}) { page } else { none }
}

// Takes a branch from lists that have been reversed.
fn Packed.pop_branch(edit self, stretch: Stretch) -> Branch? {
  if stretch.inner_count() == 0 { return :empty }

  mark = try @numbers.pop()
  if mark == link_mark { return :stored(try @links.pop()) }

  (first, offset) = (stretch.first, mark >> flag_bits)
  if not (1 <= offset <= stretch.inner_count()) { return none }

  x = try Coordinate.of(try first.point.x.checked_add(try @numbers.pop()))
  y = try Coordinate.of(try first.point.y.checked_add(try @numbers.pop()))
  point = Point { x, y, is_corner: (mark & corner_flag) != 0 }
  vertex = Vertex { number: first.number + offset, point }
  before = try @pop_branch(stretch.until(vertex))
  after = try @pop_branch(stretch.since(vertex))
  :split(Split { vertex, is_repeated: (mark & repeated_flag) != 0 }, before, after)
}
