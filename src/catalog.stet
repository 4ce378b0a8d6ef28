// The page that lists a store's lines and its free space.
import cursor { Cursor }
import leb128
import ./page { Address, Link }
import ./ranking { Span, Stretch, Vertex }
import ./space { Extent, Space }
import ./wire { Malformed, read_size }

// A line as it stood at one revision. A line of two points has no root page.
pub data Line { whole: Stretch, root: Link?, revision: Size }

pub fn Line.size(self) -> Size { @whole.last.number }

// How a revision came about.
pub type Origin =
  | imported
  | carried_over          // from a store that kept no history
  | replaced(Span, Size)  // that stretch of the revision before, with this many points
  | restored(Size)        // with the very points of this revision

// A note has a page of its own, so that a long one doesn't slow the commands that don't print it.
pub data Revision { line: Line, origin: Origin, note: Address? = none }

// The revisions of a line that are kept, from number `first` on. The earlier ones are in `pages`,
// in order, and only the last of those may have room for more.
pub data History { latest: Revision, first: Size, pages: List<Address> = [] }

// This makes a page of about 14 KB.
pub const revisions_per_page = 128

pub fn History.new(take line: Line, origin: Origin = :imported, note: Address? = none) -> History {
  History { first: line.revision, latest: Revision { line, origin, note } }
}

pub fn History.last(self) -> Size { @latest.line.revision }

pub fn History.keeps(self, number: Int) -> Bool { @first <= number <= @last() }

pub fn History.earlier_count(self) -> Int { @last() - @first }

pub data Catalog { lines: Map<Text, History> = Map(), space: Space = Space() }

// The most bytes that freeing or allocating one extent adds.
pub const hole_size = 3 * leb128.max_size

// The second version's catalog has no signature and no histories. That version reads these bytes as
// one line whose name isn't UTF-8, so it refuses the store and can't free the pages of a history.
const signature: [u8] = [1, 1, 0xff]

pub fn Catalog.encode(self) -> List<u8> {
  var out = copy signature
  leb128.put(edit out, u64(@lines.size))
  for name, history in @lines {
    cursor.put_length_prefixed(edit out, name)
    put_revision(edit out, history.latest)
    leb128.put(edit out, u64(history.first))
    for address in history.pages { page.put_address(edit out, address) }
  }

  leb128.put(edit out, u64(@space.end))
  leb128.put(edit out, u64(@space.holes.size))
  var previous_end: Size = 0
  for hole in @space.holes {
    leb128.put(edit out, u64(hole.start - previous_end))
    leb128.put(edit out, u64(hole.end - hole.start))
    previous_end = hole.end
  }

  out
}

// A page of a history is just these, one after another.
pub fn put_revision(edit out: List<u8>, revision: Revision) {
  line = revision.line
  leb128.put(edit out, u64(line.revision))
  leb128.put(edit out, u64(line.size()))
  wire.put_point(edit out, line.whole.first.point)
  wire.put_point(edit out, line.whole.last.point)
  if line.root is some(link) { page.put_link(edit out, link) }

  match revision.origin {
    :imported => out.push(0)
    :carried_over => out.push(1)
    :replaced(span, count) => {
      out.push(2)
      for number in [span.first, span.last, count] { leb128.put(edit out, u64(number)) }
    }
    :restored(number) => {
      out.push(3)
      leb128.put(edit out, u64(number))
    }
  }

  out.push(u8(revision.note is not none))
  if revision.note is some(address) { page.put_address(edit out, address) }
}

// Any bytes after the catalog are padding.
pub fn decode(saved: [u8]) -> Catalog? {
  var input = cursor.new(saved.strip_prefix(signature) else saved)
  read_catalog(edit input, has_histories: saved.starts_with(signature)) catch _ { return none }
}

fn read_catalog(edit input: Cursor, has_histories: Bool) -> Catalog {
  var lines = Map<Text, History>()
  for _ in 0..read_size(edit input) {
    name = input.length_prefixed().utf8() else fail Malformed {}
    lines[name] = if has_histories {
      read_history(edit input)
    } else {
      History(read_line(edit input), :carried_over)
    }
  }

  end = read_size(edit input)
  var holes = List<Extent>()
  for _ in 0..read_size(edit input) {
    first = (holes.last()?.end else 0) + read_size(edit input)
    last = first + read_size(edit input)
    if not (first < last < end) { fail Malformed {} }
    holes.push(Extent { start: first, end: last })
  }

  Catalog { lines, space: Space.with_holes(holes, end) else fail Malformed {} }
}

fn read_history(edit input: Cursor) -> History {
  var history = History { latest: read_revision(edit input), first: read_size(edit input) }
  if history.earlier_count() < 0 { fail Malformed {} }

  for _ in 0..history.earlier_count().ceil_div(revisions_per_page) {
    history.pages.push(page.read_address(edit input))
  }

  history
}

pub fn decode_revisions(saved: [u8]) -> List<Revision>? {
  var input = cursor.new(saved), revisions = List<Revision>()
  while not input.is_at_end() {
    revisions.push(read_revision(edit input) catch _ { return none })
  }

  revisions
}

fn read_revision(edit input: Cursor) -> Revision {
  line = read_line(edit input)
  origin: Origin = match input.u8() {
    0 => :imported
    1 => :carried_over
    2 => {
      (first, last) = (read_size(edit input), read_size(edit input))
      :replaced(Span { first, last }, read_size(edit input))
    }
    3 => :restored(read_size(edit input))
    else => fail Malformed {}
  }

  note: Address? = if wire.read_flag(edit input) { page.read_address(edit input) } else { none }
  Revision { line, origin, note }
}

fn read_line(edit input: Cursor) -> Line {
  (revision, size) = (read_size(edit input), read_size(edit input))
  if size < 2 { fail Malformed {} }

  first = Vertex { number: 1, point: wire.read_point(edit input) }
  last = Vertex { number: size, point: wire.read_point(edit input) }
  root: Link? = if size > 2 { page.read_link(edit input) } else { none }
  Line { whole: Stretch { first, last }, root, revision }
}
