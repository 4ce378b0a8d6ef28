// A store is a folder. Its file `pages` holds the pages, and `catalog` lists the lines and the free
// space. A change is committed by saving all of it as `journal`, which is then copied into the
// other two and removed. While a journal is there, it overrules them.
import bytes { Bytes }
import crc
import io
import ./page { Address, Branch, Link }
import ./ranking { Split, Stretch }
import ./space { Extent, Space }

// Pages start on sector boundaries, so that a torn write can't reach a neighbor.
const block_size = 512

// A stretch together with its hierarchy.
pub data Section { stretch: Stretch, branch: Branch }

pub data Halves { split: Split, before: Section, after: Section }

// A line of two points has no root page.
pub data Line { whole: Stretch, root: Link?, revision: Size }

pub fn Line.size(self) -> Size { @whole.last.number }

pub fn Line.section(self) -> Section {
  Section { stretch: @whole, branch: if @root is some(link) { :stored(link) } else { :empty } }
}

pub data Catalog { lines: Map<Text, Line> = Map(), space: Space = Space() }

// The catalog after a change, and the pages that it writes, by their first blocks.
data Journal { catalog: Catalog, pages: Map<Size, List<u8>> = Map() }

Catalog is Bytes { is_saved = true }
Journal is Bytes { is_saved = true }

pub data Damaged { what: Text }
pub data NoStore {}

pub type Access = read_only | update | create

// An open store holds a lock, so there's one writer or any number of readers. Its changes stay in
// memory until `commit`.
pub type Store {
  folder: Path,
  _lock: io.Lock,
  page_file: io.File?,
  journaled: Map<Size, List<u8>>,  // committed pages that may not be in the page file yet
  change: Journal,
  pub readonly pages_read: Size = 0,
}

pub fn Store.open(folder: Path, access: Access) -> Store {
  if access is :create { io.make_folders(folder) }
  lock = io.lock(
    "{folder}/",
    shared: access is :read_only,
  ) catch io.Error { reason: :missing, .. } {
    fail NoStore {}
  }

  var journal = load_journal(folder)
  if access is not :read_only and journal.take() is some(unfinished) {
    checkpoint(folder, unfinished)
  }

  committed = journal else Journal { catalog: load_catalog(folder, access) }
  Journal { catalog, pages } = take committed
  page_file: io.File? = if io.exists("{folder}/pages") { io.open("{folder}/pages") } else { none }
  Store { folder, _lock: lock, page_file, journaled: pages, change: Journal { catalog } }
}

pub fn Store.catalog(self) -> read Catalog { @change.catalog }

pub fn Store.pages_written(self) -> Size { @change.pages.size }

// Reads a page as it was when the store was opened, even if it has been freed since.
pub fn Store.read_page(edit self, stretch: Stretch, link: Link) -> Branch {
  @pages_read += 1
  if @page_bytes(link.address) is some(saved)
      and crc.crc32c(0, saved) == link.address.checksum
      and page.decode(stretch, saved) is some(branch) {
    return branch
  }

  fail Damaged { what: "the page at block {link.address.block} can't be read" }
}

fn Store.page_bytes(self, address: Address) -> List<u8>? {
  if @journaled.get(address.block) is some(saved) { return saved }

  file = try @page_file
  file.read_exact(address.block * block_size, address.size)
}

// Goes one level down a hierarchy, and reads a page if that's needed. A hierarchy can be as deep as
// its line is long, so walk it with a list of pending sections, and not by recursion.
pub fn Store.divide(edit self, take section: Section) -> Halves {
  Section { stretch, branch } = take section
  match take branch {
    :empty => panic("a stretch that's divided has a point inside it")
    :stored(link) => @divide(Section { stretch, branch: @read_page(stretch, link) })
    :split(split, before, after) => Halves {
      split,
      before: Section { stretch: stretch.until(split.vertex), branch: before },
      after: Section { stretch: stretch.since(split.vertex), branch: after },
    }
  }
}

pub fn Store.write_page(edit self, stretch: Stretch, branch: Branch) -> Link {
  saved = page.encode(stretch, branch)
  block = @change.catalog.space.allocate(saved.size.ceil_div(block_size)).start
  address = Address { block, size: u32(saved.size), checksum: crc.crc32c(0, saved) }
  @change.pages[block] = saved
  page.link_to(branch, address)
}

pub fn extent(address: Address) -> Extent {
  Extent { start: address.block, end: address.block + Int(address.size).ceil_div(block_size) }
}

pub fn Store.free_page(edit self, address: Address) {
  @change.catalog.space.release(extent(address))
}

pub fn Store.set_line(edit self, name: Str, line: Line) { @change.catalog.lines[name] = line }

pub fn Store.commit(take self) {
  // No page is overwritten until the whole change is safely in the journal.
  claim before io.File.write_at(_, _, _) { save_journal returned _ }
  claim before io.File.resize(_, _) { save_journal returned _ }
  claim if succeeds { save_journal returned _ }

  save_journal(@folder, @change)
  checkpoint(@folder, @change) catch e {
    Log.line("boundary: the change is saved, but stays in the journal for now: {e}")
  }
}

fn save_journal(folder: Path, journal: Journal) {
  claim if succeeds { io.save returned _ }

  io.save("{folder}/journal", with_checksum(bytes.encode(journal)))
}

// Moves a saved journal into the other files. It can be cut off anywhere, and run again.
fn checkpoint(folder: Path, journal: Journal) {
  claim before io.remove(_, _) { io.File.sync returned _ and io.save returned _ }

  // The run that saved the journal may have been killed before the file's name was durable.
  io.sync(folder)

  file = io.open_to_write("{folder}/pages")
  for block, saved in journal.pages { file.write_at(block * block_size, saved) }
  file.resize(journal.catalog.space.end * block_size)
  file.sync()
  io.save("{folder}/catalog", with_checksum(bytes.encode(journal.catalog)))
  io.remove("{folder}/journal")
}

fn load_journal(folder: Path) -> Journal? {
  saved = try read_checked(folder, "journal")
  bytes.try_decode<Journal>(saved) else fail Damaged { what: "its journal can't be read" }
}

fn load_catalog(folder: Path, access: Access) -> Catalog {
  if read_checked(folder, "catalog") is some(saved) {
    return bytes.try_decode<Catalog>(saved) else fail Damaged { what: "its catalog can't be read" }
  }

  if io.exists("{folder}/pages") { fail Damaged { what: "its catalog is missing" } }
  if access is not :create { fail NoStore {} }
  Catalog {}
}

fn with_checksum(take contents: List<u8>) -> List<u8> {
  contents.put_le32(crc.crc32c(0, contents))
  contents
}

// Returns a file's contents without their checksum, or none if there's no such file.
fn read_checked(folder: Path, name: Str) -> List<u8>? {
  var saved = io.read("{folder}/{name}") catch io.Error { reason: :missing, .. } { return none }
  size = saved.size - 4
  if size <= 0 or saved.le32(size) != crc.crc32c(0, saved[..size]) {
    fail Damaged { what: "its {name} can't be read" }
  }

  saved.truncate(size)
  saved
}
