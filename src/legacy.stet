// Opens a store that the first version wrote. That kept its catalog in a file of its own, and saved
// each change whole as `journal` before it copied it into `pages` and `catalog`.
import bytes { Bytes }
import crc
import io
import ./catalog as current
import ./damage { Damaged }
import ./geometry { Bounds, Point }
import ./page { Address, Branch }
import ./page_file { block_size }
import ./ranking { Stretch }
import ./space { Space }

pub data Link { address: Address, top: Point, bounds: Bounds, is_leaf: Bool }
pub data Line { whole: Stretch, root: Link?, revision: Size }
pub data Catalog { lines: Map<Text, Line> = Map(), space: Space = Space() }

data SavedPage { varints: List<u8>, links: List<Link> }

// The catalog after a change, and the pages that it writes, by their first blocks.
pub data Journal { catalog: Catalog, pages: Map<Size, List<u8>> = Map() }

Catalog is Bytes { is_saved = true }
Journal is Bytes { is_saved = true }
SavedPage is Bytes { is_saved = true }

fn Link.converted(self) -> page.Link {
  page.Link { address: @address, top: @top, bounds: @bounds, kind: :legacy_tree }
}

pub fn Catalog.converted(self) -> current.Catalog {
  var lines = Map<Text, current.History>()
  for name, line in @lines {
    root = line.root.map(link => link.converted())
    latest = current.Line { whole: line.whole, root, revision: line.revision }
    lines[name] = current.History(latest, :carried_over)
  }

  current.Catalog { lines, space: @space }
}

// Its pages stay in the store until a correction replaces them. They have a tree page's varints.
pub fn decode_page(stretch: Stretch, saved: [u8]) -> Branch? {
  found = try bytes.try_decode<SavedPage>(saved)
  var links = List<u8>()
  for link in found.links { page.put_link(edit links, link.converted()) }
  page.decode(stretch, page.assemble(found.varints, links))
}

// Returns the catalog, with the committed pages that may not be in the page file yet. Returns none
// if the folder has no store. A writer finishes any change that was cut off.
pub fn load(folder: Path, saved_journal: [u8]?, may_write: Bool) -> Journal? {
  if saved_journal is some(saved) {
    journal = bytes.try_decode<Journal>(checked(saved) else [])
      else fail Damaged { what: "its journal can't be read" }
    if not may_write { return journal }

    checkpoint(folder, journal)
    return Journal { catalog: journal.catalog }
  }

  if load_catalog(folder) is some(catalog) { return Journal { catalog } }
  if io.exists("{folder}/pages") { fail Damaged { what: "its catalog is missing" } }
  none
}

fn load_catalog(folder: Path) -> Catalog? {
  saved = io.read("{folder}/catalog") catch io.Error { reason: :missing, .. } { return none }
  bytes.try_decode<Catalog>(checked(saved) else [])
    else fail Damaged { what: "its catalog can't be read" }
}

// Returns none for a file or a folder of that name that may be the user's own.
fn own_catalog(folder: Path) -> Catalog? {
  load_catalog(folder) catch Damaged(_)
      | io.Error { reason: :is_folder | :not_file | :denied, .. } {
    none
  }
}

// A catalog that outlived its store's conversion would bring back the old lines if the new journal
// were lost.
pub fn remove_catalog(folder: Path) {
  // A file is only removed if it has just been read as a catalog of the first version.
  claim before io.remove(_, _) { last load_catalog returned some(_) }

  if own_catalog(folder) is not none { io.remove("{folder}/catalog") }
}

// Copies a saved journal's pages into the page file. It can be cut off anywhere, and run again,
// since that journal stays until the conversion replaces it.
fn checkpoint(folder: Path, journal: Journal) {
  claim if succeeds { io.File.sync returned _ }

  // The run that saved the journal may have been killed before the file's name was durable.
  io.sync(folder)

  file = io.open_to_write("{folder}/pages")

  // Blocks that the file gained before a failed sync are only mended by cutting them off. The
  // journal has every page that lies beyond the earlier catalog's end.
  if own_catalog(folder) is some(earlier) {
    file.resize(min(file.size(), earlier.space.end * block_size))
  } else if journal.has_every_page() {
    file.resize(0)
  }

  for block, saved in journal.pages { file.write_at(block * block_size, saved) }
  file.resize(journal.catalog.space.end * block_size)
  file.sync()
}

// It does if it's that of a store's first change, which comes before any catalog.
fn Journal.has_every_page(self) -> Bool {
  @pages.map((_, saved) => saved.size.ceil_div(block_size)).sum() == @catalog.space.end
}

// Returns a file's contents without their checksum, if that matches.
fn checked(saved: [u8]) -> [u8]? {
  size = saved.size - 4
  if size > 0 and saved.le32(size) == crc.crc32c(0, saved[..size]) { saved[..size] } else { none }
}
