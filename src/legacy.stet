// Reads a store that the first version wrote. That kept its catalog in a file of its own, and saved
// each change whole as `journal` before it copied it into `pages` and `catalog`.
import bytes { Bytes }
import crc
import io
import ./catalog as current
import ./damage { Damaged }
import ./geometry { Bounds, Point }
import ./page { Address, Branch }
import ./ranking { Stretch }
import ./space { Space }

pub data Link { address: Address, top: Point, bounds: Bounds, is_leaf: Bool }
pub data Line { whole: Stretch, root: Link?, revision: Size }
pub data Catalog { lines: Map<Text, Line> = Map(), space: Space = Space() }

data SavedPage { varints: List<u8>, links: List<Link> }

// The catalog after a change, and the pages that it writes, by their first blocks.
pub data Journal { catalog: Catalog, pages: Map<Size, List<u8>> = Map() }

Catalog is Bytes { is_saved = true }
Journal is Bytes { is_saved = true }
SavedPage is Bytes { is_saved = true }

fn Link.converted(self) -> page.Link {
  page.Link { address: @address, top: @top, bounds: @bounds, kind: :legacy_tree }
}

pub fn Catalog.converted(self) -> current.Catalog {
  var lines = Map<Text, current.History>()
  for name, line in @lines {
    root = line.root.map(link => link.converted())
    latest = current.Line { whole: line.whole, root, revision: line.revision }
    lines[name] = current.History(latest, :carried_over)
  }

  current.Catalog { lines, space: @space }
}

// Its pages stay in the store for good, even once it's converted. They have a tree page's varints.
pub fn decode_page(stretch: Stretch, saved: [u8]) -> Branch? {
  found = try bytes.try_decode<SavedPage>(saved)
  var links = List<u8>()
  for link in found.links { page.put_link(edit links, link.converted()) }
  page.decode(stretch, page.assemble(found.varints, links))
}

// A store as its last change left it. If it has a journal, that change's pages may only be there.
pub data Contents { catalog: Catalog, journaled: Map<Size, List<u8>>? }

// Returns none if the folder has no store.
pub fn load(folder: Path, saved_journal: [u8]?) -> Contents? {
  if saved_journal is some(saved) {
    Journal { catalog, pages } = take bytes.try_decode<Journal>(checked(saved) else [])
      else fail Damaged { what: "its journal can't be read" }
    return Contents { catalog, journaled: pages }
  }

  if load_catalog(folder) is some(catalog) { return Contents { catalog, journaled: none } }
  if io.exists("{folder}/pages") { fail Damaged { what: "its catalog is missing" } }
  none
}

// Returns none if there's no file of that name.
pub fn load_catalog(folder: Path) -> Catalog? {
  saved = io.read("{folder}/catalog") catch io.Error { reason: :missing, .. } { return none }
  bytes.try_decode<Catalog>(checked(saved) else [])
    else fail Damaged { what: "its catalog can't be read" }
}

// Returns a file's contents without their checksum, if that matches.
fn checked(saved: [u8]) -> [u8]? {
  size = saved.size - 4
  if size > 0 and saved.le32(size) == crc.crc32c(0, saved[..size]) { saved[..size] } else { none }
}
