// A store is a folder. Its file `pages` holds the pages, and one of them is the catalog, which
// lists the lines and the free space. The file `journal` says where the latest catalog is. This
// opens a store for reading, and `writer` opens one for a change.
import io
import ./catalog { Catalog }
import ./opening { NoStore }
import ./page { Address }
import ./page_file { PageFile, extent, unreadable_catalog }
import ./space { Extent }

pub type Store {
  lock: io.Lock?,  // none in a snapshot
  pub pages: PageFile,
  pub readonly catalog: Catalog,
  catalog_address: Address?,  // none in a store of the first version
}

// Opens the store, and keeps changes out for as long as it's open.
pub fn Store.open(folder: Path) -> Store {
  lock = opening.lock(folder, :reading)
  var store = take Head.read(folder).load() else fail unreadable_catalog()
  store.lock = lock
  store
}

// Opens the store as it is now, for a reader that mustn't hold up changes. They never touch a
// revision's pages, but they move the catalog and a history's last page, so those are read first.
pub fn Store.snapshot(folder: Path, history_of: Str? = none) -> Store {
  claim if succeeds { result.lock is none }

  if try_snapshot(folder, history_of) is some(store) { return store }

  // One of those pages has just been moved, or it's damaged. Only holding the lock tells which. A
  // damaged history is reported when it's needed.
  var store = Store.open(folder)
  _ = store.pin_last_page(history_of)
  store.lock = none
  store
}

// Holds the lock only for the journal, since readers that overlap would shut a writer out. Returns
// none if the catalog or the history's last page can't be read afterwards.
fn try_snapshot(folder: Path, history_of: Str?) -> Store? {
  lock = opening.lock(folder, :reading)
  head = Head.read(folder)
  _ = take lock

  var store = try head.load()
  if store.pin_last_page(history_of) { store } else { none }
}

// Returns false if the line's history has a last page that can't be read.
fn Store.pin_last_page(edit self, name: Str?) -> Bool {
  line = name else return true
  address = @catalog.lines.get(line)?.pages.last() else return true
  @pages.pin(address)
}

// The blocks that no line's pages have.
pub fn Store.other_extents(self) -> List<Extent> {
  var extents = copy @catalog.space.holes
  if @catalog_address is some(address) { extents.push(extent(address)) }
  extents
}

// All that has to be read while the folder is locked. A later version's catalog is a page.
type Head = first_version(PageFile, Catalog) | later_version(PageFile, Address)

fn Head.read(folder: Path) -> Head {
  match opening.find(folder, :reading) {
    :nothing => fail NoStore {}
    :first_version(contents) => {
      pages = PageFile(opening.open_pages(folder, :reading), contents.journaled else Map())
      :first_version(pages, contents.catalog.converted())
    }
    :later_version(latest, _) => {
      address = latest.entry.catalog else fail NoStore {}
      :later_version(PageFile(opening.open_pages(folder, :reading)), address)
    }
  }
}

// Returns a store with no lock, or none if its catalog can't be read.
fn Head.load(take self) -> Store? {
  match take self {
    :first_version(pages, catalog) => Store { lock: none, pages, catalog, catalog_address: none }
    :later_version(pages, address) => {
      catalog = try pages.read_catalog(address)
      Store { lock: none, pages, catalog, catalog_address: address }
    }
  }
}
