// Keeps a line's revisions. The catalog has the latest, and lists the pages that have the earlier
// ones. A revision is only a link to its top page, so it shares whatever a change left alone.
import ./catalog { History, Revision, revisions_per_page }
import ./damage { Damaged }
import ./page { Address }
import ./page_file { PageFile }
import ./store { Store }

// Makes this the line's latest revision, and keeps the one that was.
pub fn add(edit store: Store, name: Str, take revision: Revision) {
  require store.catalog.lines.get(name)?.last() == revision.line.revision - 1
  spec had = (old store).catalog.lines[name]

  // Only the history's last page is given up, and the page that's written starts with its bytes.
  claim before Store.free_page(_, freed) { had.pages.last() == freed }
  claim before Store.free_page(_, _) { Store.write_bytes never called }
  claim before Store.write_bytes(_, written, _) {
    every Store.free_page(_, freed) returned _ {
      any PageFile.read_bytes(_, address) returned saved {
        address == freed and saved.is_prefix_of(written)
      }
    }
  }

  // The history starts where it did, keeps its other pages, and ends with the one that's written.
  claim if succeeds {
    now = store.catalog.lines[name]
    others = had.pages.size - Store.free_page.calls.size
    now.first == had.first
      and now.latest == revision
      and any Store.write_bytes returned address { now.pages == had.pages[..others] + [address] }
  }

  claim every other: Text {
    if other != name {
      store.catalog.lines.get(other) == (old store).catalog.lines.get(other)
    }
  }

  var history = copy store.catalog.lines[name], saved = List<u8>()
  if history.earlier_count() % revisions_per_page != 0 {
    unfilled = history.pages.pop() else panic("an earlier revision is in a page")
    saved = store.pages.read_bytes(unfilled)
    store.free_page(unfilled)
  }

  catalog.put_revision(edit saved, history.latest)
  history.pages.push(store.write_bytes(saved, will_move: true))
  history.latest = revision
  store.set_line(name, history)
}

pub fn write_note(edit store: Store, note: Str?) -> Address? {
  store.write_bytes(copy (try note).bytes)
}

pub fn read_note(edit pages: PageFile, address: Address) -> Text {
  pages.read_bytes(address).into_text() else fail Damaged { what: "a note can't be read" }
}

// Finds a line's revisions, and reads each page of them only once.
pub type Revisions { pub readonly history: History, pages: Map<Size, List<Revision>> = Map() }

pub fn Revisions.new(take history: History) -> Revisions { Revisions { history } }

pub fn Revisions.get(edit self, edit pages: PageFile, number: Size) -> Revision {
  require @history.keeps(number)
  claim if succeeds { result.line.revision == number }

  if number == @history.last() { return @history.latest }

  place = number - @history.first
  at = place / revisions_per_page
  if not @pages.has(at) {
    @pages[at] = catalog.decode_revisions(pages.read_bytes(@history.pages[at])) else []
  }

  if @pages[at].get(place % revisions_per_page) is some(found) and found.line.revision == number {
    return found
  }

  fail Damaged { what: "revision {number} is missing from its history" }
}
