// Keeps a line's revisions. The catalog has the latest, and lists the pages that have the earlier
// ones. A revision is only a link to its top page, so it shares whatever a change left alone.
import ./catalog { History, Revision, revisions_per_page }
import ./damage { Damaged }
import ./page { Address }
import ./page_file { PageFile }
import ./writer { Writer }

// Makes this the first revision of a new line.
pub fn start(edit writer: Writer, name: Str, take revision: Revision) {
  writer.set_line(name, History { first: revision.line.revision, latest: revision })
}

// Makes this the line's latest revision, and keeps the one that was.
pub fn add(edit writer: Writer, name: Str, take revision: Revision) {
  require writer.catalog.lines.get(name)?.last() == revision.line.revision - 1
  spec had = (old writer).catalog.lines[name]

  // Only the history's last page is given up, and the page that's written starts with its bytes.
  claim before Writer.free_page(_, freed) { had.pages.last() == freed }
  claim before Writer.free_page(_, _) { Writer.write_bytes never called }
  claim before Writer.write_bytes(_, written, _) {
    every Writer.free_page(_, freed) returned _ {
      any PageFile.read_bytes(_, address) returned saved {
        address == freed and saved.is_prefix_of(written)
      }
    }
  }

  // The history starts where it did, keeps its other pages, and ends with the one that's written.
  claim if succeeds {
    now = writer.catalog.lines[name]
    others = had.pages.size - Writer.free_page.calls.size
    now.first == had.first
      and now.latest == revision
      and any Writer.write_bytes returned address { now.pages == had.pages[..others] + [address] }
  }

  claim every other: Text {
    if other != name {
      writer.catalog.lines.get(other) == (old writer).catalog.lines.get(other)
    }
  }

  var history = copy writer.catalog.lines[name], saved = List<u8>()
  if history.earlier_count() % revisions_per_page != 0 {
    unfilled = history.pages.pop() else panic("an earlier revision is in a page")
    saved = writer.pages.read_bytes(unfilled)
    writer.free_page(unfilled)
  }

  catalog.put_revision(edit saved, history.latest)
  history.pages.push(writer.write_bytes(saved, will_move: true))
  history.latest = revision
  writer.set_line(name, history)
}

pub fn write_note(edit writer: Writer, note: Str?) -> Address? {
  writer.write_bytes(copy (try note).bytes)
}

pub fn read_note(edit pages: PageFile, address: Address) -> Text {
  pages.read_bytes(address).into_text() else fail Damaged { what: "a note can't be read" }
}

// Finds a line's revisions, and reads each page of them only once.
pub type Revisions { pub readonly history: History, pages: Map<Size, List<Revision>> = Map() }

pub fn Revisions.new(take history: History) -> Revisions { Revisions { history } }

pub fn Revisions.get(edit self, edit pages: PageFile, number: Size) -> Revision {
  require @history.keeps(number)
  claim if succeeds { result.line.revision == number }

  if number == @history.last() { return @history.latest }

  place = number - @history.first
  at = place / revisions_per_page
  if not @pages.has(at) {
    @pages[at] = catalog.decode_revisions(pages.read_bytes(@history.pages[at])) else []
  }

  if @pages[at].get(place % revisions_per_page) is some(found) and found.line.revision == number {
    return found
  }

  fail Damaged { what: "revision {number} is missing from its history" }
}
