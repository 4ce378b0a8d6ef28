// Reads a store's file `pages`. Each page, or part of one, is checked against its checksum.
import crc
import io
import ./catalog { Catalog }
import ./damage { Damaged }
import ./leaf { Leaf, Summary }
import ./legacy
import ./outline { Outlines }
import ./page { Address, Branch, Link }
import ./ranking { Stretch }
import ./space { Extent }

// Pages start on sector boundaries, so that a torn write can't reach a neighbor.
pub const block_size = 512

pub fn extent(address: Address) -> Extent {
  Extent { start: address.block, end: address.block + Int(address.size).ceil_div(block_size) }
}

pub type PageFile {
  pub readonly file: io.File?,     // none if it's missing
  journaled: Map<Size, List<u8>>,  // by their first blocks
  pinned: Pinned? = none,
  pub readonly pages_read: Size = 0,
}

type Pinned { block: Size, saved: List<u8> }

// `journaled` has the pages in a first-version store's journal, which may not be in the file yet.
pub fn PageFile.new(take file: io.File?, take journaled: Map<Size, List<u8>> = Map()) -> PageFile {
  PageFile { file, journaled }
}

// Reads any page as a branch. A leaf is much quicker to use as it's saved, by `read_leaf`.
pub fn PageFile.read_page(edit self, stretch: Stretch, link: Link) -> Branch {
  found = match link.kind {
    :tree => page.decode(stretch, @read_bytes(link.address))
    :legacy_tree => legacy.decode_page(stretch, @read_bytes(link.address))
    :leaf(_) => {
      sheet = @read_leaf(stretch, link).sheet()
      return sheet.branch(sheet.whole())
    }
  }

  take found else fail unreadable(link.address)
}

pub fn PageFile.read_leaf(edit self, stretch: Stretch, link: Link) -> Leaf {
  claim if succeeds { result.stretch == stretch }
  claim if succeeds { crc.crc32c(0, result.saved) == link.address.checksum }

  Leaf.open(stretch, @read_bytes(link.address)) else fail unreadable(link.address)
}

// Reads only the track of a leaf page, which has its points.
pub fn PageFile.read_track(edit self, stretch: Stretch, whole: Address, summary: Summary) -> Leaf {
  claim if succeeds { result.stretch == stretch }
  claim if succeeds { crc.crc32c(0, result.saved) == summary.track_checksum }

  address = Address { ..whole, size: summary.track_size, checksum: summary.track_checksum }
  Leaf.open(stretch, @read_bytes(address)) else fail unreadable(address)
}

// Reads only one of the outlines at the end of a leaf page.
pub fn PageFile.read_outline(
  edit self,
  address: Address,
  outlines: Outlines,
  level: Size,
) -> List<u8> {
  claim if succeeds { crc.crc32c(0, result) == outlines.levels[level].checksum }

  @pages_read += 1
  start = address.size - outlines.distance_from_end(level)
  if start >= 0
      and @file is some(file)
      and file.read_exact(address.block * block_size + start, outlines.size(level)) is some(saved)
      and crc.crc32c(0, saved) == outlines.levels[level].checksum {
    return saved
  }

  fail unreadable(address)
}

pub fn PageFile.read_bytes(edit self, address: Address) -> List<u8> {
  claim if succeeds { crc.crc32c(0, result) == address.checksum }

  @pages_read += 1
  @checked_bytes(address) else fail unreadable(address)
}

// Returns none if it's damaged, or if a change has moved it. It doesn't count as a page that's
// read.
pub fn PageFile.read_catalog(self, address: Address) -> Catalog? {
  catalog.decode(try @checked_bytes(address))
}

// Copies a page now, for reading after a change may have moved it. It only counts once it's read.
// Returns false if it's damaged, or has been moved already.
pub fn PageFile.pin(edit self, address: Address) -> Bool {
  @pinned = Pinned { block: address.block, saved: @checked_bytes(address) else return false }
  true
}

pub fn unreadable_catalog() -> Damaged { Damaged { what: "its catalog can't be read" } }

fn unreadable(address: Address) -> Damaged {
  Damaged { what: "the page at block {address.block} can't be read" }
}

// Returns none if the page is cut short, or doesn't match its checksum.
fn PageFile.checked_bytes(self, address: Address) -> List<u8>? {
  claim if succeeds and result is some(saved) { crc.crc32c(0, saved) == address.checksum }

  saved: List<u8> = if @pinned is some(pinned) and pinned.block == address.block {
    pinned.saved
  } else {
    @journaled.get(address.block)
      else try (try @file).read_exact(address.block * block_size, address.size)
  }

  if crc.crc32c(0, saved) == address.checksum { saved } else { none }
}
