// Makes one change to a store. It writes only to free blocks, so it has no effect until it's
// committed by an entry in the journal, which says where its catalog is.
import crc
import io
import ./catalog { Catalog, History, hole_size }
import ./conversion
import ./damage { Damaged }
import ./journal { Entry, Latest }
import ./leaf
import ./legacy
import ./opening { NoStore }
import ./page { Address, Branch, Link }
import ./page_file { PageFile, block_size, extent, unreadable_catalog }
import ./ranking { Stretch }
import ./sheet { Sheet }
import ./space { Extent, Space }

// Small pages that follow one another in the file are written together, up to this size.
const batch_bytes = 1 << 17

// The catalog and a history's last page move at each change, and leave holes that they use again. A
// page that's kept for good would cut those into slivers, which the catalog would list for ever. So
// it only goes in a hole once the holes add up to more than this many blocks.
const spare_blocks = 2048

pub type Writer {
  folder: Path,
  lock: io.Lock,
  pub pages: PageFile,
  route: Route,
  entry: Entry,
  pub readonly catalog: Catalog = Catalog {},
  committed: ProofOnly<Space> = proof_only(Space()),  // as the committed catalog lists it
  committed_end: Size = 0,
  freed: List<Extent> = [],  // blocks that are needed until the commit
  batch: List<u8> = [],      // pages that are yet to be written
  batch_block: Size = 0,
  pub readonly pages_written: Size = 0,
}
  claim @committed_end == @committed.end

  // A change is only given blocks that the committed catalog lists as free, and only fills those.
  claim every block: Int {
    if @catalog.space.is_free(block) { @committed.is_free(block) }
  }
  claim @batch.size % block_size == 0
  claim are_free(@committed, @batch_block, @batch.size / block_size)
  claim every method except [adopt] { @committed == old @committed }
  claim every method { identical(@lock, old @lock) }

// A change is committed by an entry in the journal, or by converting a store of the first version.
type Route = journal(io.File) | conversion

spec fn are_free(space: Space, start: Int, count: Int) -> Bool {
  every block in start..start + count { space.is_free(block) }
}

// Begins a change to a store that's there.
pub fn Writer.open(folder: Path) -> Writer { Writer.begin(folder, may_create: false) }

// Begins a change, which is a new store's first if the folder has none.
pub fn Writer.create(folder: Path) -> Writer {
  io.make_folders(folder)
  Writer.begin(folder, may_create: true)
}

fn Writer.begin(folder: Path, may_create: Bool) -> Writer {
  // The catalog that's taken as committed is the one that the store has.
  claim before Writer.adopt(_, taken) {
    (last catalog.decode returned some(saved) and identical(taken, saved))
      or (last legacy.load returned some(earlier) and taken.space == earlier.catalog.space)
  }

  claim if succeeds and result.entry.catalog is not none { Writer.adopt called }

  lock = opening.lock(folder, :writing)
  found = opening.find(folder, :writing)
  if not (found.is_store() or may_create) { fail NoStore {} }

  var writer = match take found {
    :nothing => Writer.with_route(folder, lock, Entry {}, :journal(journal.renew(folder, Entry {})))
    :first_version(contents) => {
      conversion.prepare(folder, contents)
      var converting = Writer.with_route(folder, lock, Entry {}, :conversion)
      converting.adopt(contents.catalog.converted())
      converting
    }
    :later_version(latest, file) => {
      sealed = if latest.is_sealed { file } else { reseal(folder, latest) }
      Writer.with_route(folder, lock, latest.entry, :journal(sealed))
    }
  }

  if writer.entry.catalog is some(address) {
    writer.adopt(writer.pages.read_catalog(address) else fail unreadable_catalog())
  }

  // A change that was cut off may have left blocks that a failed sync has spoiled for good.
  writer.trim()
  writer
}

fn Writer.with_route(folder: Path, take lock: io.Lock, entry: Entry, take route: Route) -> Writer {
  Writer { folder, lock, pages: PageFile(opening.open_pages(folder, :writing)), route, entry }
}

// Finishes a commit that was cut off, or mends a journal that has a damaged copy.
fn reseal(folder: Path, latest: Latest) -> io.File {
  if conversion.was_cut_off(latest) { return conversion.commit(folder, latest.entry) }
  journal.renew(folder, latest.entry)
}

// Takes a catalog as the committed one, so that its free blocks may be overwritten or cut off.
fn Writer.adopt(edit self, take committed: Catalog) {
  proved require @batch.is_empty()
  claim identical(@catalog, committed) and @committed == committed.space

  @committed = proof_only(committed.space)
  @committed_end = committed.space.end
  @catalog = committed
}

// Cuts off the free blocks at the end of the page file.
fn Writer.trim(self) {
  claim before io.File.resize(_, size) { size >= @committed.end * block_size }

  size = @committed_end * block_size
  if @pages.file is some(file) and file.size() > size { file.resize(size) }
}

pub fn Writer.write_page(edit self, stretch: Stretch, branch: Branch) -> Link {
  page.link_to(branch, @write_bytes(page.encode(stretch, branch)))
}

pub fn Writer.write_leaf(edit self, sheet: Sheet) -> Link {
  var encoded = leaf.encode(sheet, more: block_size)
  saved = encoded.saved.take()
  page.link_to_leaf(encoded, @write_bytes(saved))
}

pub fn Writer.write_bytes(edit self, take saved: List<u8>, will_move: Bool = false) -> Address {
  @pages_written += 1
  @write_at(@allocate(saved.size, will_move), saved)
}

fn Writer.allocate(edit self, size: Size, will_move: Bool) -> Size {
  claim are_free(@committed, result, size.ceil_div(block_size))

  spare = if will_move { 0 } else { spare_blocks }
  @catalog.space.allocate(size.ceil_div(block_size), spare).start
}

fn Writer.write_at(edit self, block: Size, take saved: List<u8>) -> Address {
  proved require are_free(@committed, block, saved.size.ceil_div(block_size))

  // The page waits in the batch, at the place that its address gives.
  claim if succeeds {
    start = (result.block - @batch_block) * block_size
    result.block == block and result.size == saved.size and appears_at(@batch, saved, start)
  }

  // The pages that were waiting still are, unless they've been written.
  claim if succeeds and not (old @batch).is_empty() {
    Writer.flush returned _
      or (@batch_block == old @batch_block and (old @batch).is_prefix_of(@batch))
  }

  address = Address { block, size: u32(saved.size), checksum: crc.crc32c(0, saved) }
  saved.grow_to(saved.size.round_up(block_size), 0)
  if block != @batch_block + @batch.size / block_size or @batch.size >= batch_bytes { @flush() }
  if @batch.is_empty() { (@batch, @batch_block) = (saved, block) } else { @batch.extend(saved) }
  address
}

fn Writer.flush(edit self) {
  // No write reaches a block that the committed catalog uses.
  claim before io.File.write_at(_, at, written) {
    every offset in at..at + written.size { (old @committed).is_free(offset / block_size) }
  }

  claim if succeeds { @batch.is_empty() }
  claim if succeeds and not (old @batch).is_empty() {
    any io.File.write_at(file, at, written) returned _ {
      file.handle == @pages.file?.handle
        and at == old @batch_block * block_size
        and written == old @batch
    }
  }

  if not @batch.is_empty() { @writable().write_at(@batch_block * block_size, @batch) }
  @batch.clear()
}

fn Writer.writable(self) -> read io.File {
  @pages.file else fail Damaged { what: "its pages are missing" }
}

pub fn Writer.free_page(edit self, address: Address) { @freed.push(extent(address)) }

pub fn Writer.set_line(edit self, name: Str, history: History) { @catalog.lines[name] = history }

spec fn is_next_entry(entry: Entry, number: Int) -> Bool {
  entry.number == number and any Writer.save_pages returned saved { entry.catalog == saved.0 }
}

pub fn Writer.commit(take self) {
  // The journal never gets an entry whose pages aren't on the disk.
  spec number = (old @entry).number + 1
  claim before journal.add(_, entry) { is_next_entry(entry, number) }
  claim before journal.start(_, entry) { is_next_entry(entry, number) }

  // The seal is of that same entry, and a trim goes by the catalog that was saved for it.
  claim before journal.seal(_, entry) { is_next_entry(entry, number) }
  claim before Writer.adopt(_, taken) {
    any Writer.save_pages returned saved { identical(taken, saved.1) }
  }

  // No page is written after that sync.
  claim before Writer.flush(_) { Writer.save_pages never returned _ }

  // Nothing of the earlier change is given up until the new entry is on the disk.
  claim before journal.seal(_, _) { journal.add returned _ or journal.start returned _ }
  claim before io.File.resize(_, _) { journal.add returned _ or journal.start returned _ }
  claim before Writer.adopt(_, _) { journal.add returned _ }
  claim if succeeds { journal.add returned _ or journal.start returned _ }

  // Unless there's a warning, the earlier entry has been written over, and every write is synced.
  claim if succeeds and Log.line never called { journal.seal returned _ }
  claim if succeeds and Log.line never called {
    after io.File.write_at(written) returned _ {
      any Disk.sync(handle, _) returned :done { handle == written.handle }
    }
  }

  (address, saved) = @save_pages()
  @entry = Entry { number: @entry.number + 1, catalog: address }
  :journal(file) = @route else {
    _ = conversion.commit(@folder, @entry)
    return
  }

  journal.add(file, @entry)
  {
    journal.seal(file, @entry)
    @adopt(saved)
    @trim()
  } catch e {
    Log.line("boundary: the change is saved, but the store isn't tidied yet: {e}")
  }
}

// Gives up a change. Any room that this can't give back is left to the next writer.
pub fn Writer.abandon(take self) {
  @trim() catch _ {}
}

// Adds the catalog to the change's pages, and syncs them all. Returns where it is, and what it
// says.
fn Writer.save_pages(edit self) -> (Address, Catalog) {
  claim if succeeds { @batch.is_empty() }
  claim if succeeds {
    any journal.sync_data(file) returned _ { file.handle == @pages.file?.handle }
  }

  // Nothing is written after the sync.
  claim before io.File.write_at(_, _, _) { journal.sync_data never called }

  // The new catalog frees only the pages that the change gave up, and the earlier catalog.
  claim if succeeds {
    every block: Int {
      result.1.space.is_free(block)
        == (@catalog.space.is_free(block) or @freed.any(each => each.has(block)))
    }
  }

  claim if succeeds { identical(result.1.lines, old @catalog.lines) }
  claim before Writer.free_page(_, freed) { (old @entry).catalog == freed }

  if @entry.catalog is some(address) { @free_page(address) }

  // The catalog lists the freed blocks as holes, so it gets its own blocks first.
  needed = @catalog.encode().size + hole_size * (@freed.size + 1)
  size = catalog_room(needed, had: @entry.catalog?.size else 0)
  block = @allocate(size, will_move: true)
  var next = copy @catalog
  for each in @freed { next.space.release(each) }

  var saved = next.encode()
  if saved.size > size { panic("the catalog outgrew its blocks") }

  saved.grow_to(size, 0)
  address = @write_at(block, saved)
  @flush()
  journal.sync_data(@writable())
  (address, next)
}

// A catalog that has grown doesn't fit the hole that an earlier one left. So it's padded to keep
// its size, and grows in steps that are large enough for all such holes to add up to a few
// catalogs.
fn catalog_room(needed: Size, had: Size) -> Size {
  claim needed <= result <= max(had, needed + needed / 4)
  claim result == had or result >= had + had / 4

  if needed <= had { had } else { needed + needed / 4 }
}
