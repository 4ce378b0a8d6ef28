// The journal says which change was committed last. It has room for two entries, which commits use
// in turn, so that one that's cut off leaves the other whole. Once an entry is on the disk it's
// sealed, by copying it over the earlier one.
import crc
import io
import ./page { Address }

// A change, by the catalog that it leaves. A store that has never been committed to has none.
pub data Entry { number: Size = 0, catalog: Address? = none }

pub data Latest {
  entry: Entry,
  is_sealed: Bool,        // if not, it may be only in memory, and never have reached the disk
  is_just_started: Bool,  // the journal is exactly as `start` wrote it
}

// An entry is kept twice, in a sector each, so that damage to one doesn't pass for a torn write.
const sector_size = 512
const slot_size = 2 * sector_size
const file_size = 2 * slot_size

const signature: [u8] = "boundary journal"
const checked_size = 40

// Returns none if the bytes aren't such a journal, or have no whole entry.
pub fn latest(saved: [u8]) -> Latest? {
  if saved.size != file_size { return none }

  entries = saved.chunks(sector_size).filter_map(sector => read_entry(sector))
  entry = try entries.max_by(each => each.number)
  is_sealed = entries.count(each => each == entry) == file_size / sector_size
  Latest { entry, is_sealed, is_just_started: not is_sealed and saved == started_with(entry) }
}

fn read_entry(sector: [u8]) -> Entry? {
  if not sector.starts_with(signature)
      or sector.le32(checked_size) != crc.crc32c(0, sector[..checked_size]) {
    return none
  }

  (number, block) = (try Size.of(sector.load_le64(16)), try Size.of(sector.load_le64(24)))
  (size, checksum) = (sector.load_le32(32), sector.load_le32(36))
  Entry { number, catalog: if size > 0 { Address { block, size, checksum } } else { none } }
}

fn slot_bytes(entry: Entry) -> List<u8> {
  var slot = copy signature
  slot.put_le_i64(entry.number)
  slot.put_le_i64(entry.catalog?.block else 0)
  slot.put_le32(entry.catalog?.size else 0)
  slot.put_le32(entry.catalog?.checksum else 0)
  slot.put_le32(crc.crc32c(0, slot))
  slot.grow_to(sector_size, 0)
  slot.repeat(2)
}

fn slot_start(number: Size) -> Size { number % 2 * slot_size }

// A write that stays in the slot for entries with this number, and so spares the other slot.
spec fn is_slot(at: Int, written: [u8], number: Int) -> Bool {
  at == number % 2 * slot_size and written.size == slot_size
}

// Commits the entry that follows a sealed one.
pub fn add(file: io.File, entry: Entry) {
  claim before io.File.write_at(_, at, written) { is_slot(at, written, entry.number) }
  claim if succeeds { io.File.write_at returned _ }
  claim if succeeds {
    after io.File.write_at(written) returned _ {
      any sync_data(synced) returned _ { synced.handle == written.handle }
    }
  }

  file.write_at(slot_start(entry.number), slot_bytes(entry))
  sync_data(file)
}

// Commits an entry in a new journal, which it seals and returns.
pub fn renew(folder: Path, entry: Entry) -> io.File {
  claim before seal(_, _) { start returned _ }
  claim if succeeds { start returned _ }

  start(folder, entry)
  seal_started(folder, entry)
}

// Commits an entry in a new journal, which replaces any other, whatever state that's in.
pub fn start(folder: Path, entry: Entry) {
  claim if succeeds { io.save returned _ }

  io.save("{folder}/journal", started_with(entry))
}

// Seals the journal that `start` wrote, and returns it. A new store's page file is made in between,
// since it's damage to have that with no journal, or to have a sealed journal without it.
pub fn seal_started(folder: Path, entry: Entry) -> io.File {
  _ = io.open_to_write("{folder}/pages")
  file = io.open_to_write("{folder}/journal", create: false)
  seal(file, entry)
  file
}

fn started_with(entry: Entry) -> List<u8> {
  var saved = List.filled(file_size, u8(0))
  saved[slot_start(entry.number)..][..slot_size].copy_from(slot_bytes(entry))
  saved
}

// Until the seal is on the disk, damage to the entry would bring back the earlier one unnoticed.
pub fn seal(file: io.File, entry: Entry) {
  claim before io.File.write_at(_, at, written) { is_slot(at, written, entry.number + 1) }
  claim if succeeds { io.File.write_at returned _ }

  file.write_at(slot_size - slot_start(entry.number), slot_bytes(entry))
  sync_data(file)
}

// Makes a file's bytes and size durable, without waiting for its times.
pub fn sync_data(file: io.File) {
  claim if succeeds {
    any Disk.sync(handle, _) returned :done { handle == file.handle }
  }

  if Disk.sync(file.handle, false) is :failed(reason) { fail file.error(reason) }
}
