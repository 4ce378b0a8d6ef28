// Converts a store of the first version, as part of its first change. `prepare` comes before that
// change writes anything, and `commit` in place of adding its entry to a journal. If that's cut off
// once it has replaced the journal, the next change runs it again.
import io
import ./damage { Damaged }
import ./journal { Entry, Latest }
import ./legacy
import ./page_file { block_size }

// Copies the pages in the first version's journal into the page file. It can be cut off anywhere,
// and run again, since that journal stays until `commit` replaces it.
pub fn prepare(folder: Path, contents: legacy.Contents) {
  claim if succeeds and contents.journaled is not none { io.File.sync returned _ }

  journaled = contents.journaled else return
  end = contents.catalog.space.end

  // The run that saved the journal may have been killed before the file's name was durable.
  io.sync(folder)

  file = io.open_to_write("{folder}/pages")

  // Blocks that the file gained before a failed sync are only mended by cutting them off. The
  // journal has every page that lies beyond the earlier catalog's end. That's all of them for a
  // store's first change, which comes before any catalog.
  if sound_catalog(folder) is some(earlier) {
    file.resize(min(file.size(), earlier.space.end * block_size))
  } else if journaled.map((_, saved) => saved.size.ceil_div(block_size)).sum() == end {
    file.resize(0)
  }

  for block, saved in journaled { file.write_at(block * block_size, saved) }
  file.resize(end * block_size)
  file.sync()
}

// Commits the entry in a new journal, which it seals and returns. The seal comes last, so that
// `was_cut_off` can tell if the first version's catalog may still be there.
pub fn commit(folder: Path, entry: Entry) -> io.File {
  claim before io.remove(_, _) { journal.start returned _ }
  claim before journal.seal(_, _) { journal.start returned _ }
  claim if succeeds { journal.start returned _ }

  journal.start(folder, entry)
  remove_catalog(folder)
  journal.seal_started(folder, entry)
}

// A conversion starts a journal with entry 1, where a new store starts it with entry 0.
pub fn was_cut_off(latest: Latest) -> Bool { latest.is_just_started and latest.entry.number == 1 }

// A catalog that outlived its store's conversion would bring back the old lines if the new journal
// were lost.
fn remove_catalog(folder: Path) {
  // A file is only removed if it has just been read as a catalog of the first version.
  claim before io.remove(_, _) { last legacy.load_catalog returned some(_) }

  if sound_catalog(folder) is not none { io.remove("{folder}/catalog") }
}

// Returns none unless `catalog` is a sound one of the first version. Any other file or folder of
// that name may be the user's.
fn sound_catalog(folder: Path) -> legacy.Catalog? {
  legacy.load_catalog(folder) catch Damaged(_)
      | io.Error { reason: :is_folder | :not_file | :denied, .. } {
    none
  }
}
