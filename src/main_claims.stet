// What only certain functions may do, in the whole program.
part of main

// These are the only ways to change a file, or to read a page. Each has claims of its own.
claim never uses files except [
  files.read,
  io.make_folders,
  io.lock,
  io.open_to_write,
  Writer.flush,
  Writer.trim,
  journal.start,
  journal.add,
  journal.seal,
  journal.sync_data,
  conversion.prepare,
  conversion.remove_catalog,
]

// No file is removed but the first version's catalog, and none is replaced but the journal.
claim never uses io.remove except [conversion.remove_catalog]
claim never uses conversion.remove_catalog except [conversion.commit]
claim never uses io.save except [journal.start]

claim never uses io.File.read_exact except [PageFile.checked_bytes, PageFile.read_outline]

// Only a commit changes which catalog is the committed one.
claim never uses journal.add except [Writer.commit]
claim never uses journal.start except [Writer.begin, Writer.commit]
claim never uses Writer.adopt except [Writer.begin, Writer.commit]

// No revision loses a page. All that's ever given up is a catalog, or a page of history that has
// been copied. Only an import starts a history, and any other change adds to one.
claim never uses Writer.free_page except [Writer.save_pages, history.add]
claim never uses Writer.set_line except [history.start, history.add]
claim never uses history.start except [changes.import_line]

// Only a change or a check keeps the store locked, so no other command's printing holds up a
// change.
claim never uses io.lock except [Store.snapshot, Store.open, Writer.open, Writer.create]
claim never uses Store.open except [Store.snapshot, queries.check_folder]
claim never uses Writer.open except [changes.correct_line, changes.restore_line]
claim never uses Writer.create except [changes.open_for_import]
