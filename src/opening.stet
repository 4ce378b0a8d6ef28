// The first steps in opening a store, to read it or to change it: locking its folder, and finding
// out what's there. The lock lets in one writer or any number of readers.
import io
import ./journal { Latest }
import ./legacy

pub data NoStore {}

pub type Access = reading | writing

pub type Found =
  | nothing
  | first_version(legacy.Contents)
  | later_version(Latest, io.File)  // what its journal says, and that file

pub fn lock(folder: Path, access: Access) -> io.Lock {
  io.lock("{folder}/", shared: access is :reading) catch io.Error { reason: :missing, .. } {
    fail NoStore {}
  }
}

// The folder has to be locked. This changes nothing.
pub fn find(folder: Path, access: Access) -> Found {
  journal_file = open_file("{folder}/journal", access)
  saved = journal_file?.read_all()
  if saved is some(bytes) and journal.latest(bytes) is some(latest) {
    return :later_version(latest, take journal_file else panic("the bytes came from it"))
  }

  :first_version(legacy.load(folder, saved) else return :nothing)
}

// An import that was refused or cut off may leave a journal that has never been committed to.
pub fn Found.is_store(self) -> Bool {
  match self {
    :nothing => false
    :first_version(_) => true
    :later_version(latest, _) => latest.entry.catalog is not none
  }
}

// Returns none if it's missing.
pub fn open_pages(folder: Path, access: Access) -> io.File? { open_file("{folder}/pages", access) }

fn open_file(path: Path, access: Access) -> io.File? {
  match access {
    :reading => io.open(path)
    :writing => io.open_to_write(path, create: false)
  } catch io.Error { reason: :missing, .. } {
    return none
  }
}
