// The command line. A council's scripts run thousands of views and corrections, each in well under
// a millisecond, so their usual spellings are recognized directly. std/cli reads all the rest.
import cli
import system { Setting }
import ./notation { Length, Position, Written }

// Keeps surveyed boundary lines in a folder, and returns them at any scale.
pub data Options {
  stats: Bool,  // report the work done, on standard error
  command: Command,
}

pub type Command =
  // store a new line, from rows of X Y or X Y corner
  | add(store: cli.File, line: Name, file: cli.FileOrDash, ImportOptions)
  // print a line, a stretch of it or its part in a window, at a tolerance
  | view(store: cli.File, line: Name, ViewOptions)
  // put a file's points in place of a stretch of a line
  | replace(store: cli.File, line: Name, file: cli.FileOrDash, ReplaceOptions)
  // add a revision with the points of an earlier one
  | restore(store: cli.File, line: Name, RestoreOptions)
  // list the lines
  | list(store: cli.File)
  // print a line's splits from the top down, as DEPTH NUMBER X Y
  | hierarchy(store: cli.File, line: Name, HierarchyOptions)
  // list a line's revisions, oldest first
  | history(store: cli.File, line: Name)
  // print the points that differ between two revisions, after - for A's and + for B's
  | diff(store: cli.File, line: Name, a: Int, b: Int)
  // verify every revision, and that each latest hierarchy is that of a fresh import
  | check(store: cli.File)

pub data ImportOptions {
  note: Note?,  // what to say of this revision in the history
}

pub data ViewOptions {
  tolerance: Length = 0,  // how far an omitted point may be from the result
  window: Window?,        // print only the pieces that reach this rectangle
  first: Ordinal?,        // begin with this point, and not the line's first
  last: Ordinal?,         // end with this point, and not the line's last
  numbers: Bool,          // put each point's number before it
  revision: Int?,         // print this revision, and not the latest
}
  where not (first is some(from) and last is some(to) and from > to), "--first is above --last",
    window is none or (first is none and last is none), "--window can't go with --first or --last"

pub data HierarchyOptions {
  revision: Int?,  // print this revision, and not the latest
}

pub data ReplaceOptions {
  first: Ordinal,  // the first point to replace
  last: Ordinal,   // the last point to replace
  revision: Int?,  // refuse unless the line is still at this revision
  note: Note?,     // what to say of this revision in the history
} where first <= last, "--first is above --last"

pub data RestoreOptions {
  to: Int,         // the revision to bring back
  revision: Int?,  // refuse unless the line is still at this revision
  note: Note?,     // what to say of this revision in the history
}

// A point's number, which may be beyond the end of any line.
pub type Ordinal = Int where it >= 1

pub type Window = (Position, Position, Position, Position)
  where it.0 <= it.2 and it.1 <= it.3, "has to have WEST <= EAST and SOUTH <= NORTH"

pub type Name = Text
  where not it.is_blank() and not it.chars.any(c => c.is_unsafe_to_print()),
    "has to be printable, and not blank"

pub type Note = Name

pub Options is cli.Cli { command as "COMMAND" }
Command is cli.Cli { add as "import" }

HierarchyOptions is cli.Cli
ImportOptions is cli.Cli { note as "--note TEXT" }
ReplaceOptions is cli.Cli { note as "--note TEXT" }
RestoreOptions is cli.Cli { note as "--note TEXT" }

ViewOptions is cli.Cli {
  tolerance as "-t --tolerance DISTANCE",
  window as "-w --window WEST SOUTH EAST NORTH",
  numbers as "-n --numbers"
}

// A command line, however it was read.
pub data Given { folder: Path, action: Action, stats: Bool = false }

// A Command without its store, and with paths for its files. Only std/cli can make a `cli.File`.
pub type Action =
  | add(Name, Path?, Note?)
  | view(Name, ViewOptions)
  | replace(Name, Path?, ReplaceOptions)
  | restore(Name, RestoreOptions)
  | list
  | hierarchy(Name, Int?)
  | history(Name)
  | diff(Name, Int, Int)
  | check

pub fn read() -> Given {
  if usual(Env.args()) is some(given) { return given }

  Options { stats, command } = take cli.read<Options>("boundary")
  (folder, action): (Path, Action) = match take command {
    :add(store, line, file, options) => (store.path(), :add(line, file.path(), options.note))
    :view(store, line, options) => (store.path(), :view(line, options))
    :replace(store, line, file, options) => (store.path(), :replace(line, file.path(), options))
    :restore(store, line, options) => (store.path(), :restore(line, options))
    :list(store) => (store.path(), :list)
    :hierarchy(store, line, options) => (store.path(), :hierarchy(line, options.revision))
    :history(store, line) => (store.path(), :history(line))
    :diff(store, line, a, b) => (store.path(), :diff(line, a, b))
    :check(store) => (store.path(), :check)
  }

  Given { folder, action, stats }
}

// Reads a usual spelling as std/cli would. Returns none for any other, and for any mistake.
fn usual(words: [Setting]) -> Given? {
  [_, store, line, ..] = words else return none
  if not (is_operand(store) and is_operand(line)) { return none }

  action: Action = match words {
    ["view", ..] => :view(try Name.of(copy Str(line)), try view_options(words[3..]))
    ["replace", _, _, file, ..] if is_operand(file) =>
      :replace(try Name.of(copy Str(line)), "{file}", try replace_options(words[4..]))
    else => return none
  }

  Given { folder: "{store}", action }
}

fn is_operand(word: Str) -> Bool { not word.is_empty() and word[0] != '-' }

fn view_options(words: [Setting]) -> ViewOptions? {
  var options = ViewOptions {
    window: none,
    first: none,
    last: none,
    numbers: false,
    revision: none,
  }

  var rest = words
  if rest is ["-t" | "--tolerance", tolerance, ..] {
    options.tolerance = try Length.of(try plain_number(tolerance))
    rest = rest[2..]
  }

  if rest is ["-w" | "--window", west, south, east, north, ..] {
    edges = (try position(west), try position(south), try position(east), try position(north))
    options.window = try Window.of(edges)
    rest = rest[5..]
  }

  if rest.is_empty() { options } else { none }
}

fn position(word: Str) -> Position? { Position.of(try plain_number(word)) }

fn plain_number(word: Str) -> Written? {
  if (try word.get(0)).is_digit() { Written.read(word) } else { none }
}

fn replace_options(words: [Setting]) -> ReplaceOptions? {
  ["--first", first_word, "--last", last_word, ..] = words else return none
  first = try Ordinal.of(try first_word.parse_digits(10))
  last = try Ordinal.of(try last_word.parse_digits(10))
  if first > last { return none }

  match words[4..] {
    [] => ReplaceOptions { first, last, revision: none, note: none }
    ["--revision", word] => ReplaceOptions {
      first,
      last,
      revision: try word.parse_digits(10),
      note: none,
    }
    else => none
  }
}
