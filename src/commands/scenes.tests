// Machines with stores on them, and other helpers for the tests in this folder. Each of those runs
// the real main on a simulated machine.
import server/scenarios { CommandResult, run_command }
import ../main
import ../samples { first_version_files, second_version_files }

pub const creek = "0 0\n10 0.2\n20 0\n30 0 corner\n40 0\n50 25.5\n60 0\n70 -1\n80 0\n"
pub const fix = "50 3\n55 40\n"

// Runs a test's commands on a machine that has these files.
pub fn with_files(files: [(Str, [u8])], scene: fn()) {
  scenarios.run(main.main, autostart: false, files: files, scene)
}

// The same, on a machine whose store "s" has the line "creek".
pub fn with_creek(scene: fn()) {
  with_files([("creek.txt", creek), ("fix.txt", fix)], () => {
    expect run_command("import s creek creek.txt") == CommandResult {}
    scene()
  })
}

pub fn printed(stdout: Str) -> CommandResult { CommandResult { stdout } }

pub fn failed(exit_code: u8, message: Str) -> CommandResult {
  CommandResult { exit_code, stderr: "boundary: {message}\n" }
}

// Changes to the store that `with_creek` makes. A guarded one only works before any other.
pub table Change  | arguments: Str {
  add             | "import s b creek.txt"
  add_another     | "import s c creek.txt"
  add_fence       | "import s fence fix.txt"
  correct         | "replace s creek fix.txt --first 6 --last 6"
  correct_guarded | "replace s creek fix.txt --first 1 --last 3 --revision 1"
  restore         | "restore s creek --to 1"
  restore_guarded | "restore s creek --to 1 --revision 1"
  restore_second  | "restore s creek --to 2"
}

// Gives the creek its next revision, which has one more point.
pub fn correct_creek() {
  expect run_command(Change.correct.arguments) == CommandResult {}
}

// Its view is written in several pieces, and each of its legs has a page.
pub fn ridge() -> Text {
  List
    .filled_by(1500, i => {
      "{500_000 + i}.125 {7_000_000 + i * i % 97}.375{if i % 250 == 0 { " corner" } else { "" }}\n"
    })
    .join("")
}

// Both "s" and "copy" have the line "ridge".
pub fn with_ridge(scene: fn()) {
  with_files([("ridge.txt", ridge())], () => {
    for folder in ["s", "copy"] {
      expect run_command("import {folder} ridge ridge.txt") == CommandResult {}
    }

    scene()
  })
}

pub table ViewKind | options: Str {
  exact            | ""
  simplified       | "-t 1"
  numbered         | "--numbers"
  in_pieces        | "-w 0 7000010 600000 7000090"
  stretch          | "--first 300 --last 1300"
  cut_stretch      | "--first 300 --last 1300 -t 60"
  one_point        | "--first 900 --last 900"
}

pub fn with_first_version(has_journal: Bool, scene: fn()) {
  with_files([("fix.txt", fix)], () => {
    for (name, contents) in first_version_files {
      if has_journal or name != "journal" { scenarios.write_file("s/{name}", contents) }
    }

    scene()
  })
}

pub const second_creek = "0 0\n10 1\n20 0\n30 0 corner\n40 0\n50 24\n55 20\n60 0\n"

pub fn with_second_version(scene: fn()) {
  with_files([("fix.txt", fix)], () => {
    for (name, contents) in second_version_files { scenarios.write_file("s/{name}", contents) }
    scene()
  })
}

pub fn edit_file(path: Str, change: fn(edit [u8])) {
  var saved = scenarios.read_file_bytes(path) else panic("the file is there")
  change(edit saved)
  scenarios.write_file(path, saved)
}
