// Damaged stores, and disks that fail during a view or a diff.
import server/scenarios { CommandResult, run_command }
import ../page_file { block_size }
import ./scenes {
  ViewKind, correct_creek, creek, edit_file, failed, printed, ridge, with_creek, with_files,
  with_ridge,
}

fn damage_block(block: Size) {
  edit_file("s/pages", (edit pages) => { pages[block * block_size] ^= 1 })
}

fn block_count() -> Size {
  (scenarios.read_file_bytes("s/pages") else []).size / block_size
}

fn expect_damage_reported(what: Str) {
  report = failed(4, "the store is damaged: {what}")
  expect run_command("view s creek") == CommandResult { ..report, stdout: "incomplete\n" }
  for command in ["check s", "hierarchy s creek", "replace s creek fix.txt --first 6 --last 6"] {
    expect run_command(command) == report
  }
}

test "a page file that's cut short is reported by every command that reads it" with scenarios {
  with_creek(() => {
    expect run_command("check s") == printed("ok\n")
    scenarios.write_file("s/pages", "")
    expect_damage_reported("its catalog can't be read")
  })
}

test "a damaged page is reported by every command that reads it" with scenarios {
  with_creek(() => {
    damage_block(0)
    expect_damage_reported("the page at block 0 can't be read")
  })
}

test "a damaged note is reported, and harms no view" with scenarios {
  with_creek(() => {
    expect run_command("restore s creek --to 1 --note Signed") == CommandResult {}
    damage_block(2)
    for command in ["history s creek", "check s"] {
      expect run_command(command).stderr
        == "boundary: the store is damaged: the page at block 2 can't be read\n"
    }

    expect run_command("view s creek") == printed(creek)
  })
}

test "a line whose latest points are damaged can be restored to a sound revision" with scenarios {
  with_creek(() => {
    correct_creek()
    damage_block(2)
    expect_damage_reported("the page at block 2 can't be read")
    expect run_command("restore s creek --to 1") == CommandResult {}
    expect run_command("view s creek") == printed(creek)
    for command in ["view s creek --revision 2", "check s"] {
      expect run_command(command).exit_code == 4
    }
  })
}

test "a view that meets damage partway can't overwrite a sound copy" with scenarios {
  with_ridge(() => {
    damage_block(block_count() * 3 / 4)
    view = run_command("view s ridge")
    expect view.exit_code == 4 and view.stdout.starts_with("500000.125 7000000.375 corner\n")
    expect run_command("replace copy ridge - --first 1 --last 1500", input: view.stdout)
      == failed(1, "row {view.stdout.count("\n")}: the input is incomplete")
    expect run_command("view copy ridge") == printed(ridge())
  })
}

test "a view or a diff says that it's incomplete even if it printed nothing else" with scenarios {
  with_files([], () => {
    for name in ["journal", "pages"] { scenarios.write_file("broken/{name}", "junk\n") }
    expect run_command(each("view broken creek", "diff broken creek 1 2")) == CommandResult {
      ..failed(4, "the store is damaged: its journal can't be read"),
      stdout: "incomplete\n",
    }
  })
}

// What a failed view printed is whole rows of the sound one, and then the row that refuses them.
fn expect_marked(view: CommandResult, sound: CommandResult) {
  rows = view.stdout.trim_suffix("incomplete\n")
  expect view.stdout == "{rows}incomplete\n"
  expect sound.stdout.starts_with(rows) and (rows.is_empty() or rows.ends_with("\n"))
  for command in ["import copy other -", "replace copy ridge - --first 1 --last 1500"] {
    expect run_command(command, input: view.stdout).exit_code == 1
  }

  expect run_command("list copy") == printed("ridge: 1500 points, revision 1\n")
}

test "wherever the damage is, a view is whole or changes no line" (kind: ViewKind, place: u16)
    with scenarios {
  with_ridge(() => {
    sound = run_command("view s ridge {kind.options}")
    damage_block(place % block_count())
    view = run_command("view s ridge {kind.options}")
    if view == sound { return }

    expect view.exit_code == 4
    expect_marked(view, sound)
  })
}

test "a view that the disk fails is whole or changes no line" with scenarios {
  with_ridge(() => {
    var failed_partway = false
    for calls in 0..30 {
      scenarios.main_host().edit_disk(disk => { disk.failing_calls = [calls] })
      view = run_command("view s ridge")
      scenarios.main_host().edit_disk(disk => { disk.failing_calls = [] })
      if view == printed(ridge()) { continue }

      expect view.exit_code == 3
      if not view.stdout.is_empty() {
        expect_marked(view, printed(ridge()))
        failed_partway = true
      }
    }

    expect failed_partway
  })
}

// The ridge's second revision has every point moved, so their diff is written in several pieces.
fn with_moved_ridge(scene: fn()) {
  with_ridge(() => {
    moved = ridge().replace(".375", ".5")
    expect run_command("replace s ridge - --first 1 --last 1500", input: moved) == CommandResult {}
    scene()
  })
}

test "wherever the damage is, a diff or an earlier view is whole or says that it isn't" (
  is_diff: Bool,
  place: u16,
) with scenarios {
  command = if is_diff { "diff s ridge 1 2" } else { "view s ridge --revision 1" }
  with_moved_ridge(() => {
    sound = run_command(command)
    damage_block(place % block_count())
    answer = run_command(command)
    if answer == sound { return }

    expect answer.exit_code == 4 and run_command("check s").exit_code == 4
    expect_marked(answer, sound)
  })
}

test "a diff that the disk fails says that it's incomplete, once it has printed some rows"
    with scenarios {
  with_moved_ridge(() => {
    sound = run_command("diff s ridge 1 2")
    var failed_early = false, failed_partway = false
    for calls in 0..30 {
      scenarios.main_host().edit_disk(disk => { disk.failing_calls = [calls] })
      answer = run_command("diff s ridge 1 2")
      scenarios.main_host().edit_disk(disk => { disk.failing_calls = [] })
      if answer == sound { continue }

      expect answer.exit_code == 3 and answer.stdout != "incomplete\n"
      if answer.stdout.is_empty() {
        failed_early = true
      } else {
        expect_marked(answer, sound)
        failed_partway = true
      }
    }

    expect failed_early and failed_partway
  })
}
