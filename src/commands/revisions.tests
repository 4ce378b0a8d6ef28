// Earlier revisions, restores, notes and diffs.
import server/scenarios { CommandResult, check_all_or_nothing, run_command }
import ./scenes {
  Change, ViewKind, correct_creek, creek, failed, fix, printed, ridge, second_creek, with_creek,
  with_files, with_ridge, with_second_version,
}

// Each kind of view of the ridge, and its hierarchy, with `more` options.
fn answers(more: Str) -> List<CommandResult> {
  views = ViewKind.all.map(kind => run_command("view s ridge {kind.options} {more}"))
  views + [run_command("hierarchy s ridge {more}")]
}

test "an earlier revision gives the answers that it gave as the latest" with scenarios {
  with_ridge(() => {
    var given: List<List<CommandResult>> = [answers("")]
    for (first, last) in [(600, 600), (240, 260), (1, 1), (2, 1400)] {
      expect run_command(
        "replace s ridge - --first {first} --last {last}",
        input: "500600 7000050\n500601 7000200 corner\n",
      ) == CommandResult {}
      given.push(answers(""))
    }

    for number in [2, 6] {
      expect run_command("restore s ridge --to {number}") == CommandResult {}
      expect answers("") == given[number - 1]
      given.push(given[number - 1])
    }

    expect run_command("import s other ridge.txt") == CommandResult {}
    for at, then in given { expect answers("--revision {at + 1}") == then }
    expect run_command("check s") == printed("ok\n")
  })
}

test "a revision that isn't kept is refused, by saying which are" with scenarios {
  command = each(
    "view s creek --revision",
    "hierarchy s creek --revision",
    "restore s creek --to",
    "diff s creek 3",
  )
  with_second_version(() => {
    expect run_command("{command} 2") == failed(1, "there's no revision 2: only revision 3 is kept")
    expect run_command("replace s creek fix.txt --first 1 --last 1") == CommandResult {}
    for number in [-1, 0, 2, 5] {
      expect run_command("{command} {number}")
        == failed(1, "there's no revision {number}: revisions 3 to 4 are kept")
    }

    expect run_command("view s creek --revision 3") == printed(second_creek)
    expect run_command("history s creek") == printed(
      "revision 3: 8 points, carried over\nrevision 4: 9 points, replaced 1 to 1 with 2\n"
    )
  })
}

test "a restore adds a revision, once for each that it's told to expect" with scenarios {
  with_creek(() => {
    expect run_command("restore s creek --to 1") == CommandResult {}
    correct_creek()
    command = "restore s creek --to 2 --revision 3"
    expect run_command("{command} --stats").stderr == "boundary: pages read: 2, pages written: 1\n"
    expect run_command(command) == failed(1, "the line is at revision 4, not 3")
    expect run_command("restore s other --to 1") == failed(1, "there's no line named other")
    expect run_command("view s creek") == printed(creek)
    expect run_command("history s creek") == printed(
      "revision 1: 9 points, imported\nrevision 2: 9 points, restored revision 1\n"
        + "revision 3: 10 points, replaced 6 to 6 with 2\nrevision 4: 9 points, restored revision 2\n"
    )
  })
}

test "whatever fails, a restore is whole or absent" with scenarios {
  with_creek(() => {
    correct_creek()
    check_all_or_nothing("restore s creek --to 1 --revision 2 --note Undone", reads: [
      "view s creek",
      "view s creek --revision 1",
      "view s creek --revision 2",
      "history s creek",
      "check s",
    ])
  })
}

test "a note is saved with its revision, and with no other" with scenarios {
  (change, name, row) = each(
    (Change.add_fence, "fence", "revision 1: 2 points, imported"),
    (Change.correct, "creek", "revision 2: 10 points, replaced 6 to 6 with 2"),
    (Change.restore, "creek", "revision 2: 9 points, restored revision 1"),
  )

  note = each("Relevé; signed 1998 ", "- see the deed", "long ".repeat(1000))
  with_creek(() => {
    expect run_command("{change.arguments} --note '{note}'") == CommandResult {}
    rows = run_command("history s {name}").stdout
    expect rows.ends_with("{row}; {note}\n")

    number = rows.count("\n")
    expect run_command("restore s {name} --to {number}") == CommandResult {}
    later = run_command("history s {name}").stdout
    expect later.starts_with(rows) and later.ends_with("restored revision {number}\n")
    expect run_command("check s") == printed("ok\n")
  })
}

test "a note that's blank or unprintable is refused, as such a name is" with scenarios {
  with_creek(() => {
    for note in ["", " ", "two\nrows", "a\ttab", "\u{1b}[2J"] {
      expect run_command("import s '{note}' fix.txt").exit_code == 2
      for change in Change.all {
        expect run_command("{change.arguments} --note '{note}'").exit_code == 2
      }
    }

    expect run_command("list s") == printed("creek: 9 points, revision 1\n")
  })
}

test "a slip is undone, and the history says what changed and why" with scenarios {
  survey = "0 0\n10 0.2\n20 0\n30 0 corner\n40 0\n50 25.5\n60 0\n"
  with_files([("creek.txt", survey)], () => {
    expect run_command("import council creek creek.txt --note 'Survey of 1998'") == CommandResult {}
    expect run_command(
      "replace council creek - --first 6 --last 6 --note 'East bank resurveyed'",
      input: "50 24\n55 20\n",
    ) == CommandResult {}
    expect run_command(
      "replace council creek - --first 3 --last 4 --revision 2",
      input: "20 0\n30 0\n",
    ) == CommandResult {}
    expect run_command("restore council creek --to 1 --revision 3 --note 'Back to the signed line'")
      == CommandResult {}
    expect run_command("restore council creek --to 5")
      == failed(1, "there's no revision 5: revisions 1 to 4 are kept")
    expect run_command("view council creek --revision 2 --tolerance 10 --numbers")
      == printed("1 0 0\n4 30 0 corner\n6 50 24\n8 60 0\n")
    expect run_command("diff council creek 3 4")
      == printed("- 4 30 0\n+ 4 30 0 corner\n\n- 6 50 24\n- 7 55 20\n+ 6 50 25.5\n")
    expect run_command("history council creek") == printed(
      "revision 1: 7 points, imported; Survey of 1998\n"
        + "revision 2: 8 points, replaced 6 to 6 with 2; East bank resurveyed\n"
        + "revision 3: 8 points, replaced 3 to 4 with 2\n"
        + "revision 4: 7 points, restored revision 1; Back to the signed line\n"
    )
  })
}

test "a diff drops equal points only from a gap's start, and then from its end" with scenarios {
  with_creek(() => {
    for (span, rows) in [
      ("--first 2 --last 2", "10 0.2\n10 0.2\n"),
      ("--first 6 --last 10", "40 0\n50 9\n60 0\n70 9\n80 0\n"),
    ] {
      expect run_command("replace s creek - {span}", input: rows) == CommandResult {}
    }

    expect run_command("diff s creek 2 1") == printed("- 3 10 0.2\n")
    expect run_command("diff s creek 1 3")
      == printed("+ 3 10 0.2\n\n- 6 50 25.5\n- 7 60 0\n- 8 70 -1\n+ 7 50 9\n+ 8 60 0\n+ 9 70 9\n")
    expect run_command("diff s creek 2 2") == printed("")
  })
}
