// Stores that the first and second versions wrote.
import server/scenarios { CommandResult, check_all_or_nothing, run_command }
import ../samples { first_version_files }
import ./scenes {
  correct_creek, creek, fix, printed, second_creek, with_files, with_first_version,
  with_second_version,
}

fn arch(start: Size, end: Size) -> Text {
  List
    .filled_by(end - start, at => {
      i = start + at
      "{i} {i * (700 - i) / 100 + i * i % 7}{if i is 100 | 650 { " corner" } else { "" }}\n"
    })
    .join("")
}

test "a store of the first version is read, and corrected" with scenarios {
  has_journal = each(false, true)
  tail = if has_journal { "{arch(250, 289)}300 9\n{arch(310, 700)}" } else { arch(250, 700) }
  with_first_version(has_journal, () => {
    expect run_command("view s arch") == printed(arch(0, 250) + tail)
    expect run_command("check s") == printed("ok\n")

    expect run_command("replace s arch fix.txt --first 2 --last 50") == CommandResult {}
    rows = arch(0, 1) + fix + arch(50, 250) + tail
    expect run_command("import s fresh -", input: rows) == CommandResult {}
    expect run_command("view s arch") == printed(rows)
    for command in [
      "hierarchy s",
      "view -t 3 s",
      "view -w 200 0 400 1100 s",
      "view -t 3 --first 90 --last 500 s",
    ] {
      expect run_command("{command} arch") == run_command("{command} fresh")
    }

    expect run_command("view s arch --revision {1 + Int(has_journal)}")
      == printed(arch(0, 250) + tail)
    expect run_command("view s creek") == printed(creek.trim_suffix("70 -1\n80 0\n"))
    expect run_command("check s") == printed("ok\n")
  })
}

test "a first-version journal stands in for the catalog, if that's lost or I've put mine there"
    with scenarios {
  is_mine = each(false, true)
  with_files([("fix.txt", fix)], () => {
    for (name, contents) in first_version_files {
      if name != "catalog" { scenarios.write_file("s/{name}", contents) }
    }

    if is_mine { scenarios.write_file("s/catalog", "our deeds\n") }
    before = run_command("view s arch")
    correct_creek()
    expect run_command("view s arch") == before and run_command("check s") == printed("ok\n")
    expect (scenarios.read_file("s/catalog") == "our deeds\n") == is_mine
  })
}

test "whatever fails, the first change to a first-version store is whole or absent" with scenarios {
  with_first_version(has_journal: each(false, true), () => {
    check_all_or_nothing("replace s creek fix.txt --first 6 --last 6 --revision 1", reads: [
      "view s arch", "view s creek", "check s",
    ])
  })
}

test "an earlier version's line is carried over at the revision that it had reached"
    with scenarios {
  with_second_version(() => {
    for is_converted in [false, true] {
      if is_converted {
        expect run_command("import s new fix.txt") == CommandResult {}
      }

      expect run_command("history s creek") == printed("revision 3: 8 points, carried over\n")
      expect run_command("history s fence") == printed("revision 1: 2 points, carried over\n")
      expect run_command("view s creek") == printed(second_creek)
      expect run_command("check s") == printed("ok\n")
    }

    expect run_command("history s new") == printed("revision 1: 2 points, imported\n")
  })

  with_first_version(has_journal: true, () => {
    expect run_command("history s arch") == printed("revision 2: 680 points, carried over\n")
  })
}

test "whatever fails, a store of the second version gets a whole history or none" with scenarios {
  with_second_version(() => {
    check_all_or_nothing("replace s creek fix.txt --first 6 --last 6 --revision 3", reads: [
      "view s creek",
      "view s creek --revision 3",
      "history s creek",
      "history s fence",
      "check s",
    ])
  })
}
