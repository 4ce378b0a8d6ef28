// Views, windows, stretches and hierarchies.
import server/scenarios { CommandResult, run_command }
import ./scenes { creek, failed, printed, with_creek, with_files }

test "a line comes back exactly, or simplified" with scenarios {
  with_creek(() => {
    expect run_command("view s creek") == printed(creek)
    expect run_command("view s creek --tolerance 1000") == printed("0 0\n30 0 corner\n80 0\n")
    expect run_command("view s creek -t 1 -n")
      == printed("1 0 0\n4 30 0 corner\n5 40 0\n6 50 25.5\n7 60 0\n9 80 0\n")
    expect run_command("view s creek -t 0.999999999").stdout.contains("70 -1\n")
    expect run_command("view s creek --stats").stderr
      == "boundary: pages read: 1, pages written: 0\n"
  })
}

test "a window gives each piece that reaches it, with the points just outside" with scenarios {
  with_creek(() => {
    expect run_command("view s creek -n --window 35 -2 65 0")
      == printed("4 30 0 corner\n5 40 0\n6 50 25.5\n7 60 0\n8 70 -1\n")
    expect run_command("view s creek -n --window 12 0.1 45 0.15")
      == printed("2 10 0.2\n3 20 0\n\n5 40 0\n6 50 25.5\n")
    expect run_command("view s creek --window 40 20 42 25") == printed("")
    expect run_command("view s creek --window 9 0 1 5").exit_code == 2
  })
}

test "a stretch is viewed by its numbers, at the revision that's asked for" with scenarios {
  survey = "0 0\n10 0.2\n20 0\n30 0 corner\n40 11\n45 12\n50 11\n60 0\n"
  with_files([("creek.txt", survey)], () => {
    expect run_command("import council creek creek.txt") == CommandResult {}
    expect run_command("view council creek --first 2 --last 5")
      == printed("10 0.2\n20 0\n30 0 corner\n40 11\n")
    expect run_command("view council creek --first 2 --last 7 --tolerance 5 --numbers")
      == printed("2 10 0.2\n4 30 0 corner\n6 45 12\n7 50 11\n")
    expect run_command("replace council creek - --first 1 --last 2", input: "0 0\n")
      == CommandResult {}
    expect run_command("view council creek --revision 1 --first 8 --numbers") == printed("8 60 0\n")
    expect run_command("view council creek --last 4 --tolerance 5 --numbers")
      == printed("1 0 0\n3 30 0 corner\n4 40 11\n")
    expect run_command("view council creek --first 8") == failed(1, "the line has only 7 points")
  })
}

test "at zero tolerance a stretch has each of its points once, even if it's just one"
    with scenarios {
  rows = creek.lines().map(row => "{row}\n")
  with_creek(() => {
    for first in 1..=9 {
      expect run_command("view s creek --first {first}") == printed(rows[first - 1..].join(""))
      expect run_command("view s creek --last {first}") == printed(rows[..first].join(""))
      expect run_command("view s creek --first {first} --last {first} -t 1000 -n")
        == printed("{first} {rows[first - 1]}")
      for last in first..=9 {
        expect run_command("view s creek --first {first} --last {last}")
          == printed(rows[first - 1..last].join(""))
      }
    }
  })
}

test "a stretch keeps a point that the overview leaves out, if it would be too far away"
    with scenarios {
  with_creek(() => {
    expect run_command("import s bend -", input: "0 0\n10 4\n20 -4\n30 -1\n40 0\n")
      == CommandResult {}
    expect run_command("view s bend -t 5 -n") == printed("1 0 0\n5 40 0\n")
    expect run_command("view s bend -t 5 -n --first 3") == printed("3 20 -4\n5 40 0\n")
    expect run_command("view s bend -t 5 -n --first 2") == printed("2 10 4\n3 20 -4\n5 40 0\n")
    expect run_command("view s bend -t 5 -n --last 3") == printed("1 0 0\n2 10 4\n3 20 -4\n")
  })
}

test "a stretch that no line could have is a wrong command line, whatever the store holds"
    with scenarios {
  with_creek(() => {
    for options in [
      "--first 0",
      "--last 0",
      "--first -1 --last 10",
      "--first 3 --last 2",
      "--first 11 --last 10",
      "--first 1.5",
      "--first 3 --window 0 0 60 20",
      "--window 0 0 60 20 --last 10",
    ] {
      for folder in ["s", "elsewhere"] {
        done = run_command("view {folder} creek {options}")
        expect done.exit_code == 2 and done.stdout == ""
      }
    }
  })
}

test "a stretch beyond the line's end is refused, by saying how many points there are"
    with scenarios {
  number = each(10, Int.max_value())
  with_creek(() => {
    for options in ["--first", "--last", "--first 2 --last", "--first {number} --last"] {
      expect run_command("view s creek {options} {number}")
        == failed(1, "the line has only 9 points")
    }
  })
}

test "the hierarchy has the corner on top, and then the farthest points" with scenarios {
  with_creek(() => {
    expect run_command("hierarchy s creek") == printed(
      "1 4 30 0 corner\n2 2 10 0.2\n3 3 20 0\n2 6 50 25.5\n3 5 40 0\n3 7 60 0\n4 8 70 -1\n"
    )
  })
}
