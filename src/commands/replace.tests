// Correcting a line.
import server/scenarios { CommandResult, check_all_or_nothing, run_command }
import ./scenes { creek, failed, fix, printed, with_creek, with_files }

test "a stretch is replaced, once for each revision" with scenarios {
  with_creek(() => {
    command = "replace s creek fix.txt --first 6 --last 8 --revision 1"
    expect run_command(command) == CommandResult {}
    expect run_command(command) == failed(1, "the line is at revision 2, not 1")
    expect run_command("view s creek") == printed(creek.replace("50 25.5\n60 0\n70 -1\n", fix))
    expect run_command("list s") == printed("creek: 8 points, revision 2\n")
    expect run_command("history s creek")
      == printed("revision 1: 9 points, imported\nrevision 2: 8 points, replaced 6 to 8 with 2\n")
  })
}

test "a replacement that doesn't fit is refused, and changes nothing" with scenarios {
  with_creek(() => {
    expect run_command("replace s creek fix.txt --first 9 --last 10")
      == failed(1, "the line has only 9 points")
    expect run_command("replace s creek - --first 2 --last 8")
      == failed(1, "a replacement needs at least one point")
    expect run_command("replace s creek - --first 1 --last 9", input: "1 1\n")
      == failed(1, "a line needs at least two points")
    expect run_command("replace s creek fix.txt --first 0 --last 2").exit_code == 2
    expect run_command("replace s creek fix.txt --first 3 --last 2").exit_code == 2
    expect run_command("view s creek") == printed(creek)
  })
}

test "a replacement's wrong numbers are described rightly" with scenarios {
  with_files([("creek.txt", "0 0\n10 1\n20 -1\n30 1\n40 0\n")], () => {
    expect run_command("import council creek creek.txt") == CommandResult {}
    command = "replace council creek -"
    below = run_command("{command} --first -1 --last 2", input: "10 2\n")
    expect below.exit_code == 2 and below.stdout == "" and below.stderr.contains("at least 1")
    expect run_command("{command} --first 2 --last 9223372036854775807", input: "10 2\n")
      == failed(1, "the line has only 5 points")
    expect run_command("{command} --first 2 --last 9223372036854775808", input: "10 2\n").exit_code
      == 2
    expect run_command("view council creek --first 2 --last 4 --tolerance 1 --numbers")
      == printed("2 10 1\n3 20 -1\n4 30 1\n")

    help = run_command("replace --help").stdout
    expect help.count("at least") == 2 and help.count("(at least 1)") == 2
  })
}

test "replace refuses just the numbers that view does, and in the same words" (
  first: Int,
  last: Int,
) with scenarios {
  span = "--first {first} --last {last}"
  with_creek(() => {
    view = run_command("view s creek {span}")
    done = run_command("replace s creek fix.txt {span}")
    expect done.exit_code == view.exit_code
    expect done.stderr.lines().first() == view.stderr.lines().first()
  })
}

test "whatever fails, a correction across several pages is whole or absent" with scenarios {
  rows = List.filled_by(600, i => "{i} {i * (600 - i) / 100}\n").join("")
  with_creek(() => {
    expect run_command("import s arch -", input: rows) == CommandResult {}
    check_all_or_nothing("replace s arch fix.txt --first 290 --last 310 --revision 1", reads: [
      "view s arch",
      "view s creek",
      "list s",
      "history s arch",
      "check s",
      "view s arch --revision 1",
    ])
  })
}
