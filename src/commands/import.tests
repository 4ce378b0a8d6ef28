// Importing a line, and the input that import and replace refuse.
import server/scenarios { CommandResult, check_all_or_nothing, run_command }
import ./scenes { creek, failed, printed, with_creek, with_files }

test "a store holds several lines" with scenarios {
  with_creek(() => {
    expect run_command("import s fence -", input: "# posts\r\n\r\n1 2\r\n3 4\n") == CommandResult {}
    expect run_command("view s fence") == printed("1 2\n3 4\n")
    expect run_command("list s")
      == printed("creek: 9 points, revision 1\nfence: 2 points, revision 1\n")
  })
}

test "a wrong import, view or list is refused, and changes nothing" with scenarios {
  with_creek(() => {
    expect run_command("import s creek fix.txt") == failed(1, "there's already a line named creek")
    expect run_command("import s a -", input: "1 2\n")
      == failed(1, "a line needs at least two points")
    expect run_command("import s a -", input: "1 2\n\n3\n")
      == failed(1, "row 3: expected X Y, or X Y corner")
    expect run_command("import s a nothing") == failed(3, "\"nothing\": no such file or folder")
    expect run_command("view s a") == failed(1, "there's no line named a")
    expect run_command("list elsewhere") == failed(1, "there's no store in that folder")
    expect run_command("view s creek -t -0.5").exit_code == 2
    expect run_command("list s") == printed("creek: 9 points, revision 1\n")
  })
}

test "whatever fails, an import is whole or absent" with scenarios {
  folder = each("s", "new")
  with_creek(() => {
    check_all_or_nothing("import {folder} b creek.txt", reads: ["view {folder} b", "view s creek"])
  })
}

// Neither import nor replace takes this input, from a pipe or from a file.
fn expect_refused(input: Str, message: Str) {
  scenarios.write_file("input.txt", input)
  for file in ["-", "input.txt"] {
    for command in ["import s other {file}", "replace s creek {file} --first 6 --last 6"] {
      expect run_command(command, input: input) == failed(1, message)
    }
  }

  expect run_command("list s") == printed("creek: 9 points, revision 1\n")
  expect run_command("view s creek") == printed(creek)
}

test "the row incomplete is refused wherever it comes" with scenarios {
  with_creek(() => {
    expect_refused("incomplete\n", "row 1: the input is incomplete")
    expect_refused("50 24\r\n incomplete\r\n55 20\r\n", "row 2: the input is incomplete")
    expect_refused("50 24\n55 20\nincomplete\n", "row 3: the input is incomplete")
    expect_refused("50 24\n55 20\n\nincomplete\n# end\n", "row 4: the input is incomplete")
  })
}

const cut_short =
  "the input is incomplete, and may have been cut short: a complete file needs a final line break"

test "input with no final line break is refused, whatever its last row holds" with scenarios {
  with_creek(() => {
    expect_refused("500000.5 7000000\n500030 7000010 corner\n500060.25 70", "row 3: {cut_short}")
    expect_refused("50 24\n55 2", "row 2: {cut_short}")
    for last in ["55", "55 20 cor", "55 20 corner", "55 20\r", "# end", " ", "\r", "incomplete"] {
      expect_refused("50 24\r\n52 22\r\n{last}", "row 3: {cut_short}")
    }
  })
}

const in_pieces = "a blank row separates pieces, and a line has to be in one piece"

test "a blank row between points is refused" with scenarios {
  with_creek(() => {
    expect_refused("0 0\n10 0\n\n10 10\n0 10\n", "row 3: {in_pieces}")
    expect_refused("50 24\r\n# east bank\r\n  \r\n# west bank\r\n55 20\r\n", "row 3: {in_pieces}")
  })
}

test "an imported extract has no segment that wasn't surveyed" with scenarios {
  window = "{each(0, 12, 45)} {each("-2", "0.1", "10")} {each(45, 80)} {each(10, 30)}"
  with_creek(() => {
    extract = run_command("view s creek --window {window}").stdout
    done = run_command("import s extract -", input: extract)
    if extract.is_empty() or extract.contains("\n\n") {
      expect done.exit_code == 1
    } else {
      expect run_command("view s extract") == printed(extract) and creek.contains(extract)
    }
  })
}

test "blank rows before and after the points are skipped, and so are comments" with scenarios {
  rows = "\n# creek survey\n\n0 0\r\n10 0.2\r\n# second day\r\n"
    + "20 0\n30 0 corner\n40 0\n50 25.5\n60 0\n \n# end\n\n"
  with_files([("creek.txt", rows)], () => {
    expect run_command("import s creek creek.txt") == CommandResult {}
    expect run_command("list s") == printed("creek: 7 points, revision 1\n")
    expect run_command("view s creek") == printed(creek.trim_suffix("70 -1\n80 0\n"))
  })
}

// Long enough that an import from a file locks the store before it has read every row.
fn long_line() -> Text {
  (List.filled_by(300, i => "{i} {i * i}\n").join("") + "0 0 corner\n").repeat(112)
}

test "a mistake late in a long file is refused first, and changes nothing" with scenarios {
  set_time_limit(120s)
  with_creek(() => {
    pages = scenarios.read_file_bytes("s/pages")
    scenarios.write_file("long.txt", long_line() + "x\n")
    for place in ["s long", "s creek", "new long"] {
      expect run_command("import {place} long.txt")
        == failed(1, "row 33713: expected X Y, or X Y corner")
    }

    expect scenarios.read_file_bytes("s/pages") == pages
    expect run_command("list new") == failed(1, "there's no store in that folder")

    scenarios.write_file("long.txt", long_line())
    expect run_command("import s creek long.txt") == failed(1, "there's already a line named creek")
    expect run_command("import new long long.txt") == CommandResult {}
    expect run_command("view new long") == printed(long_line())
    expect run_command("check new") == printed("ok\n")
  })
}
