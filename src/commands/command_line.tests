// The usual spellings, which arguments.stet reads without std/cli.
import server/scenarios { run_command }
import ./scenes { fix, with_creek }

// `--stats` sends a command line to std/cli, and only adds a report when the command succeeds.
fn expect_as_cli_reads(command: Str, then: Str = "list s") {
  var outcomes = List<(Int, Text, Text, Text)>()
  for prefix in ["", "--stats "] {
    with_creek(() => {
      done = run_command("{prefix}{command}")
      message = if done.exit_code == 0 { "" } else { done.stderr }
      outcomes.push((done.exit_code, done.stdout, message, run_command(then).stdout))
    })
  }

  expect outcomes[0] == outcomes[1]
}

test "a usual view is read as std/cli reads it" with scenarios {
  number = each("1", "025.50", "1e1", "1.", "1_0", "1,0", "2e9", "0.0000000001", "-1", "+1", "1x")
  expect_as_cli_reads(
    each(
      "view s creek -t {number}",
      "view s creek --tolerance 1 --window 0 0 {number} 9",
      "view s creek -w {number} 0 20 9",
    )
  )
}

test "a usual correction is read as std/cli reads it" with scenarios {
  number = each("1", "03", "0", "7", "+1", "1.0", "99999999999999999999")
  expect_as_cli_reads(
    command: each(
      "replace s creek fix.txt --first {number} --last 4",
      "replace s creek fix.txt --first 1 --last 4 --revision {number}",
    ),
    then: "view s creek",
  )
}

test "a command that only looks usual is read as std/cli reads it" with scenarios {
  expect_as_cli_reads(
    each(
      "view s",
      "view - creek",
      "view s --help",
      "view s ' '",
      "view '' creek",
      "view s creek x",
      "view s creek -t",
      "view s creek -t 1 -t 30",
      "replace s creek - --first 1 --last 1",
      "replace s creek fix.txt --first 1",
      "replace s creek nothing --first 1 --last 1",
    )
  )
}
