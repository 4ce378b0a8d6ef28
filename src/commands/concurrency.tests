// Commands that run at the same time.
import sim
import server/scenarios { CommandResult, check_concurrent, run_command }
import ./scenes { Change, correct_creek, with_creek }

table Query | arguments: Str {
  view      | "view s creek"
  second    | "view s creek --revision 2"
  hierarchy | "hierarchy s creek --revision 1"
  diff      | "diff s creek 1 3"
  history   | "history s creek"
  list      | "list s"
}

// Commands whose answers depend on one another's order. Trying every pair would take minutes.
const racers: [Str; 9] = [
  Query.view.arguments,
  Query.second.arguments,
  Query.history.arguments,
  Change.add.arguments,
  Change.add_another.arguments,
  Change.correct.arguments,
  Change.correct_guarded.arguments,
  Change.restore_guarded.arguments,
  Change.restore_second.arguments,
]

type Racer = Int where 0 <= it < 9

test "two commands at once act as if one ran after the other" (first: Racer, second: Racer)
    with scenarios {
  with_creek(() => check_concurrent(racers[first], racers[second]))
}

// Returns what the reader printed after each change, and whether they were all saved at once.
fn make_changes(reader: Query, count: Size) -> (List<CommandResult>, Bool) {
  start = Clock.monotonic()
  answers = List.filled_by(count, at => {
    change = [Change.correct, Change.restore_second, Change.add][at % 3]
    expect run_command(change.arguments) == CommandResult {}
    run_command(reader.arguments)
  })

  (answers, Clock.monotonic() - start < 1s)
}

test "wherever a reader pauses, it gives one state of the store, and changes go on once it's open"
    with scenarios {
  (reader, count) = (each(Query.all), each(1, 2, 5))
  var has_let_in = false
  for operation in 1..100 {
    var is_over = false
    with_creek(() => {
      for _ in 0..2 { correct_creek() }

      before = run_command(reader.arguments)
      (answer, meanwhile) = sim.pause_at_file_operation(
        operation,
        2s,
        () => run_command(reader.arguments),
        _ => make_changes(reader, count),
      )

      (later, were_prompt) = meanwhile else {
        is_over = true
        return
      }

      expect answer.exit_code == 0 and (answer == before or later.has(answer))
      has_let_in = were_prompt
    })

    if is_over { break }
  }

  // That was at its last file operation.
  expect has_let_in
}
