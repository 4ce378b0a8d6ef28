// Each command opens the store, does one thing and exits.
import cli
import io
import ./arguments { Action }
import ./changes
import ./conversion
import ./exits
import ./history
import ./journal
import ./page_file { PageFile }
import ./queries
import ./store { Store }
import ./writer { Writer }

part main_claims

// Returns what `--stats` prints.
fn run(folder: Path, action: Action) -> Text {
  match action {
    :add(name, file, note) => changes.import_line(folder, name, file, note)
    :view(name, options) => queries.print_view(folder, name, options)
    :replace(name, file, options) => changes.correct_line(folder, name, file, options)
    :restore(name, options) => changes.restore_line(folder, name, options)
    :list => queries.print_lines(folder)
    :hierarchy(name, revision) => queries.print_hierarchy(folder, name, revision)
    :history(name) => queries.print_history(folder, name)
    :diff(name, a, b) => queries.print_diff(folder, name, a, b)
    :check => queries.check_folder(folder)
  }
}

fn main() -> u8 {
  given = arguments.read() catch e { return cli.report(e) }
  exits.code_of(() => {
    work = run(given.folder, given.action)
    if given.stats { exits.report_work(work) } else { 0 }
  })
}
