// Each command opens the store, does one thing and exits.
import cli
import io
import ./arguments { Command, Options, Usual }
import ./changes
import ./conversion
import ./exits
import ./history
import ./journal
import ./page_file { PageFile }
import ./queries
import ./store { Store }
import ./writer { Writer }

part main_claims

fn run(command: Command) -> Text {
  match command {
    :add(folder, name, file, options) =>
      changes.import_line(folder.path(), name, file.path(), options.note)
    :view(folder, name, options) => queries.print_view(folder.path(), name, options)
    :replace(folder, name, file, options) =>
      changes.correct_line(folder.path(), name, file.path(), options)
    :restore(folder, name, options) => changes.restore_line(folder.path(), name, options)
    :list(folder) => queries.print_lines(folder.path())
    :hierarchy(folder, name, options) =>
      queries.print_hierarchy(folder.path(), name, options.revision)
    :history(folder, name) => queries.print_history(folder.path(), name)
    :diff(folder, name, a, b) => queries.print_diff(folder.path(), name, a, b)
    :check(folder) => queries.check_folder(folder.path())
  }
}

fn run_usual(command: Usual) -> Text {
  match command {
    :view(folder, name, options) => queries.print_view(folder, name, options)
    :replace(folder, name, file, options) => changes.correct_line(folder, name, file, options)
  }
}

fn main() -> u8 {
  exits.code_of(() => {
    if arguments.usual(Env.args()) is some(command) {
      _ = run_usual(command)
      return 0
    }

    options = cli.read<Options>("boundary") catch e { return cli.report(e) }
    work = run(options.command)
    if options.stats { exits.report_work(work) } else { 0 }
  })
}
