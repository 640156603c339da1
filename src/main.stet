// keyonce report --journal FOLDER
import cli
import io
import system
import ./journal
import ./progress { Entry }
import ./report

// Keys field orders into the stock program, once only.
data Options {
  journal: cli.File,  // the folder that holds the journal
  command: Action,
}

type Action =
  | report  // list every order in the journal

Options is cli.Cli { journal as "--journal FOLDER", command as "COMMAND" }

// The other exit codes are in `report.Standing`.
const failed: u8 = 2

fn print_report(entries: [Entry]) -> u8 {
  io.write_stdout(report.text(entries))
  report.standing(entries).exit_code
}

fn run(options: Options) -> u8 {
  match options.command {
    :report => print_report(journal.read(options.journal.path()).values())
  }
}

fn main() -> u8 {
  options = cli.read<Options>("keyonce") catch e { return cli.report(e) }
  run(options) catch e { io.report(failed, "keyonce: {system.unquoted_line("{e}")}") }
}
