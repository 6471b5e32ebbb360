// toast: reads a household's log of burnt-toast smells.
import cli
import io
import system
import ./account
import ./story
import ./theory

// Works out how a smell of burnt toast must have traveled.
data Options {
  file: cli.FileOrDash,  // the household's account, or - for standard input
}

Options is cli.Cli { file as "FILE" }

// The ways that a run can fail. Each one holds the message for the user.
type Failure = bad_account(Text) | read_failed(Text) | write_failed(Text)

fn read_account(file: cli.FileOrDash) -> Text {
  bytes = io.reader_or_stdin(file.path()).read_all() catch e { fail Failure.read_failed("{e}") }
  bytes.into_text() else fail Failure.bad_account("the account isn't UTF-8 text")
}

fn run(options: Options) {
  text = read_account(options.file)
  house = account.parse(text) catch mistake { fail Failure.bad_account(mistake.message()) }
  output = story.tell(house, theory.explain(house))
  io.with_stdout(add => add(output)) catch e { fail Failure.write_failed("{e}") }
}

// Prints the message on standard error, with any control characters escaped, and returns the code.
fn report_error(exit_code: u8, message: Str) -> u8 {
  io.report(exit_code, "toast: {system.unquoted_line(message)}")
}

fn main() -> u8 {
  options = cli.read<Options>("toast") catch e { return cli.report(e) }
  run(options) catch failure {
    return match failure {
      :bad_account(message) => report_error(1, message)
      :read_failed(message) => report_error(2, message)
      :write_failed(message) => report_error(3, message)
    }
  }

  0
}
