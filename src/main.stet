// toast: turns a household's log of burnt-toast smells into a circus poster.
import cli
import io
import system
import ./account
import ./invent
import ./paper { Paper }
import ./performances { Smell }
import ./poster
import ./reasoning
import ./story

type Output = poster | story | account

// Makes a circus poster, as SVG, from a log of burnt-toast smells. With no FILE, it invents a
// household.
data Options {
  file: cli.FileOrDash?,     // the household's account, or - for standard input
  out: cli.File?,            // save to this file instead of printing
  output: Output = :poster,  // what to make
  paper: Paper?,             // fit the poster to A0, A1 or WIDTHxHEIGHT in millimeters
  seed: Int?,                // invent the same household every time
  rooms: invent.RoomCount?,  // invent a house with this many rooms
  innocent: Bool,            // invent a log that the known doors explain
  spread: Bool,              // let the smell spread every way and linger, and not be one wisp
}

Options is cli.Cli {
  file as "FILE", out as "-o --out", output as "--as", paper as "--paper SIZE"
}

// The ways that a run can fail. Each one holds the message for the user.
type Failure = bad_account(Text) | bad_options(Text) | read_failed(Text) | write_failed(Text)

// Says which seed it chose, so that a good poster can be made again.
fn fresh_seed() -> Int {
  seed = Random.below(1_000_000)
  io.print_error("toast: inventing a household with --seed {seed}")
  seed
}

fn get_account(options: Options) -> Text {
  file = options.file
    else return invent.household(options.seed else fresh_seed(), options.rooms, options.innocent)

  if options.seed is not none or options.rooms is not none or options.innocent {
    fail Failure.bad_options("--seed, --rooms and --innocent invent a household, so give no FILE")
  }

  bytes = io.reader_or_stdin(file.path()).read_all() catch e { fail Failure.read_failed("{e}") }
  is_at_risk = would_overwrite(options, file, bytes) catch e { fail Failure.write_failed("{e}") }
  if is_at_risk {
    fail Failure.bad_options("--out would overwrite the account")
  }

  bytes.into_text() else fail Failure.bad_account("the account isn't UTF-8 text")
}

fn would_overwrite(options: Options, file: cli.FileOrDash, bytes: [u8]) -> Bool {
  out = options.out?.path() else return false
  if file.path() is some(input) { return io.is_same_file(input, out) }

  // A pipe doesn't say which file it came from, so any file with the same bytes may be the account.
  options.output is not :account
    and io.stat(out) is some(stat)
    and stat.kind is :file
    and stat.size == bytes.size
    and not bytes.is_empty()
    and io.read(out) == bytes
}

// Only a regular file is read, since reading a pipe or a terminal would wait on it.
fn holds_account(path: Path) -> Bool {
  io.stat(path)?.kind == :file and account.resembles(io.read(path))
}

fn save(out: Path?, kind: Output, output: Str) {
  // A poster or a story is only saved to a file that was just found not to be an account.
  claim before io.save_or_print(target, _) {
    if kind is not :account and target is some(path) { last holds_account(path) returned false }
  }

  if kind is not :account and out is some(path) and holds_account(path) {
    fail Failure.bad_options("--out is an account, so it was left as it is")
  }

  io.save_or_print(out, add => add(output))
}

fn run(options: Options) {
  text = get_account(options)
  house = account.parse(text) catch mistake { fail Failure.bad_account(mistake.message()) }
  smell: Smell = if options.spread { :spreading } else { :wisp }
  output = match options.output {
    :poster => poster.compose(house, reasoning.explain(house, smell)).svg(options.paper) catch e {
      fail Failure.bad_options(e.message())
    }
    :story => story.tell(house, reasoning.explain(house, smell))
    :account => text
  }

  save(options.out?.path(), options.output, output) catch io.Error(e) {
    fail Failure.write_failed("{e}")
  }
}

// Prints the message on standard error, with any control characters escaped, and returns the code.
fn report_error(exit_code: u8, message: Str) -> u8 {
  io.report(exit_code, "toast: {system.unquoted_line(message)}")
}

fn main() -> u8 {
  options = cli.read<Options>("toast") catch e { return cli.report(e) }
  run(options) catch failure {
    return match failure {
      :bad_account(message) => report_error(1, message)
      :bad_options(message) | :read_failed(message) => report_error(2, message)
      :write_failed(message) => report_error(3, message)
    }
  }

  0
}
