// toast: turns a household's log of burnt-toast smells into a circus poster.
import cli
import io
import system
import ./account
import ./invent
import ./paper { Paper }
import ./performances { Smell }
import ./poster
import ./protection { Output, Refusal }
import ./reasoning
import ./story

// Makes a circus poster, as SVG, from a log of burnt-toast smells. With no FILE, it invents a
// household.
data Options {
  file: cli.FileOrDash?,     // the household's account, or - for standard input
  out: cli.File?,            // save to this file instead of printing
  output: Output = :poster,  // what to make
  paper: Paper?,             // fit the poster to A0, A1 or WIDTHxHEIGHT in millimeters
  seed: Int?,                // invent the same household every time
  rooms: invent.RoomCount?,  // invent a house with this many rooms
  innocent: Bool,            // invent a log that the known doors explain
  spread: Bool,              // let the smell spread every way and linger, and not be one wisp
}

Options is cli.Cli {
  file as "FILE", out as "-o --out", output as "--as", paper as "--paper SIZE"
}

// The ways that a run can fail, besides a Refusal. Each one holds the message for the user.
type Failure = bad_account(Text) | bad_options(Text) | read_failed(Text) | write_failed(Text)

// Says which seed it chose, so that a good poster can be made again.
fn fresh_seed() -> Int {
  seed = Random.below(1_000_000)
  io.print_error("toast: inventing a household with --seed {seed}")
  seed
}

fn get_account(options: Options) -> Text {
  file = options.file
    else return invent.household(options.seed else fresh_seed(), options.rooms, options.innocent)

  if options.seed is not none or options.rooms is not none or options.innocent {
    fail Failure.bad_options("--seed, --rooms and --innocent invent a household, so give no FILE")
  }

  bytes = io.reader_or_stdin(file.path()).read_all() catch e { fail Failure.read_failed("{e}") }
  protection.spare_input(
    options.out?.path(),
    options.output,
    file.path(),
    bytes,
  ) catch io.Error(e) {
    fail Failure.write_failed("{e}")
  }

  bytes.into_text() else fail Failure.bad_account("the account isn't UTF-8 text")
}

fn run(options: Options) {
  text = get_account(options)
  house = account.parse(text) catch mistake { fail Failure.bad_account(mistake.message()) }
  smell: Smell = if options.spread { :spreading } else { :wisp }
  output = match options.output {
    :poster => poster.compose(house, reasoning.explain(house, smell)).svg(options.paper) catch e {
      fail Failure.bad_options(e.message())
    }
    :story => story.tell(house, reasoning.explain(house, smell))
    :account => text
  }

  protection.save(options.out?.path(), options.output, output) catch io.Error(e) {
    fail Failure.write_failed("{e}")
  }
}

// Prints the message on standard error, with any control characters escaped, and returns the code.
fn report_error(exit_code: u8, message: Str) -> u8 {
  io.report(exit_code, "toast: {system.unquoted_line(message)}")
}

fn main() -> u8 {
  options = cli.read<Options>("toast") catch e { return cli.report(e) }
  run(options) catch failure {
    return match failure {
      Failure(:bad_account(message)) => report_error(1, message)
      Failure(:bad_options(message) | :read_failed(message)) => report_error(2, message)
      Refusal(refusal) => report_error(2, refusal.message)
      Failure(:write_failed(message)) => report_error(3, message)
    }
  }

  0
}
