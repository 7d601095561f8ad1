// The command line, and how each run ends.
import cli
import io
import system
import ./inputs
import ./refusal { Refusal }
import ./reports
import ./trading

// Carries a stock exchange's unfilled orders to the next trading day.
data Options {
  input: cli.File,  // the folder with the day's files
}

Options is cli.Cli { input as "INPUT" }

fn run(options: Options) {
  book = trading.close([], inputs.read_activity(options.input.path()))
  io.write_stdout(reports.opening_book(book))
}

fn report(exit_code: u8, message: Str) -> u8 {
  io.report(exit_code, "overnight: {system.unquoted_line(message)}")
}

fn main() -> u8 {
  options = cli.read<Options>("overnight") catch e { return cli.report(e) }
  run(options) catch e {
    return match e {
      Refusal(refused) => report(1, refused.message)
      io.Error(failure) => report(3, "{failure}")
    }
  }

  0
}
