// The command line, its messages and its exit codes.
import cli
import io
import scan
import system
import ./emulator
import ./machine { Faulted, QueueTooSmall }
import ./parser

const no_answer_code: u8 = 1

type Capacity = Int where it >= 1, "has to be at least 1"

// Runs an integer formula on a queue machine, and shows the queue after each cycle, front first.
data Options {
  formula: cli.AnyText,     // uses + - * / % ( ) and names, as in 'x = 7 - 3; x * (x + 1)'
  capacity: Capacity = 16,  // how many values the queue holds
}

Options is cli.Cli { formula as "FORMULA", capacity as "-c --capacity N" }

fn main() -> u8 {
  options = cli.read<Options>("queue-machine") catch e { return cli.report(e) }
  run_formula(options.formula.text(), options.capacity) catch e {
    return report(no_answer_code, e.message)
  }

  0
}

type NoAnswer { message: Text }

fn run_formula(text: Str, capacity: Capacity) fails NoAnswer {
  emulator.emulate(parser.parse(text), capacity) catch failure {
    message = match failure {
      scan.ParseError(e) => "{position_of(e)}: {e.message}"
      QueueTooSmall(e) =>
        "this formula needs a queue capacity of {e.needed}, but --capacity is {capacity}"
      Faulted(e) => "{e.instruction} faulted in cycle {e.cycle}: {e.fault.message}"
    }

    fail NoAnswer { message }
  }
}

fn position_of(error: scan.ParseError) -> Text {
  if error.line == 1 { "column {error.column}" } else { "line {error.line}: column {error.column}" }
}

fn report(exit_code: u8, message: Str) -> u8 {
  io.report(exit_code, "queue-machine: {system.unquoted_line(message)}")
}
