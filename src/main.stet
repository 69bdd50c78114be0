// The command itself, which runs its argument or else each line of standard input.
import cli
import ./messages { io_error_code, lost_output_code, no_answer_code, report, wrong_option_code }
import ./options { Options, first_unknown_option, read_options }
import ./runner { run_text }
import ./session { run_session }

fn main() -> u8 {
  // Whatever else went wrong, all that's printed is written out, or the exit code says it wasn't.
  claim after Console.print(_) returned _ { Stdout.flush called }
  claim if Stdout.flush returned :failed(_) { result == lost_output_code }

  if first_unknown_option() is some(typed) {
    return report(wrong_option_code, messages.unknown_option(typed))
  }

  options = read_options() catch e { return cli.report(e) }
  exit_code = run(options)

  // Stet only reports lost output by itself if the exit code is 0.
  if Stdout.flush() is :failed(_) { return report(lost_output_code, messages.lost_output) }

  exit_code
}

fn run(options: Options) -> u8 {
  if options.text is some(argument) {
    run_text(options.notation(), argument.text(), options.dimensions()) catch e {
      return report(no_answer_code, e.message)
    }

    0
  } else {
    run_session(options.notation(), options.dimensions()) catch e { report(io_error_code, "{e}") }
  }
}
