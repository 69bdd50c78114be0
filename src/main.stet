// The command line and standard input.
import cli
import io
import printf
import ./emulator
import ./machine { Dimensions }
import ./messages { io_error_code, lost_output_code, no_answer_code, report, wrong_option_code }
import ./options { Options, first_unknown_option, read_options }
import ./runner { Notation, run_text }

// Linux silently drops all but the first 4,095 bytes of a terminal's line. This is a little lower,
// so that such a line is still refused after a few of its last characters have been erased.
const max_typed_bytes = 4000

fn main() -> u8 {
  // Whatever else went wrong, all that's printed is written out, or the exit code says it wasn't.
  claim after Console.print(_) returned _ { Stdout.flush called }
  claim if Stdout.flush returned :failed(_) { result == lost_output_code }

  if first_unknown_option() is some(typed) {
    return report(wrong_option_code, messages.unknown_option(typed))
  }

  options = read_options() catch e { return cli.report(e) }
  exit_code = run(options)

  // Stet only reports lost output by itself if the exit code is 0.
  if Stdout.flush() is :failed(_) { return report(lost_output_code, messages.lost_output) }

  exit_code
}

fn run(options: Options) -> u8 {
  if options.text is some(argument) {
    run_text(options.notation(), argument.text(), options.dimensions()) catch e {
      return report(no_answer_code, e.message)
    }

    0
  } else {
    run_session(options.notation(), options.dimensions()) catch e { report(io_error_code, "{e}") }
  }
}

// Runs each line of standard input, and carries on past those with no answer. Returns the exit
// code.
fn run_session(notation: Notation, dimensions: Dimensions) -> u8 fails io.Error {
  // What's run is one whole line of what was just read, and never one that reaches the end of a
  // terminal's buffer of 4,095 bytes, since the rest of it may have been dropped.
  claim before run_text(written_in, text, used) {
    last io.Reader.read_line returned some(received)
      and last line_at(received, start) returned line
      and text == line.utf8_lossy()
      and written_in == notation
      and used == dimensions
      and (start + line.size < 4095 or Terminal.is_terminal(:input) returned false)
  }

  claim never uses emulator.emulate except [run_text]

  is_typed = Terminal.is_terminal(:input)
  is_interactive = is_typed and Terminal.is_terminal(:output)
  var input = io.stdin(), line_number = 0, exit_code: u8 = 0
  loop {
    if is_interactive { io.write_stdout("{notation.name}: ") }

    // This reads up to an LF, so it holds several lines if they end in CR alone.
    received = input.read_line() else break
    var start = 0
    while start <= received.size {
      line = line_at(received, start)
      end = start + line.size
      start = end + 1
      line_number += 1
      if is_typed and end > max_typed_bytes {
        exit_code = report(no_answer_code, "line {line_number}: {messages.cut_line}")
        continue
      }

      text = line.utf8_lossy()
      if text.is_blank() { continue }
      if not is_interactive {
        Console.print("{notation.name}: {printf.replace_control_chars(text.replace("\t", " "))}")
      }

      run_text(notation, text, dimensions) catch e {
        exit_code = report(no_answer_code, "line {line_number}: {e.message}")
      }

      Console.print("")
    }
  }

  if is_interactive { Console.print("") }
  exit_code
}

fn line_at(received: [u8], start: Size) -> [u8] {
  proved require start <= received.size and (start == 0 or received[start - 1] == '\r')
  proved require not received.has('\n')
  claim not result.has('\r') and not result.has('\n')
  claim received[start..] == result or received[start..].starts_with(result + ['\r'])

  received[start..].cut('\r').0
}
