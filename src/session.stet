// Runs each line of standard input, and carries on past those with no answer.
import io
import printf
import ./emulator
import ./machine { Dimensions }
import ./messages { no_answer_code }
import ./runner { Notation, run_text }

// Linux silently drops all but the first 4,095 bytes of a terminal's line. This is a little lower,
// so that such a line is still refused after a few of its last characters have been erased.
const max_typed_bytes = 4000

type Session {
  notation: Notation,
  dimensions: Dimensions,
  is_typed: Bool,        // The input is a terminal.
  is_interactive: Bool,  // So is the output, so each line has a prompt in place of an echo.
  line_number: Int = 0,
  exit_code: u8 = 0,
}

// Returns the exit code.
pub fn run_session(notation: Notation, dimensions: Dimensions) -> u8 fails io.Error {
  // What's run is one whole line of what was just read, and never one that reaches the end of a
  // terminal's buffer of 4,095 bytes, since the rest of it may have been dropped.
  claim before run_text(written_in, text, used) {
    last io.Reader.read_line returned some(received)
      and last line_at(received, start) returned line
      and text == line.utf8_lossy()
      and written_in == notation
      and used == dimensions
      and (start + line.size < 4095 or Terminal.is_terminal(:input) returned false)
  }

  claim never uses emulator.emulate except [run_text]

  is_typed = Terminal.is_terminal(:input)
  is_interactive = is_typed and Terminal.is_terminal(:output)
  var session = Session { notation, dimensions, is_typed, is_interactive }, input = io.stdin()
  loop {
    if is_interactive { io.write_stdout("{notation.name}: ") }
    received = input.read_line() else break
    session.run_lines(received)
  }

  // This ends the line of the last prompt.
  if is_interactive { Console.print("") }
  session.exit_code
}

// What was received runs up to an LF, so it holds several lines if they end in CR alone.
fn Session.run_lines(edit self, received: [u8]) {
  proved require not received.has('\n')

  var start = 0
  while start <= received.size {
    line = line_at(received, start)
    end = start + line.size
    @line_number += 1
    if @may_be_cut(end) { @report(messages.cut_line) } else { @run_line(line.utf8_lossy()) }
    start = end + 1
  }
}

fn line_at(received: [u8], start: Size) -> [u8] {
  proved require start <= received.size and (start == 0 or received[start - 1] == '\r')
  proved require not received.has('\n')
  claim not result.has('\r') and not result.has('\n')
  claim received[start..] == result or received[start..].starts_with(result + ['\r'])

  received[start..].cut('\r').0
}

// `end` counts from the last LF, since a CR doesn't empty the terminal's buffer.
fn Session.may_be_cut(self, end: Int) -> Bool { @is_typed and end > max_typed_bytes }

fn Session.run_line(edit self, text: Str) {
  if text.is_blank() { return }
  if not @is_interactive { @echo(text) }
  run_text(@notation, text, @dimensions) catch e { @report(e.message) }
  Console.print("")
}

fn Session.echo(self, text: Str) {
  Console.print("{@notation.name}: {printf.replace_control_chars(text.replace("\t", " "))}")
}

// Says why the current line has no answer.
fn Session.report(edit self, reason: Str) {
  @exit_code = messages.report(no_answer_code, "line {@line_number}: {reason}")
}
