// What the command says on standard error, and the codes that it exits with.
import io
import scan
import system
import ./assembler { BadInstruction }
import ./machine { Capacity, Fault, Faulted, NoSingleAnswer, QueueTooSmall }

pub const no_answer_code: u8 = 1
pub const wrong_option_code: u8 = 2
pub const io_error_code: u8 = 2
pub const lost_output_code: u8 = 101  // It's the code that Stet itself gives lost output.

// Prints the message, and returns the exit code.
pub fn report(exit_code: u8, message: Str) -> u8 {
  io.report(exit_code, "queue-machine: {system.unquoted_line(message)}")
}

pub fn bad_formula(error: scan.ParseError) -> Text {
  line: Text = if error.line == 1 { "" } else { "line {error.line}: " }
  "{line}column {error.column}: {error.message}"
}

pub fn bad_instruction(bad: BadInstruction) -> Text {
  "instruction {bad.number}: {bad.mistake.message}"
}

pub const no_instructions = "the program has no instructions"

// `noun` is "formula" or "program".
pub fn queue_too_small(noun: Str, refusal: QueueTooSmall, capacity: Capacity) -> Text {
  "this {noun} needs a queue capacity of {refusal.needed}, but --capacity is {capacity}"
}

pub fn fault(faulted: Faulted) -> Text {
  "{faulted.instruction} faulted in cycle {faulted.cycle}: {reason_for(faulted.fault)}"
}

table reason_for(cause: Fault) -> Str {
  :too_few_values                => "too few values in the queue"
  :arithmetic(:division_by_zero) => "division by zero"
  :arithmetic(:overflow)         => "a result doesn't fit in 64 bits"
}

pub fn no_single_answer(ending: NoSingleAnswer) -> Text {
  "the program leaves {ending.values_left} values, but an answer needs exactly 1"
}

pub fn unknown_option(typed: Str) -> Text { "unknown option {typed} (see --help)" }

pub const cut_line = "a terminal may cut a line this long, so pipe it in from a file"
pub const lost_output = "couldn't write all of standard output"
