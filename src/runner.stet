// Reads one formula or program and runs it, or says why it has no answer.
import scan
import ./assembler { BadInstruction, NoInstructions }
import ./emulator { Source }
import ./grammar
import ./machine { Dimensions, Faulted, NoSingleAnswer, QueueTooSmall }
import ./messages
import ./parser

// What the user writes in. Prompts and messages show its name.
pub type Notation = formula | program

pub data NoAnswer { message: Text }

pub fn run_text(notation: Notation, text: Str, dimensions: Dimensions) fails NoAnswer {
  claim never panics

  // What's run is the text as it was read, unchanged, on the machine that was asked for.
  claim before emulator.emulate(source, used) {
    used == dimensions and match source {
      :formula(formula) => notation is :formula
        and parser.parse(text) returned formula
        and grammar.meaning_of(text) is some(expression)
        and formula.value() == expression.value()
      :program(instructions) =>
        notation is :program and assembler.are_spelled(assembler.items_of(text), instructions)
    }
  }

  // It's run once if it can be read, and nothing else is printed.
  spec is_unreadable = match notation {
    :formula => grammar.meaning_of(text) is none
    :program => assembler.assemble(text) fails _
  }

  claim emulator.emulate.calls.size == if is_unreadable { 0 } else { 1 }
  claim succeeds == (emulator.emulate returned _)
  claim never uses Console except [emulator.emulate]

  emulator.emulate(read_source(notation, text), dimensions) catch failure {
    message: Text = match failure {
      scan.ParseError(e) => messages.bad_formula(e)
      BadInstruction(e) => messages.bad_instruction(e)
      NoInstructions(_) => messages.no_instructions
      QueueTooSmall(e) => messages.queue_too_small(notation.name, e, dimensions.capacity)
      Faulted(e) => messages.fault(e)
      NoSingleAnswer(e) => messages.no_single_answer(e)
    }

    fail NoAnswer { message }
  }
}

fn read_source(notation: Notation, text: Str) -> Source {
  match notation {
    :formula => :formula(parser.parse(text))
    :program => :program(assembler.assemble(text))
  }
}
