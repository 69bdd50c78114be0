// Reads a program that a student wrote, such as `load 7, load 3, sub`.
import ./arithmetic { Operator }
import ./instruction { Instruction, Place }

pub table Mistake | message: Str {
  unknown_name    | "expected load, copy, rotate, neg, add, sub, mul, div or rem"
  bad_number      | "load takes one integer that fits in 64 bits"
  bad_place       | "copy takes one integer that's at least 0 and fits in 64 bits"
  extra_words     | "expected a comma or a line break after its name"
}

// `number` counts from 1, and leaves out empty items.
pub data BadInstruction { number: Int, mistake: Mistake }
pub data NoInstructions {}

pub fn assemble(text: [u8]) -> List<Instruction> fails BadInstruction | NoInstructions {
  var program = List<Instruction>()
  for item in text.split_where(byte => byte is ',' | '\n' | '\r') {
    words = item.split_where(byte => byte is ' ' | '\t').filter(word => not word.is_empty())
    if words.is_empty() { continue }
    instruction = read_instruction(words[0], words[1..]) catch mistake {
      fail BadInstruction { number: program.size + 1, mistake }
    }

    program.push(instruction)
  }

  if program.is_empty() { fail NoInstructions {} }
  program
}

fn read_instruction(name: [u8], arguments: [[u8]]) -> Instruction fails Mistake {
  if name == "load" { return :load(only_number(arguments) else fail :bad_number) }
  if name == "copy" {
    number = only_number(arguments) else fail :bad_place
    return :copy(Place.of(number) else fail :bad_place)
  }

  instruction = bare_instruction(name) else fail :unknown_name
  if not arguments.is_empty() { fail :extra_words }
  instruction
}

fn only_number(arguments: [[u8]]) -> Int? {
  [digits] = arguments else return none
  digits.to_int()
}

// The instruction with this name, if it's one that takes no number.
fn bare_instruction(name: [u8]) -> Instruction? {
  if name == "rotate" { return :rotate }
  if name == "neg" { return :negate }
  :binary(try Operator.all.first_where(operator => name == operator.name))
}
