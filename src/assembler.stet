// Reads a program that a student wrote, such as `load 7, load 3, sub`.
import ./arithmetic { Operator }
import ./instruction { Instruction, Place, text_of }

pub table Mistake | message: Str {
  unknown_name    | "expected load, copy, rotate, neg, add, sub, mul, div or rem"
  bad_number      | "load takes one integer that fits in 64 bits"
  bad_place       | "copy takes one integer that's at least 0 and fits in 64 bits"
  extra_words     | "expected a comma or a line break after its name"
}

// `number` counts from 1, and leaves out empty items.
pub data BadInstruction { number: Int, mistake: Mistake }
pub data NoInstructions {}

pub fn assemble(text: [u8]) -> List<Instruction> fails BadInstruction | NoInstructions {
  claim terminates
  claim never panics

  // Each item gives the instruction that it spells, in order.
  spec items = items_of(text)
  claim if succeeds { are_spelled(items, result) }

  // A text is only refused if it has no items, or for the first one that isn't an instruction.
  claim (fails NoInstructions(_)) == items.is_empty()
  claim if fails BadInstruction(bad) {
    1 <= bad.number <= items.size
      and not is_instruction(items[bad.number - 1])
      and every at in 0..bad.number - 1 { is_instruction(items[at]) }
  }

  var program = List<Instruction>()
  parts = text.split_where(byte => byte is ',' | '\n' | '\r')
  for at, item in parts {
    invariant program.size <= items.size and are_spelled(items[..program.size], program)
    invariant items[program.size..] == items_in(parts[at..])

    words = item.split_where(byte => byte is ' ' | '\t').filter(word => not word.is_empty())
    if words.is_empty() { continue }
    instruction = read_instruction(words[0], words[1..]) catch mistake {
      fail BadInstruction { number: program.size + 1, mistake }
    }

    program.push(instruction)
  }

  if program.is_empty() { fail NoInstructions {} }
  program
}

// The words of each item that has any.
pub spec fn items_of(text: [u8]) -> [[[u8]]] {
  items_in(text.split_where(byte => byte is ',' | '\n' | '\r'))
}

pub spec fn items_in(parts: [[u8]]) -> [[[u8]]] {
  first = parts.first() else return []
  words = first.split_where(byte => byte is ' ' | '\t').filter(word => word.size > 0)
  if words.is_empty() { items_in(parts[1..]) } else { [words] + items_in(parts[1..]) }
}

pub spec fn spells(words: [[u8]], instruction: Instruction) -> Bool {
  match instruction {
    :load(number) => words.size == 2 and words[0] == "load" and parsed_int(words[1]) == number
    :copy(place) => words.size == 2 and words[0] == "copy" and parsed_int(words[1]) == place
    :rotate | :negate | :binary(_) => words.size == 1 and words[0] == text_of(instruction)
  }
}

pub spec fn is_instruction(words: [[u8]]) -> Bool {
  any instruction: Instruction { spells(words, instruction) }
}

pub spec fn are_spelled(items: [[[u8]]], program: [Instruction]) -> Bool {
  items.size == program.size and every at in 0..items.size { spells(items[at], program[at]) }
}

fn read_instruction(name: [u8], arguments: [[u8]]) -> Instruction fails Mistake {
  spec words = [name] + arguments
  claim if succeeds { spells(words, result) } else { not is_instruction(words) }

  if name == "load" { return :load(only_number(arguments) else fail :bad_number) }
  if name == "copy" {
    number = only_number(arguments) else fail :bad_place
    return :copy(Place.of(number) else fail :bad_place)
  }

  instruction = bare_instruction(name) else fail :unknown_name
  if not arguments.is_empty() { fail :extra_words }
  instruction
}

fn only_number(arguments: [[u8]]) -> Int? {
  [digits] = arguments else return none
  digits.to_int()
}

// The instruction with this name, if it's one that takes no number.
fn bare_instruction(name: [u8]) -> Instruction? {
  if name == "rotate" { return :rotate }
  if name == "neg" { return :negate }
  :binary(try Operator.all.first_where(operator => name == operator.name))
}
