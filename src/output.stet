// Prints the parts of a run's output: its listing, its formula, its cycles and its totals.
import io
import ./encoding { bytes_of }
import ./instruction { Instruction, text_of }
import ./issue { Width }
import ./machine { Cycle, Finish, Machine }

part proofs/output

pub fn print_listing_with_levels(instructions: [Instruction], level_sizes: [Size]) {
  proved require level_sizes.sum() == instructions.size
  proved require instructions.flat_map(bytes_of).size <= Int.max_value()
  claim never panics
  claim io.printed() == listing_with_levels(instructions, level_sizes)

  print_listing_row(level_column("level"), "address", "instruction", "bytes")
  var start = 0, address = 0
  for level, size in level_sizes {
    invariant address == instructions[..start].flat_map(bytes_of).size
    invariant io.printed() is some(out)
      and out
          + rows_of_levels(instructions[start..], level_sizes[level..], level + 1, address)
          + "\n"
        == listing_with_levels(instructions, level_sizes)

    print_level(instructions[start..start + size], level + 1, edit address)
    start += size
  }

  Console.print("")
}

fn print_level(instructions: [Instruction], number: Int, edit address: Int) {
  proved require 0 <= address <= Int.max_value() - instructions.flat_map(bytes_of).size
  claim never panics
  spec rows = rows_of_level(instructions, signed_decimal(number), old address)
  claim io.printed() == rows
  claim address == old address + instructions.flat_map(bytes_of).size

  for at, instruction in instructions {
    invariant address == old address + instructions[..at].flat_map(bytes_of).size
    invariant io.printed() is some(out)
      and out + rows_of_level(
        instructions[at..],
        if at == 0 { signed_decimal(number) } else { "" },
        address,
      ) == rows

    if at == 0 {
      print_instruction(level_column("{number}"), instruction, edit address)
    } else {
      print_instruction(blank_level_column, instruction, edit address)
    }
  }
}

const blank_level_column = level_column("")

fn level_column(label: Str) -> Text {
  claim result == level_margin(label)

  "{label.pad_start(5)}  "
}

pub fn print_listing_without_levels(instructions: [Instruction]) {
  proved require instructions.flat_map(bytes_of).size <= Int.max_value()
  claim never panics
  claim io.printed() == listing_without_levels(instructions)

  print_listing_row("", "address", "instruction", "bytes")
  var address = 0
  for at, instruction in instructions {
    invariant address == instructions[..at].flat_map(bytes_of).size
    invariant io.printed() is some(out)
      and out + rows_without_levels(instructions[at..], address) + "\n"
        == listing_without_levels(instructions)

    print_instruction("", instruction, edit address)
  }

  Console.print("")
}

fn print_instruction(margin: Str, instruction: Instruction, edit address: Int) {
  proved require 0 <= address <= Int.max_value() - bytes_of(instruction).size
  claim never panics
  claim io.printed() == instruction_row(margin, instruction, old address)
  claim address == old address + bytes_of(instruction).size

  bytes = encoding.encode([instruction])
  prove bytes == bytes_of(instruction)
  print_listing_row(
    margin,
    address.hex(4),
    "{instruction}",
    bytes.map(byte => byte.hex(2)).join(" "),
  )
  address += bytes.size
}

fn print_listing_row(margin: Str, address: Str, instruction: Str, bytes: Str) {
  claim io.printed() == row(margin, address, instruction, bytes)

  Console.print("{margin}{address.pad_end(7)}  {instruction.pad_end(12)}  {bytes}")
}

pub fn print_formula(formula: Str) {
  claim io.printed() == formula_lines(formula)

  Console.print("computes: {formula}")
  Console.print("")
}

pub fn print_cycle(cycle: Cycle) {
  claim io.printed() == cycle_lines(cycle.step())

  label = "cycle {cycle.number}"
  issued = cycle.issued.map(instruction => "{instruction}").join(", ")
  prove issued == cycle.issued.map(text_of).join(", ")
  prove "queue".pad_start(label.size) == repeated_byte(' ', label.size - 5) + "queue"
  Console.print("{label}  {issued}")
  var line = "{"queue".pad_start(label.size)}  ["
  add_values(edit line, cycle.queue)
  line.add("]")
  Console.print(line)
}

// A proof can't see what "{values}" writes.
fn add_values(edit line: Text, values: [Int]) {
  claim line == old line + values.map(value => signed_decimal(value)).join(", ")

  for at, value in values {
    if at > 0 { line.add(", ") }
    line.add_int(value)
  }
}

pub fn print_summary(finish: Finish, machine: Machine) {
  claim io.printed() == summary_lines(
    finish.answer, machine.code_size, machine.program.size, finish.cycle_count,
    finish.greatest_length, machine.dimensions.capacity, machine.dimensions.width,
  )

  Console.print("")
  Console.print("answer: {finish.answer}")
  bytes = machine.code_size.with_noun("byte")
  Console.print("code size: {bytes}, {machine.program.size.with_noun("instruction")}")
  at_width: Text = if machine.dimensions.width is some(width) { " at width {width}" } else { "" }
  Console.print("cycles: {finish.cycle_count}{at_width}")
  Console.print("greatest queue length: {finish.greatest_length} of {machine.dimensions.capacity}")
}
