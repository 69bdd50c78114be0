// The text that each part of the output is claimed to be.
part of output

spec fn listing_with_levels(program: [Instruction], level_sizes: [Size]) -> [u8] {
  row(level_margin("level"), "address", "instruction", "bytes")
    + rows_of_levels(program, level_sizes, 1, 0)
    + "\n"
}

spec fn rows_of_levels(program: [Instruction], sizes: [Size], number: Int, address: Int) -> [u8] {
  size = sizes.first() else return []
  if size > program.size { return [] }
  next_address = address + program[..size].flat_map(bytes_of).size
  rows_of_level(program[..size], signed_decimal(number), address)
    + rows_of_levels(program[size..], sizes[1..], number + 1, next_address)
}

spec fn rows_of_level(level: [Instruction], label: [u8], address: Int) -> [u8] {
  first = level.first() else return []
  instruction_row(level_margin(label), first, address)
    + rows_of_level(level[1..], "", address + bytes_of(first).size)
}

spec fn level_margin(label: [u8]) -> [u8] { label.pad_start(5, ' ') + "  " }

spec fn listing_without_levels(program: [Instruction]) -> [u8] {
  row("", "address", "instruction", "bytes") + rows_without_levels(program, 0) + "\n"
}

spec fn rows_without_levels(program: [Instruction], address: Int) -> [u8] {
  first = program.first() else return []
  instruction_row("", first, address)
    + rows_without_levels(program[1..], address + bytes_of(first).size)
}

spec fn instruction_row(margin: [u8], instruction: Instruction, address: Int) -> [u8] {
  bytes = bytes_of(instruction).map(byte => hex(byte, 2)).join(" ")
  row(margin, hex(address, 4), text_of(instruction), bytes)
}

spec fn row(margin: [u8], address: [u8], instruction: [u8], bytes: [u8]) -> [u8] {
  margin + address.pad_end(7, ' ') + "  " + instruction.pad_end(12, ' ') + "  " + bytes + "\n"
}

spec fn hex(number: Int, width: u8) -> [u8] {
  if 0 <= number <= Int.max_value() { number.hex(width).bytes } else { [] }
}

spec fn formula_lines(formula: [u8]) -> [u8] { "computes: " + formula + "\n\n" }

spec fn cycle_lines(step: machine.Step) -> [u8] {
  label = "cycle " + signed_decimal(step.number)
  label
    + "  "
    + step.issued.map(text_of).join(", ")
    + "\n"
    + repeated_byte(' ', label.size - 5)
    + "queue  ["
    + step.queue.map(value => signed_decimal(value)).join(", ")
    + "]\n"
}

spec fn summary_lines(
  answer: Int,
  code_size: Int,
  count: Int,
  cycles: Int,
  greatest: Int,
  capacity: Int,
  width: Width?,
) -> [u8] {
  "\nanswer: "
    + signed_decimal(answer)
    + "\ncode size: "
    + counted(code_size, "byte")
    + ", "
    + counted(count, "instruction")
    + "\ncycles: "
    + signed_decimal(cycles)
    + width_note(width)
    + "\ngreatest queue length: "
    + signed_decimal(greatest)
    + " of "
    + signed_decimal(capacity)
    + "\n"
}

spec fn width_note(width: Width?) -> [u8] {
  if width is some(most) { " at width " + signed_decimal(most) } else { "" }
}

spec fn counted(count: Int, noun: [u8]) -> [u8] {
  decimal_with_commas(count) + " " + noun + if count == 1 { "" } else { "s" }
}
