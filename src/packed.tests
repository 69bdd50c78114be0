import ./assembler

fn pack(program: [Instruction]) -> PackedProgram {
  var packed = PackedProgram.new()
  for instruction in reverse program { packed.push_front(instruction) }
  packed
}

test "rotations take no room, and come back where they were" {
  program = assembler.assemble("rotate, load 1, rotate, rotate, copy 0, add, rotate")
  expect pack(program).segments.size == 3
  expect pack(program).unpack() == program
}
