import ./assembler

fn pack(program: [Instruction]) -> PackedProgram {
  var packed = PackedProgram.new()
  for instruction in reverse program { packed.push_front(instruction) }
  packed
}

test "rotations take no room, and come back where they were" {
  program = assembler.assemble("rotate, load 1, rotate, rotate, copy 0, add, rotate")
  expect pack(program).segments.size == 3
  expect pack(program).unpack() == program
}

test "a run of rotations decides where a cycle ends, and so what's needed" {
  // At width 3, `add` makes room in the same cycle as `load 4`, unless two rotations come first.
  count = each(0..12)
  program =
    assembler.assemble("load 1, load 2, load 3, {"rotate, ".repeat(count)}load 4, add, add, add")
  expect pack(program).capacity_needed(3) == if count % 3 == 2 { 4 } else { 3 }
}
