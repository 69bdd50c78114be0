import ./assembler

const add = Instruction.binary(:add)

// A program needs the same in either form.
fn need_of(program: [Instruction], width: Width?) -> Size {
  var counted = packed.PackedProgram.new()
  for instruction in reverse program { counted.push_front(instruction) }
  need = capacity_needed(:packed(counted), width)
  expect capacity_needed(:unpacked(program), width) == need
  need
}

test "a cycle's results can use the room that its operands leave" {
  // The second cycle is `neg, load 4, add`. One at a time, those would need room for four values.
  expect need_of([:load(1), :load(2), :load(3), :negate, :load(4), add, add, add], none) == 3
}

test "a copy takes room" {
  expect need_of([:load(1)], none) == 1
  expect need_of([:load(1), :copy(0), :copy(0), add, add], none) == 3
}

test "a width can raise the capacity that's needed" {
  // At width 2, a cycle ends after `load 5`, before the add has made room.
  program: List<Instruction> = [:load(1), :load(2), :load(3), :load(4), :negate, :load(5), add]
  expect need_of(program, none) == 4
  expect need_of(program, each(1, 2)) == 5
}

test "a width can lower the capacity that's needed" {
  // At width 2, `load 3` is held back, and the add makes room for it.
  program: List<Instruction> = [:load(1), :load(2), :load(3), add, add]
  expect need_of(program, none) == 3
  expect need_of(program, 2) == 2
}

test "a run of rotations decides where a cycle ends, and so what's needed" {
  // At width 3, `add` makes room in the same cycle as `load 4`, unless two rotations come first.
  count = each(0..12)
  program =
    assembler.assemble("load 1, load 2, load 3, {"rotate, ".repeat(count)}load 4, add, add, add")
  expect need_of(program, 3) == if count % 3 == 2 { 4 } else { 3 }
}

test "nothing counts after an instruction that lacks an operand" {
  expect need_of([each(Instruction.rotate, :negate), :load(1)], none) == 0
  expect need_of([:load(1), :rotate, each(add, :copy(1)), :load(2), :load(3)], none) == 1
}
