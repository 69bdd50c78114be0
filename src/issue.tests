const add = Instruction.binary(:add)

test "independent neighbors issue together" {
  expect next_group([add, :negate, :load(1), :rotate], 4, none) == Group { size: 4, takes: 4 }
}

test "an instruction waits for a neighbor's result, and nothing overtakes it" {
  expect next_group([add, add, :load(1)], 3, none) == Group { size: 1, takes: 2 }
  expect next_group([:load(1), each(Instruction.rotate, :negate, :copy(0))], 0, none).size == 1
}

test "a copy counts from the front that its neighbors leave" {
  expect next_group([:rotate, :copy(1)], 3, none).size == 2
  expect next_group([:rotate, :copy(2)], 3, none).size == 1
}

test "the farthest copy waits like any other" {
  expect next_group([:load(1), :copy(Int.max_value())], 3, none).size == 1
}

test "a group stops at the width" {
  program: List<Instruction> = [add, :negate, :load(1), :rotate]
  expect next_group(program, 4, 1) == Group { size: 1, takes: 2 }
  expect next_group(program, 4, 3) == Group { size: 3, takes: 3 }
  expect next_group(program, 4, each(4, 5, Int.max_value())) == Group { size: 4, takes: 4 }
}

test "an instruction waits for its operands even if the width has room for it" {
  expect next_group([add, add, :load(1)], 3, 2) == Group { size: 1, takes: 2 }
}
