const add = Instruction.binary(:add)

test "independent neighbors issue together" {
  expect next_group([add, :negate, :load(1), :rotate], 4) == Group { size: 4, takes: 4 }
}

test "an instruction waits for a neighbor's result, and nothing overtakes it" {
  expect next_group([add, add, :load(1)], 3) == Group { size: 1, takes: 2 }
  expect next_group([:load(1), each(Instruction.rotate, :negate, :copy(0))], 0).size == 1
}

test "a copy counts from the front that its neighbors leave" {
  expect next_group([:rotate, :copy(1)], 3).size == 2
  expect next_group([:rotate, :copy(2)], 3).size == 1
}

test "the farthest copy waits like any other" {
  expect next_group([:load(1), :copy(Int.max_value())], 3).size == 1
}

test "a cycle's results can use the room that its operands leave" {
  // The second cycle is `neg, load 4, add`. One at a time, those would need room for four values.
  expect capacity_needed([:load(1), :load(2), :load(3), :negate, :load(4), add, add, add]) == 3
}

test "a copy takes room" {
  expect capacity_needed([:load(1)]) == 1
  expect capacity_needed([:load(1), :copy(0), :copy(0), add, add]) == 3
}
