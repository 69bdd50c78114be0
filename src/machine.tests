// (7 + 3) * (7 - 3)
const difference_of_squares: List<Instruction> = [
  :load(7),
  :load(3),
  :copy(0),
  :copy(1),
  :binary(:add),
  :binary(:sub),
  :binary(:mul),
]

fn load(program: [Instruction], capacity: Capacity, width: Width? = none) -> Machine {
  Machine.load(:unpacked(program), Dimensions { capacity, width })
}

fn queues(program: [Instruction], width: Width? = none) -> List<List<Int>> {
  var seen = List<List<Int>>()
  _ = load(program, 4, width).run(cycle => seen.push(cycle.queue))
  seen
}

test "each cycle takes from the front and appends at the back" {
  // The add issues beside the copies, since it takes the originals.
  expect queues(difference_of_squares) == [[7, 3], [7, 3, 10], [10, 4], [40]]
}

test "the front value is the left operand, and rotate sends it to the back" {
  expect queues([:load(7), :load(3), :rotate, :binary(:sub), :negate])
    == [[7, 3], [3, 7], [-4], [4]]
}

test "a program runs in a queue that's exactly large enough" {
  expect load(difference_of_squares, 3).run(_ => {})
    == Finish { answer: 40, cycle_count: 4, greatest_length: 3 }
}

test "a program that would overflow is refused before its first cycle" {
  expect load(difference_of_squares, each(1, 2)) fails QueueTooSmall { needed: 3 }
}

test "a fault names its cycle and its instruction" {
  expect queues([:load(1), :load(0), :binary(:rem)]) fails Faulted {
    cycle: 2,
    instruction: :binary(:rem),
    fault: :arithmetic(:division_by_zero),
  }
}

test "a cycle's first instruction faults if it lacks an operand" {
  instruction = each(Instruction.binary(:sub), :copy(1), :copy(Int.max_value()))
  expect queues([:load(7), :load(3), :binary(:add), instruction, :load(1)]) fails Faulted {
    cycle: 3,
    instruction,
    fault: :too_few_values,
  }
}

test "nothing but a load can come first" {
  instruction = each(Instruction.rotate, :negate, :copy(0), :binary(:div))
  expect queues([instruction]) fails Faulted { cycle: 1, instruction, fault: :too_few_values }
}

test "a program has to leave exactly one value" {
  expect queues([:load(5), :copy(0)]) fails NoSingleAnswer { values_left: 2 }
  expect queues([]) fails NoSingleAnswer { values_left: 0 }
}

test "an arithmetic fault comes before a later missing operand, or the values that are left" {
  later = each(Instruction.binary(:add), :load(2))
  expect queues([:load(1), :load(0), :binary(:div), later]) fails Faulted {
    cycle: 2,
    instruction: :binary(:div),
    fault: :arithmetic(:division_by_zero),
  }
}

test "an instruction that the width holds back starts the next cycle, and others may join it" {
  // The add is held back from the copies, and the sub joins it.
  expect queues(difference_of_squares, 2) == [[7, 3], [7, 3, 7, 3], [10, 4], [40]]
}

test "a narrower run needs room for its own cycles" {
  expect load(difference_of_squares, 3, 1) fails QueueTooSmall { needed: 4 }
  expect load(difference_of_squares, 4, 1).run(_ => {})
    == Finish { answer: 40, cycle_count: 7, greatest_length: 4 }
}

test "a fault names its cycle in the narrower run" {
  expect queues([:load(1), :load(0), :binary(:rem)], 1) fails Faulted {
    cycle: 3,
    instruction: :binary(:rem),
    fault: :arithmetic(:division_by_zero),
  }
}
