// The processor, which runs a program one cycle at a time.
import ./arithmetic { ArithmeticFault, Operator }
import ./capacity { capacity_needed, peak_length }
import ./encoding
import ./instruction { Instruction, leaves_one_value, outcome, queue_after, run_in_two_parts }
import ./issue { Width, group_size, taken_by }
import ./packed
import ./program { Program }

// How many values the queue holds.
pub type Capacity = Int where it >= 1, "has to be at least 1"

// The machine that the user asked for.
pub data Dimensions { capacity: Capacity, width: Width? }

// A completed cycle, with the queue that it left, front first.
pub data Cycle { number: Int, issued: [Instruction], queue: [Int] }

pub data Finish { answer: Int, cycle_count: Int, greatest_length: Size }

pub type Fault = too_few_values | arithmetic(ArithmeticFault)

pub data QueueTooSmall { needed: Size }
pub data Faulted { cycle: Int, instruction: Instruction, fault: Fault }
pub data NoSingleAnswer { values_left: Size }

// What a cycle does, for claims.
pub spec data Step { number: Int, issued: [Instruction], queue: [Int] }

// The cycles that a program completes from this queue, if the first has this number. Each issues
// all that it can at this width, and leaves the queue that its instructions would if they ran one
// at a time.
pub spec fn steps_of(program: [Instruction], queue: [Int], number: Int, width: Width?) -> [Step] {
  size = group_size(program, queue.size, width)
  if size == 0 { return [] }
  next = queue_after(program[..size], queue) else return []
  [Step { number, issued: program[..size], queue: next }]
    + steps_of(program[size..], next, number + 1, width)
}

pub spec fn Cycle.step(self) -> Step { Step { number: @number, issued: @issued, queue: @queue } }

// Whether this is the first instruction to fault when they run one at a time, and this is why.
pub spec fn is_first_fault(program: [Instruction], queue: [Int], faulted: Faulted) -> Bool {
  first = program.first() else return false
  appended = first.appends(queue)
    else return faulted.instruction == first and faulted.fault == fault_of(first, queue)
  is_first_fault(program[1..], queue[first.takes()..] + [appended], faulted)
}

pub spec fn fault_of(instruction: Instruction, queue: [Int]) -> Fault {
  if queue.size < instruction.needs() {
    :too_few_values
  } else if instruction is :binary(:div | :rem) and queue.get(1) == 0 {
    :arithmetic(:division_by_zero)
  } else {
    :arithmetic(:overflow)
  }
}

// A machine with a program loaded.
pub type Machine {
  pub readonly program: List<Instruction>,
  pub readonly code_size: Size,
  pub readonly dimensions: Dimensions,
}
  claim peak_length(@program, 0, @dimensions.width) <= @dimensions.capacity
  claim @code_size == @program.flat_map(encoding.bytes_of).size

pub fn Machine.load(take program: Program, dimensions: Dimensions) -> Machine fails QueueTooSmall {
  claim terminates
  claim never panics

  // A program is loaded as it was, or else refused because it needs more room.
  spec instructions = (old program).items()
  claim if fails QueueTooSmall(refusal) {
    refusal.needed == peak_length(instructions, 0, dimensions.width)
      and refusal.needed > dimensions.capacity
  } else {
    succeeds and result.program == instructions and result.dimensions == dimensions
  }

  // Unpacked, a program that doesn't fit could take all the memory that there is.
  claim if fails { packed.PackedProgram.unpack never called }

  needed = capacity_needed(program, dimensions.width)
  if needed > dimensions.capacity { fail QueueTooSmall { needed } }

  // What runs is decoded from the machine code, just once.
  code = program.encode()
  decoded = encoding.decode(code) catch _ { panic("the code isn't an encoded program") }
  Machine { program: decoded, code_size: code.size, dimensions }
}

// Shows each cycle to `watch`.
pub fn Machine.run(self, watch: fn(Cycle)) -> Finish fails Faulted | NoSingleAnswer {
  claim never panics

  // It can't run forever, though `watch` may wait for as long as it likes.
  claim show_cycle.calls.size <= @program.size

  // Issuing instructions together ends just as running them one at a time would, at any width.
  claim if succeeds {
    outcome(@program, []) == result.answer
  } else {
    outcome(@program, []) is none
  }

  claim if fails NoSingleAnswer(e) {
    queue_after(@program, []) is some(left) and left.size == e.values_left and left.size != 1
  }

  // A program that supplies its own operands and leaves one value can only fail in its arithmetic.
  claim if fails and leaves_one_value(@program, 0) {
    fails Faulted(faulted) and faulted.fault != :too_few_values
  }

  // The capacity that `load` asked for is all used, and never exceeded.
  claim if succeeds {
    result.greatest_length == peak_length(@program, 0, @dimensions.width)
  }

  claim before show_cycle(cycle, _) { cycle.queue.size <= @dimensions.capacity }

  // No cycle is wider than the machine.
  claim before show_cycle(cycle, _) {
    if @dimensions.width is some(most) { cycle.issued.size <= most }
  }

  // Every cycle that's completed is shown, once and in order, and a fault is in the one after.
  spec steps = steps_of(@program, [], 1, @dimensions.width)
  claim before show_cycle(cycle, _) { steps.get(show_cycle.calls.size) == cycle.step() }
  claim show_cycle.calls.size == steps.size
  claim if succeeds { result.cycle_count == steps.size }
  claim if fails Faulted(faulted) {
    faulted.cycle == steps.size + 1 and is_first_fault(@program, [], faulted)
  }

  var queue = List<Int>(), next = 0, cycle_count = 0, greatest_length: Size = 0
  while next < @program.size {
    decreases @program.size - next
    invariant 0 <= next <= @program.size and queue.size <= greatest_length
    invariant if leaves_one_value(@program, 0) { leaves_one_value(@program[next..], queue.size) }
    invariant queue_after(@program[next..], queue) == queue_after(@program, [])
    invariant peak_length(@program, 0, @dimensions.width)
      == max(greatest_length, peak_length(@program[next..], queue.size, @dimensions.width))
    invariant every faulted: Faulted {
      is_first_fault(@program[next..], queue, faulted) == is_first_fault(@program, [], faulted)
    }

    invariant cycle_count == show_cycle.calls.size and cycle_count <= min(next, steps.size)
    invariant steps[cycle_count..]
      == steps_of(@program[next..], queue, cycle_count + 1, @dimensions.width)

    group = issue.next_group(@program[next..], queue.size, @dimensions.width)
    if group.size == 0 {
      fail Faulted { cycle: cycle_count + 1, instruction: @program[next], fault: :too_few_values }
    }

    issued = @program[next..next + group.size]
    proof run_in_two_parts(@program[next..], group.size, queue)
    proof issue.leaves_one_after(@program[next..], group.size, queue.size)
    proof fault_in_two_parts(@program[next..], group.size, queue)
    cycle_count += 1
    queue = run_cycle(cycle_count, issued, queue)
    next += group.size
    greatest_length = max(greatest_length, queue.size)
    show_cycle(Cycle { number: cycle_count, issued, queue }, watch)
  }

  [answer] = queue else fail NoSingleAnswer { values_left: queue.size }
  Finish { answer, cycle_count, greatest_length }
}

// This gives the calls of `watch` a name that a claim can use.
fn show_cycle(cycle: Cycle, watch: fn(Cycle)) { watch(cycle) }

// Returns the next queue. The instructions only read the old one, so none can see another's result.
fn run_cycle(cycle: Int, issued: [Instruction], queue: [Int]) -> List<Int> fails Faulted {
  claim if succeeds { result.size == queue.size - taken_by(issued) + issued.size }
  claim if succeeds {
    queue_after(issued, queue) == result
  } else {
    queue_after(issued, queue) is none
  }

  claim if fails Faulted(faulted) {
    faulted.cycle == cycle
      and is_first_fault(issued, queue, faulted)
      and faulted.fault != :too_few_values
  }

  var results = List<Int>(), front = 0
  for at, instruction in issued {
    invariant front == taken_by(issued[..at]) and 0 <= front <= queue.size and results.size == at
    invariant queue_after(issued, queue) == queue_after(issued[at..], queue[front..] + results)
    invariant every faulted: Faulted {
      is_first_fault(issued[at..], queue[front..] + results, faulted)
        == is_first_fault(issued, queue, faulted)
    }

    value = execute(instruction, queue[front..]) catch fault {
      fail Faulted { cycle, instruction, fault: :arithmetic(fault) }
    }

    results.push(value)
    front += instruction.takes()
  }

  queue[front..] + results
}

fn execute(instruction: Instruction, queue: [Int]) -> Int fails ArithmeticFault {
  claim if succeeds {
    instruction.appends(queue) == result
  } else {
    instruction.appends(queue) is none
  }

  claim instruction.needs() <= queue.size
  claim if fails fault { fault_of(instruction, queue) == :arithmetic(fault) }

  match instruction {
    :load(number) => number
    :copy(place) => queue[place]
    :rotate => queue[0]
    :negate => Operator.sub.apply(0, queue[0])
    :binary(operator) => operator.apply(queue[0], queue[1])
  }
}

proof fn fault_in_two_parts(program: [Instruction], split: Int, queue: [Int]) {
  require 0 <= split <= program.size
  claim every faulted: Faulted {
    is_first_fault(program, queue, faulted)
      == if queue_after(program[..split], queue) is some(middle) {
        is_first_fault(program[split..], middle, faulted)
      } else {
        is_first_fault(program[..split], queue, faulted)
      }
  }

  if split > 0 and program[0].appends(queue) is some(appended) {
    fault_in_two_parts(program[1..], split - 1, queue[program[0].takes()..] + [appended])
  }
}
