// The processor's instructions, and what a program of them means.
import ./arithmetic { Operator, exact }
import ./formula { Expression }

pub type Place = Int where it >= 0

pub type Instruction =
  | load(Int)         // Appends a number.
  | copy(Place)       // Appends a copy of the value that's this many places behind the front.
  | rotate            // Moves the front value to the back.
  | negate            // Takes the front value, and appends its negative.
  | binary(Operator)  // Takes the left operand and then the right, and appends the result.

pub Instruction is Shown {
  fn text(self) -> Text {
    claim result == text_of(self)

    match self {
      :load(number) => "load {number}"
      :copy(place) => "copy {place}"
      :rotate => "rotate"
      :negate => "neg"
      :binary(operator) => operator.name
    }
  }
}

// The text that README.md gives for an instruction.
pub spec fn text_of(instruction: Instruction) -> [u8] {
  match instruction {
    :load(number) => "load " + signed_decimal(number)
    :copy(place) => "copy " + signed_decimal(place)
    :rotate => "rotate"
    :negate => "neg"
    :binary(:add) => "add"
    :binary(:sub) => "sub"
    :binary(:mul) => "mul"
    :binary(:div) => "div"
    :binary(:rem) => "rem"
  }
}

// How many values it removes from the front. Every instruction appends exactly one.
pub fn Instruction.takes(self) -> Size {
  match self {
    :load(_) | :copy(_) => 0
    :rotate | :negate => 1
    :binary(_) => 2
  }
}

// How many values have to be queued for all its operands to be there.
pub spec fn Instruction.needs(self) -> Int {
  if self is :copy(place) { place + 1 } else { @takes() }
}

// Code asks this and not `needs`, which doesn't fit in 64 bits for the farthest copy.
pub fn Instruction.has_operands(self, queued: Int) -> Bool {
  claim result == (@needs() <= queued)

  if self is :copy(place) { place < queued } else { @takes() <= queued }
}

// The value that it appends, or none if it faults or lacks an operand.
pub spec fn Instruction.appends(self, queue: [Int]) -> Int? {
  match self {
    :load(number) => number
    :copy(place) => queue.get(place)
    :rotate => queue.get(0)
    :negate => exact(:sub, 0, try queue.get(0))
    :binary(operator) => exact(operator, try queue.get(0), try queue.get(1))
  }
}

// `needs` is neither too small nor too large. A queue of ones is one on which nothing can fault.
pub proof fn needs_is_exact(instruction: Instruction, queue: [Int]) {
  claim if queue.size < instruction.needs() { instruction.appends(queue) is none }
  claim if queue.size >= instruction.needs() and every value in queue { value == 1 } {
    instruction.appends(queue) is not none
  }
}

// The queue that's left by running the instructions one at a time, if nothing goes wrong.
pub spec fn queue_after(program: [Instruction], queue: [Int]) -> [Int]? {
  first = program.first() else return queue
  appended = try first.appends(queue)
  queue_after(program[1..], queue[first.takes()..] + [appended])
}

// A program's answer is the one value that it leaves.
pub spec fn outcome(program: [Instruction], queue: [Int]) -> Int? {
  last = try queue_after(program, queue)
  if last.size == 1 { last[0] } else { none }
}

// The expression that a program leaves, if it's run on a queue of expressions in place of numbers.
pub spec fn worked_out(program: [Instruction], queue: [Expression]) -> Expression? {
  first = program.first() else return if queue.size == 1 { queue[0] } else { none }
  appended: Expression = match first {
    :load(number) => :number(number)
    :copy(place) => try queue.get(place)
    :rotate => try queue.get(0)
    :negate => :negate(try queue.get(0))
    :binary(operator) => :binary(operator, try queue.get(0), try queue.get(1))
  }

  worked_out(program[1..], queue[first.takes()..] + [appended])
}

// Whether every instruction finds its operands and one value is left, whatever the values are.
pub spec fn leaves_one_value(program: [Instruction], queued: Int) -> Bool {
  first = program.first() else return queued == 1
  first.needs() <= queued and leaves_one_value(program[1..], queued - first.takes() + 1)
}

pub proof fn run_in_two_parts(program: [Instruction], split: Int, queue: [Int]) {
  require 0 <= split <= program.size
  claim if queue_after(program[..split], queue) is some(middle) {
    queue_after(program, queue) == queue_after(program[split..], middle)
  } else {
    queue_after(program, queue) is none
  }

  if split > 0 and program[0].appends(queue) is some(appended) {
    run_in_two_parts(program[1..], split - 1, queue[program[0].takes()..] + [appended])
  }
}
