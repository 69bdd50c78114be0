// The processor's instructions, and what a program of them means.
import ./arithmetic { Operator, exact }

pub type Instruction =
  | load(Int)         // Appends a number.
  | copy(Size)        // Appends a copy of the value that's this many places behind the front.
  | rotate            // Moves the front value to the back.
  | negate            // Takes the front value, and appends its negative.
  | binary(Operator)  // Takes the left operand and then the right, and appends the result.

pub Instruction is Shown {
  fn text(self) -> Text {
    match self {
      :load(number) => "load {number}"
      :copy(place) => "copy {place}"
      :rotate => "rotate"
      :negate => "neg"
      :binary(operator) => operator.name
    }
  }
}

// How many values it removes from the front. Every instruction appends exactly one.
pub fn Instruction.takes(self) -> Size {
  match self {
    :load(_) | :copy(_) => 0
    :rotate | :negate => 1
    :binary(_) => 2
  }
}

// How many values have to be queued for all its operands to be there.
pub fn Instruction.needs(self) -> Int {
  if self is :copy(place) { place + 1 } else { @takes() }
}

// The value that it appends, or none if it faults or lacks an operand.
pub spec fn Instruction.appends(self, queue: [Int]) -> Int? {
  match self {
    :load(number) => number
    :copy(place) => queue.get(place)
    :rotate => queue.get(0)
    :negate => exact(:sub, 0, try queue.get(0))
    :binary(operator) => exact(operator, try queue.get(0), try queue.get(1))
  }
}

// The one value that's left by running the instructions one at a time, if nothing goes wrong.
pub spec fn outcome(program: [Instruction], queue: [Int]) -> Int? {
  first = program.first() else return if queue.size == 1 { queue[0] } else { none }
  appended = try first.appends(queue)
  outcome(program[1..], queue[first.takes()..] + [appended])
}
