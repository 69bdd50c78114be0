// Decides which instructions share a cycle. That depends on how many values are queued and not on
// what they are, so the capacity that a program needs is known before it runs.
import ./instruction { Instruction, leaves_one_value }

// The instructions of one cycle: how many there are, and how many values they take between them.
pub data Group { size: Size, takes: Size }

pub spec fn taken_by(instructions: [Instruction]) -> Int {
  instructions.sum(instruction => instruction.takes())
}

// Returns the group at the start of `program`, for a cycle that begins with `queued` values.
pub fn next_group(program: [Instruction], queued: Size) -> Group {
  claim result.size == group_size(program, queued)
  claim result.takes == taken_by(program[..result.size]) and result.takes <= queued

  // Every operand was queued before the cycle began, so none is another member's result.
  claim every at in 0..result.size { taken_by(program[..at]) + program[at].needs() <= queued }

  // The next instruction only waits if it has to.
  claim result.size == program.size or result.takes + program[result.size].needs() > queued

  var takes = 0
  for at, instruction in program {
    invariant group_size(program, queued) == at + group_size(program[at..], queued - takes)

    if not instruction.has_operands(queued - takes) { return Group { size: at, takes } }
    takes += instruction.takes()
  }

  Group { size: program.size, takes }
}

// A group takes all its operands before it appends any result, so the queue is never longer during
// a cycle than it is before or after it.
pub fn capacity_needed(program: [Instruction]) -> Size {
  claim result == peak_length(program, 0)

  var next = 0, queued: Size = 0, greatest: Size = 0
  loop {
    invariant 0 <= next <= program.size and queued <= greatest
    invariant peak_length(program, 0) == max(greatest, peak_length(program[next..], queued))

    group = next_group(program[next..], queued)
    if group.size == 0 { return greatest }
    next += group.size
    queued += group.size - group.takes
    greatest = max(greatest, queued)
  }
}

pub spec fn group_size(program: [Instruction], queued: Int) -> Int {
  claim 0 <= result <= program.size

  first = program.first() else return 0
  if first.needs() > queued { 0 } else { 1 + group_size(program[1..], queued - first.takes()) }
}

// The greatest length of a queue that has `queued` values now, until the program ends.
pub spec fn peak_length(program: [Instruction], queued: Int) -> Int {
  claim result >= queued

  size = group_size(program, queued)
  if size == 0 { return queued }
  max(queued, peak_length(program[size..], queued - taken_by(program[..size]) + size))
}

pub proof fn leaves_one_after(program: [Instruction], split: Int, queued: Int) {
  require 0 <= split <= program.size
  claim if leaves_one_value(program, queued) {
    leaves_one_value(program[split..], queued - taken_by(program[..split]) + split)
  }

  if split > 0 {
    leaves_one_after(program[1..], split - 1, queued - program[0].takes() + 1)
  }
}
