// Decides which instructions share a cycle. That depends on the width and on how many values are
// queued, and not on what they are.
import ./instruction { Instruction, leaves_one_value }

// The most instructions that a cycle may issue. Where it's none, there's no limit.
pub type Width = Int where it >= 1, "has to be at least 1"

// The instructions of one cycle: how many there are, and how many values they take between them.
pub data Group { size: Size, takes: Size }

pub spec fn taken_by(instructions: [Instruction]) -> Int {
  instructions.sum(instruction => instruction.takes())
}

// Whether an instruction issues in a cycle that has `issued` so far, or has to wait for the next.
// `ready` counts the values from earlier cycles that this one hasn't taken.
pub fn joins_cycle(instruction: Instruction, issued: Int, ready: Int, width: Width?) -> Bool {
  width != issued and instruction.has_operands(ready)
}

// Returns the group at the start of `program`, for a cycle that begins with `queued` values.
pub fn next_group(program: [Instruction], queued: Size, width: Width?) -> Group {
  claim result.size == group_size(program, queued, width)
  claim if width is some(most) { result.size <= most }
  claim result.takes == taken_by(program[..result.size]) and result.takes <= queued

  // Every operand was queued before the cycle began, so none is another member's result.
  claim every at in 0..result.size { taken_by(program[..at]) + program[at].needs() <= queued }

  // The next instruction only waits if the cycle is full, or it lacks an operand.
  claim result.size == program.size
    or width == result.size
    or result.takes + program[result.size].needs() > queued

  var takes = 0
  for at, instruction in program {
    invariant ready_count(program, queued) == at + ready_count(program[at..], queued - takes)

    if not joins_cycle(instruction, at, queued - takes, width) { return Group { size: at, takes } }

    takes += instruction.takes()
  }

  Group { size: program.size, takes }
}

pub spec fn group_size(program: [Instruction], queued: Int, width: Width?) -> Int {
  claim 0 <= result <= program.size

  ready = ready_count(program, queued)
  if width is some(most) { min(ready, most) } else { ready }
}

// How many instructions at the start of the program have all their operands among `queued` values.
pub spec fn ready_count(program: [Instruction], queued: Int) -> Int {
  claim 0 <= result <= program.size

  first = program.first() else return 0
  if first.needs() > queued { 0 } else { 1 + ready_count(program[1..], queued - first.takes()) }
}

pub proof fn leaves_one_after(program: [Instruction], split: Int, queued: Int) {
  require 0 <= split <= program.size
  claim if leaves_one_value(program, queued) {
    leaves_one_value(program[split..], queued - taken_by(program[..split]) + split)
  }

  if split > 0 {
    leaves_one_after(program[1..], split - 1, queued - program[0].takes() + 1)
  }
}
