// Decides which instructions share a cycle. That depends on the width and on how many values are
// queued, and not on what they are, so the capacity that a program needs is known before it runs.
import ./instruction { Instruction, leaves_one_value }

// The most instructions that a cycle may issue. Where it's none, there's no limit.
pub type Width = Int where it >= 1, "has to be at least 1"

// The instructions of one cycle: how many there are, and how many values they take between them.
pub data Group { size: Size, takes: Size }

pub spec fn taken_by(instructions: [Instruction]) -> Int {
  instructions.sum(instruction => instruction.takes())
}

// Returns the group at the start of `program`, for a cycle that begins with `queued` values.
pub fn next_group(program: [Instruction], queued: Size, width: Width?) -> Group {
  claim result.size == group_size(program, queued, width)
  claim if width is some(most) { result.size <= most }
  claim result.takes == taken_by(program[..result.size]) and result.takes <= queued

  // Every operand was queued before the cycle began, so none is another member's result.
  claim every at in 0..result.size { taken_by(program[..at]) + program[at].needs() <= queued }

  // The next instruction only waits if the cycle is full, or it lacks an operand.
  claim result.size == program.size
    or width == result.size
    or result.takes + program[result.size].needs() > queued

  var takes = 0
  for at, instruction in program {
    invariant ready_count(program, queued) == at + ready_count(program[at..], queued - takes)

    if width == at or not instruction.has_operands(queued - takes) {
      return Group { size: at, takes }
    }

    takes += instruction.takes()
  }

  Group { size: program.size, takes }
}

// A group takes all its operands before it appends any result, so the queue is never longer during
// a cycle than it is before or after it. A width moves the ends of the cycles, so it can raise the
// need or lower it.
pub fn capacity_needed(program: [Instruction], width: Width?) -> Size {
  claim result == peak_length(program, 0, width)

  var next = 0, queued: Size = 0, greatest: Size = 0
  loop {
    invariant 0 <= next <= program.size and queued <= greatest
    invariant peak_length(program, 0, width)
      == max(greatest, peak_length(program[next..], queued, width))

    group = next_group(program[next..], queued, width)
    if group.size == 0 { return greatest }
    next += group.size
    queued += group.size - group.takes
    greatest = max(greatest, queued)
  }
}

// Works out the same need from one instruction at a time, for a program that's too long to hold.
pub type Gauge {
  width: Width?,
  ready: Size = 0,     // The values from earlier cycles that this one hasn't taken.
  issued: Size = 0,    // This cycle's instructions so far, each of which has appended a value.
  greatest: Size = 0,  // The greatest length that an earlier cycle left.
}
  claim @ready + @issued <= 1 << 56
  claim if @width is some(most) { @issued <= most }

pub spec fn Gauge.length(self) -> Int { @ready + @issued }

// The need of the whole program, if `rest` is what's still to come.
pub spec fn Gauge.need_with(self, rest: [Instruction]) -> Int {
  ready = ready_count(rest, @ready)
  size = if @width is some(most) { min(ready, most - @issued) } else { ready }
  max(@greatest, peak_length(rest[size..], @length() - taken_by(rest[..size]) + size, @width))
}

pub fn Gauge.new(width: Width?) -> Gauge {
  claim result.length() == 0
  claim every program: [Instruction] { result.need_with(program) == peak_length(program, 0, width) }

  Gauge { width }
}

// `rest` is what comes after the instruction.
pub fn Gauge.issue(edit self, instruction: Instruction, rest: ProofOnly<[Instruction]>) {
  proved require instruction.needs() <= @length() and @length() - instruction.takes() < 1 << 56
  claim never panics
  claim @length() == (old self).length() - instruction.takes() + 1
  claim @need_with(rest) == (old self).need_with([instruction] + rest)

  if @width == @issued or not instruction.has_operands(@ready) {
    @ready += @issued
    @issued = 0
    @greatest = max(@greatest, @ready)
  }

  @ready -= instruction.takes()
  @issued += 1
}

// The need of a program that ends here.
pub fn Gauge.need(self) -> Size {
  claim result == @need_with([])

  max(@greatest, @ready + @issued)
}

pub spec fn group_size(program: [Instruction], queued: Int, width: Width?) -> Int {
  claim 0 <= result <= program.size

  ready = ready_count(program, queued)
  if width is some(most) { min(ready, most) } else { ready }
}

// How many instructions at the start of the program have all their operands among `queued` values.
spec fn ready_count(program: [Instruction], queued: Int) -> Int {
  claim 0 <= result <= program.size

  first = program.first() else return 0
  if first.needs() > queued { 0 } else { 1 + ready_count(program[1..], queued - first.takes()) }
}

// The greatest length of a queue that has `queued` values now, until the program ends.
pub spec fn peak_length(program: [Instruction], queued: Int, width: Width?) -> Int {
  claim result >= queued

  size = group_size(program, queued, width)
  if size == 0 { return queued }
  max(queued, peak_length(program[size..], queued - taken_by(program[..size]) + size, width))
}

pub proof fn leaves_one_after(program: [Instruction], split: Int, queued: Int) {
  require 0 <= split <= program.size
  claim if leaves_one_value(program, queued) {
    leaves_one_value(program[split..], queued - taken_by(program[..split]) + split)
  }

  if split > 0 {
    leaves_one_after(program[1..], split - 1, queued - program[0].takes() + 1)
  }
}
