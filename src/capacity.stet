// Works out the capacity that a program needs, before it runs.
//
// A cycle takes all its operands before it appends any result, so the queue is never longer during
// a cycle than it is before or after it. A width moves the ends of the cycles, so it can raise the
// need or lower it.
import ./instruction { Instruction }
import ./issue { Width, group_size, joins_cycle, ready_count, taken_by }
import ./packed { rotations }
import ./program { Program }

// The greatest length of a queue that has `queued` values now, until the program ends.
pub spec fn peak_length(program: [Instruction], queued: Int, width: Width?) -> Int {
  claim result >= queued

  size = group_size(program, queued, width)
  if size == 0 { return queued }
  max(queued, peak_length(program[size..], queued - taken_by(program[..size]) + size, width))
}

// It doesn't unpack the program, since one that doesn't fit may be too long to hold.
// Nothing counts after an instruction that lacks an operand, where the machine would stop.
pub fn capacity_needed(program: Program, width: Width?) -> Size {
  claim terminates
  claim never allocates
  claim never panics
  spec need = peak_length(program.items(), 0, width)
  claim result == need

  // Only these rotations can lack an operand, since every instruction leaves a value.
  if program.first_rotations() > 0 { return 0 }

  var gauge = Gauge.new(width)
  for at in 0..program.segment_count() {
    invariant gauge.length() <= at
    invariant gauge.need_with(program.items_from(at)) == need

    segment = program.segment(at)
    if not gauge.can_issue(segment.instruction) { return gauge.need() }
    spec later = program.items_from(at + 1)
    gauge.issue(segment.instruction, proof_only(rotations(segment.rotations) + later))
    for done in 0..segment.rotations {
      invariant gauge.need_with(rotations(segment.rotations - done) + later) == need

      gauge.issue(:rotate, proof_only(rotations(segment.rotations - done - 1) + later))
    }
  }

  gauge.need()
}

// Follows the queue's length through a program, one instruction at a time.
type Gauge {
  width: Width?,
  ready: Size = 0,     // The values from earlier cycles that this one hasn't taken.
  issued: Size = 0,    // This cycle's instructions so far, each of which has appended a value.
  greatest: Size = 0,  // The greatest length that an earlier cycle left.
}
  // The queue's length has to fit in a Size too.
  claim @ready + @issued <= Size.largest()
  claim if @width is some(most) { @issued <= most }

fn Gauge.new(width: Width?) -> Gauge {
  claim result.length() == 0
  claim every program: [Instruction] { result.need_with(program) == peak_length(program, 0, width) }

  Gauge { width }
}

spec fn Gauge.length(self) -> Int { @ready + @issued }

// Whether the instruction can issue at all, in this cycle or the next.
fn Gauge.can_issue(self, instruction: Instruction) -> Bool {
  claim result == (instruction.needs() <= @length())

  instruction.has_operands(@ready + @issued)
}

// `rest` is what comes after the instruction.
fn Gauge.issue(edit self, instruction: Instruction, rest: ProofOnly<[Instruction]>) {
  proved require instruction.needs() <= @length()
    and @length() - instruction.takes() < Size.largest()
  claim never panics
  claim @length() == (old self).length() - instruction.takes() + 1
  claim @need_with(rest) == (old self).need_with([instruction] + rest)

  if not joins_cycle(instruction, @issued, @ready, @width) {
    @ready += @issued
    @issued = 0
    @greatest = max(@greatest, @ready)
  }

  @ready -= instruction.takes()
  @issued += 1
}

// The need of a program that ends here.
fn Gauge.need(self) -> Size {
  claim result == @need_with([])

  max(@greatest, @ready + @issued)
}

// The need of the whole program, if `rest` is what's still to come.
spec fn Gauge.need_with(self, rest: [Instruction]) -> Int {
  ready = ready_count(rest, @ready)
  size = if @width is some(most) { min(ready, most - @issued) } else { ready }
  max(@greatest, peak_length(rest[size..], @length() - taken_by(rest[..size]) + size, @width))
}
