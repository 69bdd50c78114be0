// The processor, which runs a program one cycle at a time.
import ./arithmetic { Fault, Operator }
import ./encoding
import ./instruction { Instruction, outcome, queue_after, run_in_two_parts }
import ./issue { peak_length, taken_by }

// A completed cycle, with the queue that it left, front first.
pub data Cycle { number: Int, issued: [Instruction], queue: [Int] }

pub data Finish { answer: Int, cycle_count: Int, greatest_length: Size }

pub data QueueTooSmall { needed: Size }
pub data Faulted { cycle: Int, instruction: Instruction, fault: Fault }

// A machine with a program loaded. It decodes the whole program once, as it loads it.
pub type Machine { pub readonly program: List<Instruction>, pub readonly capacity: Int }
  claim peak_length(@program, 0) <= @capacity

// The code has to come from `encoding.encode`.
pub fn Machine.load(code: [u8], capacity: Int) -> Machine fails QueueTooSmall {
  // An encoded program is loaded as it was, or else refused because it needs more room.
  claim every original: List<Instruction> {
    if code == original.flat_map(encoding.bytes_of) {
      if fails QueueTooSmall(refusal) {
        refusal.needed == peak_length(original, 0) and refusal.needed > capacity
      } else {
        succeeds and result.program == original and result.capacity == capacity
      }
    }
  }

  program = encoding.decode(code) catch _ { panic("the code isn't an encoded program") }
  needed = issue.capacity_needed(program)
  if needed > capacity { fail QueueTooSmall { needed } }
  Machine { program, capacity }
}

// Shows each cycle to `watch`. The program has to supply all its own operands, and leave one value.
pub fn Machine.run(self, watch: fn(Cycle)) -> Finish fails Faulted {
  // Issuing instructions together ends just as running them one at a time would.
  claim if succeeds {
    outcome(@program, []) == result.answer
  } else {
    outcome(@program, []) is none
  }

  // The capacity that `load` asked for is all used, and never exceeded.
  claim if succeeds { result.greatest_length == peak_length(@program, 0) }
  claim before show_cycle(cycle, _) { cycle.queue.size <= @capacity }

  var queue = List<Int>(), next = 0, cycle_count = 0, greatest_length: Size = 0
  while next < @program.size {
    invariant 0 <= next <= @program.size and queue.size <= greatest_length
    invariant outcome(@program[next..], queue) == outcome(@program, [])
    invariant peak_length(@program, 0)
      == max(greatest_length, peak_length(@program[next..], queue.size))

    group = issue.next_group(@program[next..], queue.size)
    if group.size == 0 { panic("an instruction's operands will never be queued") }
    issued = @program[next..next + group.size]
    proof run_in_two_parts(@program[next..], group.size, queue)
    cycle_count += 1
    queue = run_cycle(cycle_count, issued, queue)
    next += group.size
    greatest_length = max(greatest_length, queue.size)
    show_cycle(Cycle { number: cycle_count, issued, queue }, watch)
  }

  [answer] = queue else panic("a program has to leave one value")
  Finish { answer, cycle_count, greatest_length }
}

// This gives the calls of `watch` a name that a claim can use.
fn show_cycle(cycle: Cycle, watch: fn(Cycle)) { watch(cycle) }

// Returns the next queue. The instructions only read the old one, so none can see another's result.
fn run_cycle(cycle: Int, issued: [Instruction], queue: [Int]) -> List<Int> fails Faulted {
  claim if succeeds { result.size == queue.size - taken_by(issued) + issued.size }
  claim if succeeds {
    queue_after(issued, queue) == result
  } else {
    queue_after(issued, queue) is none
  }

  var results = List<Int>(), front = 0
  for at, instruction in issued {
    invariant front == taken_by(issued[..at]) and 0 <= front <= queue.size and results.size == at
    invariant queue_after(issued, queue) == queue_after(issued[at..], queue[front..] + results)

    value = execute(instruction, queue[front..]) catch fault {
      fail Faulted { cycle, instruction, fault }
    }

    results.push(value)
    front += instruction.takes()
  }

  queue[front..] + results
}

fn execute(instruction: Instruction, queue: [Int]) -> Int fails Fault {
  claim if succeeds {
    instruction.appends(queue) == result
  } else {
    instruction.appends(queue) is none
  }

  claim instruction.needs() <= queue.size

  match instruction {
    :load(number) => number
    :copy(place) => queue[place]
    :rotate => queue[0]
    :negate => Operator.sub.apply(0, queue[0])
    :binary(operator) => operator.apply(queue[0], queue[1])
  }
}
