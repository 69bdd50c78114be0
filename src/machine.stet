// The processor, which runs a program one cycle at a time.
import ./arithmetic { Fault, Operator }
import ./encoding
import ./instruction { Instruction }
import ./issue

// A completed cycle, with the queue that it left, front first.
pub data Cycle { number: Int, issued: [Instruction], queue: [Int] }

pub data Finish { answer: Int, cycle_count: Int, greatest_length: Size }

pub data QueueTooSmall { needed: Size }
pub data Faulted { cycle: Int, instruction: Instruction, fault: Fault }

// A machine with a program loaded. It decodes the whole program once, as it loads it.
pub type Machine { pub readonly program: List<Instruction>, pub readonly capacity: Int }

// The code has to come from `encoding.encode`.
pub fn Machine.load(code: [u8], capacity: Int) -> Machine fails QueueTooSmall {
  program = encoding.decode(code) catch _ { panic("the code isn't an encoded program") }
  needed = issue.capacity_needed(program)
  if needed > capacity { fail QueueTooSmall { needed } }
  Machine { program, capacity }
}

// Shows each cycle to `watch`. The program has to supply all its own operands, and leave one value.
pub fn Machine.run(self, watch: fn(Cycle)) -> Finish fails Faulted {
  var queue = List<Int>(), next = 0, cycle_count = 0, greatest_length: Size = 0
  while next < @program.size {
    group = issue.next_group(@program[next..], queue.size)
    if group.size == 0 { panic("an instruction's operands will never be queued") }
    issued = @program[next..next + group.size]
    cycle_count += 1
    queue = run_cycle(cycle_count, issued, queue)
    next += group.size
    greatest_length = max(greatest_length, queue.size)
    watch(Cycle { number: cycle_count, issued, queue })
  }

  [answer] = queue else panic("a program has to leave one value")
  Finish { answer, cycle_count, greatest_length }
}

// Returns the next queue. The instructions only read the old one, so none can see another's result.
fn run_cycle(cycle: Int, issued: [Instruction], queue: [Int]) -> List<Int> fails Faulted {
  var results = List<Int>(), front = 0
  for instruction in issued {
    value = execute(instruction, queue[front..]) catch fault {
      fail Faulted { cycle, instruction, fault }
    }

    results.push(value)
    front += instruction.takes()
  }

  queue[front..] + results
}

fn execute(instruction: Instruction, queue: [Int]) -> Int fails Fault {
  match instruction {
    :load(number) => number
    :copy(place) => queue[place]
    :rotate => queue[0]
    :negate => Operator.sub.apply(0, queue[0])
    :binary(operator) => operator.apply(queue[0], queue[1])
  }
}
