// Takes a formula through the compiler and the machine, and prints what happens.
import ./compiler
import ./encoding
import ./formula { Formula }
import ./instruction { Instruction }
import ./issue { peak_length }
import ./machine { Cycle, Faulted, Finish, Machine, QueueTooSmall, is_first_fault, steps_of }

pub fn emulate(formula: Formula, capacity: Int) fails QueueTooSmall | Faulted {
  // The answer equals direct evaluation, and the machine only faults if that would too.
  claim before print_summary(finish, _, _) { formula.value() == finish.answer }
  claim if succeeds { print_summary called }
  claim if fails Faulted(_) { formula.value() is none }

  // A formula is refused exactly if its program would overflow, with the capacity that it needs.
  claim every compiler.compile(_) returned compiled {
    if fails QueueTooSmall(refusal) {
      refusal.needed == peak_length(compiled.instructions, 0) and refusal.needed > capacity
    } else {
      peak_length(compiled.instructions, 0) <= capacity
    }
  }

  // The cycles that are printed are those of the compiled program, with none left out.
  spec instructions = compiler.compile(formula).instructions
  spec steps = steps_of(instructions, [], 1)
  claim before print_cycle(cycle) { steps.get(print_cycle.calls.size) == cycle.step() }
  claim print_cycle.calls.size == if fails QueueTooSmall(_) { 0 } else { steps.size }
  claim if fails Faulted(faulted) {
    faulted.cycle == steps.size + 1 and is_first_fault(instructions, [], faulted)
  }

  program = compiler.compile(formula)
  code = encoding.encode(program.instructions)
  machine = Machine.load(code, capacity)
  print_listing(machine.program, program.level_sizes)
  finish = machine.run(cycle => print_cycle(cycle))
  print_summary(finish, code.size, machine)
}

fn print_listing(instructions: [Instruction], level_sizes: [Size]) {
  print_listing_row("level", "address", "instruction", "bytes")
  var start = 0, address = 0
  for level, size in level_sizes {
    for at, instruction in instructions[start..start + size] {
      bytes = encoding.encode([instruction])
      label = if at == 0 { "{level + 1}" } else { "" }
      print_listing_row(
        label,
        address.hex(4),
        "{instruction}",
        bytes.map(byte => byte.hex(2)).join(" "),
      )
      address += bytes.size
    }

    start += size
  }

  Console.print("")
}

fn print_listing_row(level: Str, address: Str, instruction: Str, bytes: Str) {
  Console.print("{level.pad_start(5)}  {address.pad_end(7)}  {instruction.pad_end(12)}  {bytes}")
}

fn print_cycle(cycle: Cycle) {
  label = "cycle {cycle.number}"
  issued = cycle.issued.map(instruction => "{instruction}").join(", ")
  Console.print("{label}  {issued}")
  Console.print("{"queue".pad_start(label.size)}  {cycle.queue}")
}

fn print_summary(finish: Finish, code_size: Int, machine: Machine) {
  Console.print("")
  Console.print("answer: {finish.answer}")
  Console.print(
    "code size: {code_size.with_noun("byte")}, {machine.program.size.with_noun("instruction")}"
  )
  Console.print("cycles: {finish.cycle_count}")
  Console.print("greatest queue length: {finish.greatest_length} of {machine.capacity}")
}
