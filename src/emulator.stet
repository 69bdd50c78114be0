// Takes a formula or a student's program through the machine, and prints what happens.
import ./capacity { peak_length }
import ./compiler
import ./decompiler
import ./encoding { bytes_of }
import ./formula { Formula }
import ./grammar
import ./instruction { Instruction, leaves_one_value, outcome, queue_after, worked_out }
import ./machine {
  Dimensions, Faulted, Machine, NoSingleAnswer, QueueTooSmall, is_first_fault, steps_of,
}
import ./output {
  print_cycle, print_formula, print_listing_with_levels, print_listing_without_levels,
  print_summary,
}
import ./packed

pub fn emulate(formula: Formula, dimensions: Dimensions)
    fails QueueTooSmall | Faulted | NoSingleAnswer {
  claim never panics

  // At any width, the answer equals direct evaluation, and the machine only faults if that would
  // too.
  claim before print_summary(finish, _) { formula.value() == finish.answer }
  claim if succeeds { print_summary called }
  claim if fails Faulted(faulted) { formula.value() is none and faulted.fault != :too_few_values }
  claim never fails NoSingleAnswer(_)

  // A formula is refused exactly if its program would overflow, with the capacity that it needs.
  claim every compiler.compile(_) returned compiled {
    if fails QueueTooSmall(refusal) {
      refusal.needed == peak_length(compiled.instructions.items(), 0, dimensions.width)
        and refusal.needed > dimensions.capacity
    } else {
      peak_length(compiled.instructions.items(), 0, dimensions.width) <= dimensions.capacity
    }
  }

  // It's refused before its rotations are written out.
  claim if fails QueueTooSmall(_) { packed.PackedProgram.unpack never called }

  // The cycles that are printed are those of the compiled program, with none left out.
  spec instructions = compiler.compile(formula).instructions.items()
  spec steps = steps_of(instructions, [], 1, dimensions.width)
  claim before print_cycle(cycle) { steps.get(print_cycle.calls.size) == cycle.step() }
  claim print_cycle.calls.size == if fails QueueTooSmall(_) { 0 } else { steps.size }
  claim if fails Faulted(faulted) {
    faulted.cycle == steps.size + 1 and is_first_fault(instructions, [], faulted)
  }

  // None of them is wider than was asked for.
  claim before print_cycle(cycle) {
    if dimensions.width is some(most) { cycle.issued.size <= most }
  }

  // Before them comes its listing, and after them its totals. Nothing else is printed.
  claim print_listing_with_levels.calls.size == if fails QueueTooSmall(_) { 0 } else { 1 }
  claim before print_listing_with_levels(listed, level_sizes) {
    listed == instructions
      and level_sizes == compiler.compile(formula).level_sizes
      and print_cycle never called
  }

  claim print_summary.calls.size == if succeeds { 1 } else { 0 }
  claim before print_summary(finish, loaded) {
    print_listing_with_levels called
      and print_cycle.calls.size == steps.size
      and finish.cycle_count == steps.size
      and finish.greatest_length == peak_length(instructions, 0, dimensions.width)
      and loaded.code_size == instructions.flat_map(bytes_of).size
      and loaded.program == instructions
      and loaded.dimensions == dimensions
  }

  claim never uses Console except [print_listing_with_levels, print_cycle, print_summary]

  compiled = compiler.compile(formula)
  machine = Machine.load(:packed(compiled.instructions), dimensions)
  print_listing_with_levels(machine.program, compiled.level_sizes)
  finish = machine.run(cycle => print_cycle(cycle))
  print_summary(finish, machine)
}

// Runs a student's program exactly as it's written.
pub fn emulate_program(instructions: [Instruction], dimensions: Dimensions)
    fails QueueTooSmall | Faulted | NoSingleAnswer {
  claim never panics

  // At any width, it ends as it would if its instructions ran one at a time.
  claim before print_summary(finish, _) { outcome(instructions, []) == finish.answer }
  claim if fails Faulted(_) | NoSingleAnswer(_) { outcome(instructions, []) is none }
  claim if fails NoSingleAnswer(e) {
    queue_after(instructions, []) is some(left) and left.size == e.values_left
  }

  // It's refused exactly if it would overflow, with the capacity that it needs.
  spec needed = peak_length(instructions, 0, dimensions.width)
  spec fits = needed <= dimensions.capacity
  claim if fails QueueTooSmall(refusal) { refusal.needed == needed and not fits } else { fits }

  // Its formula is shown exactly if it has one, and has its own operations and its answer.
  claim print_formula.calls.size == if fits and leaves_one_value(instructions, 0) { 1 } else { 0 }
  claim before print_formula(text) {
    grammar.meaning_of(text) is some(expression)
      and worked_out(instructions, []) == expression
      and expression.value() == outcome(instructions, [])
  }

  // The cycles that are printed are its own, with none left out.
  spec steps = steps_of(instructions, [], 1, dimensions.width)
  claim before print_cycle(cycle) {
    print_listing_without_levels called
      and steps.get(print_cycle.calls.size) == cycle.step()
      and cycle.queue.size <= dimensions.capacity
  }

  claim print_cycle.calls.size == if fits { steps.size } else { 0 }
  claim if fails Faulted(faulted) {
    faulted.cycle == steps.size + 1 and is_first_fault(instructions, [], faulted)
  }

  // None of them is wider than was asked for.
  claim before print_cycle(cycle) {
    if dimensions.width is some(most) { cycle.issued.size <= most }
  }

  // Before them come its listing and any formula, and after them its totals. Nothing else is
  // printed.
  claim print_listing_without_levels.calls.size == if fits { 1 } else { 0 }
  claim before print_listing_without_levels(listed) { listed == instructions }
  claim before print_formula(_) {
    print_listing_without_levels called and print_cycle never called
  }

  claim print_summary.calls.size == if succeeds { 1 } else { 0 }
  claim before print_summary(finish, loaded) {
    print_cycle.calls.size == steps.size
      and finish.cycle_count == steps.size
      and finish.greatest_length == needed
      and loaded.code_size == instructions.flat_map(bytes_of).size
      and loaded.program == instructions
      and loaded.dimensions == dimensions
  }

  claim never uses Console except [
    print_listing_without_levels,
    print_formula,
    print_cycle,
    print_summary,
  ]

  machine = Machine.load(:unpacked(instructions), dimensions)
  print_listing_without_levels(machine.program)
  if decompiler.decompile(machine.program) is some(formula) { print_formula(formula) }
  finish = machine.run(cycle => print_cycle(cycle))
  print_summary(finish, machine)
}
