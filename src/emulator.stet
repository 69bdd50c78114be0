// Takes a formula or a student's program through the machine, and prints what happens.
import ./capacity { peak_length }
import ./compiler
import ./decompiler
import ./encoding { bytes_of }
import ./formula { Formula }
import ./grammar
import ./instruction { Instruction, leaves_one_value, outcome, queue_after, worked_out }
import ./machine {
  Dimensions, Faulted, Finish, Machine, NoSingleAnswer, QueueTooSmall, is_first_fault, steps_of,
}
import ./output {
  print_cycle, print_formula, print_listing_with_levels, print_listing_without_levels,
  print_summary,
}
import ./packed

// What the user entered. A formula is compiled, and a program runs exactly as it's written.
pub type Source = formula(Formula) | program(List<Instruction>)

spec fn Source.instructions(self) -> [Instruction] {
  match self {
    :formula(formula) => compiler.compile(formula).instructions.items()
    :program(instructions) => instructions
  }
}

pub fn emulate(source: Source, dimensions: Dimensions)
    fails QueueTooSmall | Faulted | NoSingleAnswer {
  claim never panics
  spec instructions = source.instructions()

  // At any width, it ends as it would if its instructions ran one at a time.
  claim before print_summary(finish, _) { outcome(instructions, []) == finish.answer }
  claim if fails Faulted(_) | NoSingleAnswer(_) { outcome(instructions, []) is none }
  claim if fails NoSingleAnswer(e) {
    queue_after(instructions, []) is some(left) and left.size == e.values_left
  }

  // A formula's answer equals direct evaluation, and the machine only faults if that would too.
  claim before print_summary(finish, _) {
    if source is :formula(formula) { formula.value() == finish.answer }
  }

  claim if source is :formula(formula) and fails Faulted(faulted) {
    formula.value() is none and faulted.fault != :too_few_values
  }

  claim if fails NoSingleAnswer(_) { source is :program(_) }

  // It's refused exactly if it would overflow, with the capacity that it needs, and before any
  // rotations are written out.
  spec needed = peak_length(instructions, 0, dimensions.width)
  spec fits = needed <= dimensions.capacity
  claim if fails QueueTooSmall(refusal) { refusal.needed == needed and not fits } else { fits }
  claim if fails QueueTooSmall(_) { packed.PackedProgram.unpack never called }

  // Its listing comes first, with levels if it's a formula's.
  spec has_levels = source is :formula(_)
  claim print_listing_with_levels.calls.size == if fits and has_levels { 1 } else { 0 }
  claim print_listing_without_levels.calls.size == if fits and not has_levels { 1 } else { 0 }
  claim before print_listing_without_levels(listed) { listed == instructions }
  claim before print_listing_with_levels(listed, level_sizes) {
    listed == instructions
      and source is :formula(formula)
      and level_sizes == compiler.compile(formula).level_sizes
  }

  // Next comes a program's formula, exactly if it has one, with its own operations and its answer.
  spec has_formula = source is :program(_) and leaves_one_value(instructions, 0)
  claim print_formula.calls.size == if fits and has_formula { 1 } else { 0 }
  claim before print_formula(text) {
    print_listing_without_levels called
      and print_cycle never called
      and grammar.meaning_of(text) is some(expression)
      and worked_out(instructions, []) == expression
      and expression.value() == outcome(instructions, [])
  }

  // Then come its own cycles, with none left out. A fault is in the one after them.
  spec steps = steps_of(instructions, [], 1, dimensions.width)
  claim before print_cycle(cycle) {
    is_listed() and steps.get(print_cycle.calls.size) == cycle.step()
  }

  claim print_cycle.calls.size == if fits { steps.size } else { 0 }
  claim if fails Faulted(faulted) {
    faulted.cycle == steps.size + 1 and is_first_fault(instructions, [], faulted)
  }

  // None of them is wider, or leaves more values, than was asked for.
  claim before print_cycle(cycle) {
    cycle.queue.size <= dimensions.capacity
      and if dimensions.width is some(most) { cycle.issued.size <= most }
  }

  // Last come its totals, if it has an answer. Nothing else is printed.
  claim print_summary.calls.size == if succeeds { 1 } else { 0 }
  claim before print_summary(finish, loaded) {
    is_listed()
      and print_cycle.calls.size == steps.size
      and finish.cycle_count == steps.size
      and finish.greatest_length == needed
      and loaded.code_size == instructions.flat_map(bytes_of).size
      and loaded.program == instructions
      and loaded.dimensions == dimensions
  }

  claim never uses Console except [
    print_listing_with_levels,
    print_listing_without_levels,
    print_formula,
    print_cycle,
    print_summary,
  ]

  machine = load_and_list(source, dimensions)
  print_summary(run_and_print_cycles(machine), machine)
}

fn run_and_print_cycles(machine: Machine) -> Finish fails Faulted | NoSingleAnswer {
  claim print_cycle.calls.size == steps_of(machine.program, [], 1, machine.dimensions.width).size

  machine.run(cycle => print_cycle(cycle))
}

spec fn is_listed() -> Bool {
  print_listing_with_levels called or print_listing_without_levels called
}

// This is all that differs between a formula and a program.
fn load_and_list(source: Source, dimensions: Dimensions) -> Machine fails QueueTooSmall {
  match source {
    :formula(formula) => {
      compiled = compiler.compile(formula)
      machine = Machine.load(:packed(compiled.instructions), dimensions)
      print_listing_with_levels(machine.program, compiled.level_sizes)
      machine
    }
    :program(instructions) => {
      machine = Machine.load(:unpacked(instructions), dimensions)
      print_listing_without_levels(machine.program)
      if decompiler.decompile(machine.program) is some(formula) { print_formula(formula) }
      machine
    }
  }
}
