// Arranges a formula's operations in levels.
//
// A level takes the whole row of values that the level before it left in the queue, and leaves a
// new row. The compiler works backward from the last row, which is just the answer. It picks an
// instruction to append each value of a row, and their operands, in order, are the row before.
import ./formula { Formula, Node, NodeId, expression_of, expressions_of }
import ./instruction { Instruction, leaves_one_value, outcome, worked_out }
import ./packed { PackedProgram }

part proofs/compiler

// The levels lie end to end in `instructions`.
pub data Compiled { instructions: PackedProgram, level_sizes: List<Size> }

pub fn compile(formula: Formula) -> Compiled {
  claim terminates
  claim never panics

  // The program gives the formula's value, and has no answer if the formula has none.
  claim outcome(result.instructions.items(), []) == formula.value()

  // It does the formula's own operations, each on its own operands and in their order. The value
  // alone would allow `3 + 7` for `7 + 3`, or any other fault for a formula that has one.
  claim worked_out(result.instructions.items(), []) == expression_of(formula.nodes, formula.root)

  // Apart from copies and rotations, it has just the work that the answer needs, with none
  // repeated.
  claim every work: Instruction {
    if work is not :copy(_) | :rotate {
      result.instructions.items().count_of(work)
        == times_needed(formula, work, use_counts_of(formula))
    }
  }

  // The levels cover the program, and each takes exactly the row that the one before it left.
  claim are_levels(result.instructions.items(), result.level_sizes, 0)
  claim leaves_one_value(result.instructions.items(), 0)

  // However many rotations it has, what's stored is in step with the formula.
  claim result.instructions.segments.size <= 2 * formula.nodes.size + 1
  claim result.level_sizes.size <= 2 * formula.nodes.size + 1

  var use_counts = count_uses(formula), operands = Row.new(formula.nodes.size)
  var instructions = PackedProgram.new(), level_sizes = Deque<Size>()
  var results: List<NodeId> = [formula.root]
  proof tally_at_start(formula)
  while not results.is_empty() {
    decreases use_counts.sum()
    invariant operands.ids.items().is_empty() and operands.distances.size == formula.nodes.size
    invariant is_on_track(formula, instructions.items(), use_counts, results)

    // The levels so far take `results` down to the answer.
    invariant are_levels(instructions.items(), level_sizes.items(), results.size)

    // Each segment supplies a use, and so does each level, which ends any run of rotations.
    invariant max(instructions.segments.size, level_sizes.size) + use_counts.sum()
      <= 2 * formula.nodes.size + 1

    // So the run at the front lies within one level, which is no longer than a list can be. Even
    // with the next level's rotations, its count fits in a Size.
    invariant instructions.first_rotations <= Size.max_items()

    spec later_levels = instructions.items()
    spec uses_left = use_counts.sum()
    for at, id in reverse results {
      // Partway through a level, the queue has the operands still to be taken and the results so
      // far.
      invariant is_on_track(
        formula,
        instructions.items(),
        use_counts,
        operands.ids.items() + results[..at],
      )
      invariant has_part_of_level(
        instructions.items(),
        later_levels,
        results.size - at,
        operands.ids.size,
      )
      invariant has_supplied_or_rotated(
        use_counts,
        uses_left,
        operands.ids.items(),
        results.size - at,
      )
      invariant instructions.segments.size + use_counts.sum() <= 2 * formula.nodes.size + 1
      invariant instructions.first_rotations
        <= results.size - at + if use_counts.sum() < uses_left { 0 } else { Size.max_items() }

      spec counts = use_counts
      instruction = instruction_for(formula, id, edit use_counts, edit operands)
      spec queue = operands.ids.items() + results[..at]
      proof stays_on_track(
        formula,
        instruction,
        instructions.items(),
        counts,
        use_counts,
        queue,
        id,
      )
      proof progress_back(
        formula,
        instruction,
        counts,
        use_counts,
        uses_left,
        operands.ids.items(),
        results.size - at - 1,
        id,
      )
      instructions.push_front(instruction)
    }

    proof some_value_is_ready(formula, use_counts, operands.ids.items())
    level_sizes.push_front(results.size)
    results = operands.take_all()
  }

  proof tally_at_end(formula, use_counts)
  Compiled { instructions, level_sizes: level_sizes.into_list() }
}

// Whether these are the sizes of levels that take a row of `queued` values down to the answer.
pub spec fn are_levels(program: [Instruction], sizes: [Size], queued: Int) -> Bool {
  claim if result { sizes.sum() == program.size }

  size = sizes.first() else return program.is_empty() and queued == 1
  0 < size <= program.size
    and takes_row(program[..size], queued)
    and are_levels(program[size..], sizes[1..], size)
}

// Whether a level takes the whole row, and reads nothing past its end.
pub spec fn takes_row(level: [Instruction], row_size: Int) -> Bool {
  first = level.first() else return row_size == 0
  first.needs() <= row_size and takes_row(level[1..], row_size - first.takes())
}

// How many times an instruction has to appear, if each node has this many uses to supply.
pub spec fn times_needed(formula: Formula, work: Instruction, counts: [Int]) -> Int {
  range_list(0, min(counts.size, formula.nodes.size))
    .sum(id => if computes(work, formula.nodes[id]) {
      times_computed(formula.nodes[id], counts[id])
    } else {
      0
    })
}

// An unnamed number is loaded for each use. Anything else is computed once, if it's used at all.
pub spec fn times_computed(node: Node, use_count: Int) -> Int {
  if node is :number(_) { use_count } else { min(use_count, 1) }
}

pub spec fn use_counts_of(formula: Formula) -> [Int] {
  range_list(0, formula.nodes.size).map(id => formula.use_count(id))
}

pub spec fn computes(instruction: Instruction, node: Node) -> Bool {
  match node {
    :number(number) | :named_number(number) => instruction == :load(number)
    :negate(_) => instruction == :negate
    :binary(operator, _, _) => instruction == :binary(operator)
  }
}

// Picks the instruction that appends a value, and puts what it takes at the front of `operands`.
// `use_counts` has the uses of each value that no instruction supplies yet.
fn instruction_for(
  formula: Formula,
  id: NodeId,
  edit use_counts: [Int],
  edit operands: Row,
) -> Instruction {
  proved require formula.nodes.size == use_counts.size == operands.distances.size
  proved require id < use_counts.size and use_counts[id] >= 1
  claim never panics
  claim operands.distances.size == formula.nodes.size
  claim if result is :rotate { not (old operands).ids.items().has(id) }
  claim produces(formula, result, operands.ids.items(), id)
  claim operands.ids.items()[result.takes()..] == (old operands).ids.items()
  claim is_counted(formula, result, old use_counts, use_counts, id)

  node = formula.nodes[id]

  // A value is computed once, so until only one use is left, it has to come from the row before.
  if use_counts[id] > 1 and node is not :number(_) {
    if operands.place_of(id) is some(place) {
      use_counts[id] -= 1
      return :copy(place)
    }

    operands.push_front(id)
    return :rotate
  }

  use_counts[id] -= 1
  match node {
    :number(number) | :named_number(number) => :load(number)
    :negate(operand) => {
      operands.push_front(operand)
      :negate
    }
    :binary(operator, left, right) => {
      operands.push_front(right)
      operands.push_front(left)
      :binary(operator)
    }
  }
}

// Counts each value's uses, leaving out those in definitions that the answer doesn't depend on.
fn count_uses(formula: Formula) -> List<Int> {
  claim never panics
  claim result == use_counts_of(formula)
  claim result.sum() <= 2 * formula.nodes.size + 1

  var counts = List.filled(formula.nodes.size, 0)
  counts[formula.root] = 1
  for id, node in reverse formula.nodes {
    invariant every other in 0..counts.size {
      counts[other] == formula.uses_from(max(id, other + 1), other)
    }

    invariant counts.sum() <= 2 * (counts.size - id) + 1

    if counts[id] == 0 { continue }
    match node {
      :number(_) | :named_number(_) => {}
      :negate(operand) => counts[operand] += 1
      :binary(_, left, right) => {
        counts[left] += 1
        counts[right] += 1
      }
    }
  }

  counts
}

// A row that's built from back to front, in which a value is found in constant time.
type Row {
  ids: Deque<NodeId>,
  // How far from the back each value was last put. It's never cleared, so a lookup checks it.
  distances: List<Size>,
}
  claim every id in @ids.items() {
    id < @distances.size and @ids.items().get(@ids.size - @distances[id]) == id
  }

fn Row.new(node_count: Size) -> Row { Row { ids: Deque(), distances: List.filled(node_count, 0) } }

fn Row.push_front(edit self, id: NodeId) {
  proved require id < @distances.size

  @ids.push_front(id)
  @distances[id] = @ids.size
}

fn Row.place_of(self, id: NodeId) -> Size? {
  place = @ids.size - @distances[id]
  if @ids.get(place) == id { place } else { none }
}

fn Row.take_all(edit self) -> List<NodeId> { replace(edit @ids, Deque()).into_list() }
