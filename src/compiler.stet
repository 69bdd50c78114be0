// Arranges a formula's operations in levels.
//
// A level takes the whole row of values that the level before it left in the queue, and leaves a
// new row. The compiler works backward from the last row, which is just the answer. It picks an
// instruction to append each value of a row, and their operands, in order, are the row before.
import ./formula { Formula, NodeId }
import ./instruction { Instruction, outcome }

part proofs/compiler

// The levels lie end to end in `instructions`.
pub data Program { instructions: List<Instruction>, level_sizes: List<Size> }

pub fn compile(formula: Formula) -> Program {
  // The program gives the formula's value, and has no answer if the formula has none.
  claim outcome(result.instructions, []) == formula.value()

  var use_counts = count_uses(formula), operands = Row.new(formula.nodes.size)
  var instructions = Deque<Instruction>(), level_sizes = Deque<Size>()
  var results: List<NodeId> = [formula.root]
  while not results.is_empty() {
    invariant operands.ids.items().is_empty()
    invariant outcome_from(formula, instructions.items(), results) == formula.value()

    for at, id in reverse results {
      // Partway through a level, the queue has the operands still to be taken and the results so
      // far.
      invariant outcome_from(formula, instructions.items(), operands.ids.items() + results[..at])
        == formula.value()

      instruction = instruction_for(formula, id, edit use_counts, edit operands)
      proof step_back(
        formula,
        instruction,
        instructions.items(),
        operands.ids.items() + results[..at],
        id,
      )
      instructions.push_front(instruction)
    }

    level_sizes.push_front(results.size)
    results = operands.take_all()
  }

  Program { instructions: instructions.into_list(), level_sizes: level_sizes.into_list() }
}

// Picks the instruction that appends a value, and puts what it takes at the front of `operands`.
// `use_counts` has the uses of each value that no copy supplies yet.
fn instruction_for(
  formula: Formula,
  id: NodeId,
  edit use_counts: [Int],
  edit operands: Row,
) -> Instruction {
  claim produces(formula, result, operands.ids.items(), id)
  claim operands.ids.items()[result.takes()..] == (old operands).ids.items()

  node = formula.nodes[id]

  // A value is computed once, so until only one use is left, it has to come from the row before.
  if use_counts[id] > 1 and node is not :number(_) {
    if operands.place_of(id) is some(place) {
      use_counts[id] -= 1
      return :copy(place)
    }

    operands.push_front(id)
    return :rotate
  }

  match node {
    :number(number) | :named_number(number) => :load(number)
    :negate(operand) => {
      operands.push_front(operand)
      :negate
    }
    :binary(operator, left, right) => {
      operands.push_front(right)
      operands.push_front(left)
      :binary(operator)
    }
  }
}

// Counts each value's uses, leaving out those in definitions that the answer doesn't depend on.
fn count_uses(formula: Formula) -> List<Int> {
  var counts = List.filled(formula.nodes.size, 0)
  counts[formula.root] = 1
  for id, node in reverse formula.nodes {
    if counts[id] == 0 { continue }
    match node {
      :number(_) | :named_number(_) => {}
      :negate(operand) => counts[operand] += 1
      :binary(_, left, right) => {
        counts[left] += 1
        counts[right] += 1
      }
    }
  }

  counts
}

// A row that's built from back to front, in which a value is found in constant time.
type Row {
  ids: Deque<NodeId>,
  // How far from the back each value was last put. It's never cleared, so a lookup checks it.
  distances: List<Size>,
}

fn Row.new(node_count: Size) -> Row { Row { ids: Deque(), distances: List.filled(node_count, 0) } }

fn Row.push_front(edit self, id: NodeId) {
  @ids.push_front(id)
  @distances[id] = @ids.size
}

fn Row.place_of(self, id: NodeId) -> Size? {
  place = @ids.size - @distances[id]
  if @ids.get(place) == id { place } else { none }
}

fn Row.take_all(edit self) -> List<NodeId> { replace(edit @ids, Deque()).into_list() }
