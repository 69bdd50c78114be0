// Why a compiled program gives its formula's value. A queue here is a list of nodes, which stands
// for a queue of their values.
part of compiler

spec fn all_have_values(formula: Formula, queue: [NodeId]) -> Bool {
  every id in queue { formula.value_of(id) is not none }
}

spec fn values_of(formula: Formula, queue: [NodeId]) -> [Int] {
  queue.map(id => formula.value_of(id) else 0)
}

// The answer that the rest of a program gives from this queue. If a node in it has no value, the
// machine faulted on the way here.
spec fn outcome_from(formula: Formula, rest: [Instruction], queue: [NodeId]) -> Int? {
  if all_have_values(formula, queue) { outcome(rest, values_of(formula, queue)) } else { none }
}

// Whether the instruction appends the node `id` when it meets this queue.
spec fn produces(formula: Formula, instruction: Instruction, queue: [NodeId], id: NodeId) -> Bool {
  if id >= formula.nodes.size or instruction.needs() > queue.size { return false }
  node = formula.nodes[id]
  match instruction {
    :load(number) => node == :number(number) or node == :named_number(number)
    :copy(place) => queue[place] == id
    :rotate => queue[0] == id
    :negate => node == :negate(queue[0])
    :binary(operator) => node == :binary(operator, queue[0], queue[1])
  }
}

// Starting one instruction earlier, from the queue that it meets, gives the same answer.
proof fn step_back(
  formula: Formula,
  first: Instruction,
  rest: [Instruction],
  queue: [NodeId],
  id: NodeId,
) {
  require produces(formula, first, queue, id)

  claim outcome_from(formula, [first] + rest, queue)
    == outcome_from(formula, rest, queue[first.takes()..] + [id])

  values = values_of(formula, queue)
  if all_have_values(formula, queue) { prove first.appends(values) == formula.value_of(id) }
}
