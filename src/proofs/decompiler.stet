// Why `decompile` keeps its claims.
part of decompiler

// ## The values are the program's

spec fn are_distinct(labels: [Size?]) -> Bool {
  every later in 0..labels.size {
    every id in 0..later { labels[id] is none or labels[id] != labels[later] }
  }
}

// Whether the instruction appends the node `id` to this queue, and turns `nodes` into `longer`.
spec fn makes(
  instruction: Instruction,
  nodes: [Node],
  queue: [NodeId],
  longer: [Node],
  id: NodeId,
) -> Bool {
  if instruction.needs() > queue.size { return false }
  made: Node = match instruction {
    :load(number) => :number(number)
    :copy(place) => return longer == nodes and id == queue[place]
    :rotate => return longer == nodes and id == queue[0]
    :negate => :negate(queue[0])
    :binary(operator) => :binary(operator, queue[0], queue[1])
  }

  longer == nodes + [made] and id == nodes.size
}

proof fn traces_step(
  program: [Instruction],
  nodes: [Node],
  queue: [NodeId],
  longer: [Node],
  id: NodeId,
) {
  require program.size > 0, makes(program[0], nodes, queue, longer, id)
  require every queued in queue { queued < nodes.size }
  claim worked_out(program, expressions_of(nodes, queue))
    == worked_out(program[1..], expressions_of(longer, queue[program[0].takes()..] + [id]))

  if longer.size > nodes.size { adding_keeps_expressions(nodes, longer[id]) }
}

// A value that faults always reaches the answer, since no instruction discards one.
proof fn has_value_of_run(program: [Instruction], queue: [Expression]) {
  decreases program.size
  claim if worked_out(program, queue) is some(answer) {
    answer.value()
      == if every queued in queue { queued.value() is not none } {
        outcome(program, queue.map(queued => queued.value() else 0))
      } else {
        none
      }
  }

  if program.first() is some(first) and first.needs() <= queue.size {
    appended: Expression = match first {
      :load(number) => :number(number)
      :copy(place) => queue[place]
      :rotate => queue[0]
      :negate => :negate(queue[0])
      :binary(operator) => :binary(operator, queue[0], queue[1])
    }

    has_value_of_run(program[1..], queue[first.takes()..] + [appended])
  }
}

// ## The text that's written

// The definitions of the values from `first` on, and then the answer.
spec fn Values.text_from(self, first: Int) -> [u8] {
  decreases @labels.size - first

  if not 0 <= first < @labels.size { return @operation_text(@answer) }
  label = @labels[first] else return @text_from(first + 1)
  name_text(label) + " = " + @operation_text(first) + "; " + @text_from(first + 1)
}

spec fn name_text(label: Int) -> [u8] { "t" + signed_decimal(label) }

spec fn Values.operation_text(self, id: NodeId) -> [u8] {
  decreases (id, 0)

  if id >= @nodes.size { return [] }
  match @nodes[id] {
    :number(number) | :named_number(number) => signed_decimal(number)
    :negate(operand) => "-(" + @value_text(operand) + ")"
    :binary(operator, left, right) =>
      @operand_text(left) + symbol_for(operator) + @operand_text(right)
  }
}

spec fn Values.value_text(self, id: NodeId) -> [u8] {
  decreases (id, 1)

  if id < @labels.size and @labels[id] is some(label) {
    name_text(label)
  } else {
    @operation_text(id)
  }
}

spec fn Values.operand_text(self, id: NodeId) -> [u8] {
  decreases (id, 2)

  if id < @nodes.size and @labels[id] is none and @nodes[id] is :binary(_, _, _) {
    "(" + @operation_text(id) + ")"
  } else {
    @value_text(id)
  }
}

spec fn Values.pending_text(self, pending: [Piece]) -> [u8] {
  next = pending.last() else return []
  @piece_text(next) + @pending_text(pending[..pending.size - 1])
}

spec fn Values.piece_text(self, piece: Piece) -> [u8] {
  match piece {
    :open => "("
    :close => ")"
    :symbol(operator) => symbol_for(operator)
    :name(label) => name_text(label)
    :operation(id) => @operation_text(id)
  }
}

spec fn Values.has_nodes(self, pending: [Piece]) -> Bool {
  every piece in pending {
    if piece is :operation(id) { id < @nodes.size }
  }
}

// No more pieces than this are popped while an operation is written.
spec fn Values.weight(self, id: NodeId) -> Int {
  decreases id
  claim result >= 1

  if id >= @nodes.size { return 1 }
  match @nodes[id] {
    :number(_) | :named_number(_) => 1
    :negate(operand) => 3 + @weight(operand)
    :binary(_, left, right) => 6 + @weight(left) + @weight(right)
  }
}

spec fn Values.weight_of(self, pending: [Piece]) -> Int {
  claim result >= 0

  next = pending.last() else return 0
  @weight_of(pending[..pending.size - 1]) + if next is :operation(id) { @weight(id) } else { 1 }
}
