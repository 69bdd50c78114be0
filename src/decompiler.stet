// Works out the formula that a program computes, such as `t1 = 7 - 3; t1 * (t1 + 1)`.
//
// What's left to write waits in a list and not on the call stack, so there's no limit on nesting.
import ./arithmetic { Operator }
import ./formula {
  Expression, Node, NodeId, adding_keeps_expressions, expression_of, expressions_of,
}
import ./grammar { Reading, Scope, after }
import ./instruction { Instruction, leaves_one_value, outcome, worked_out }

part proofs/decompiler, proofs/reading_back

// Returns none if the program lacks an operand, or doesn't leave exactly one value.
pub fn decompile(program: [Instruction]) -> Text? {
  claim terminates
  claim never panics
  claim (result is not none) == leaves_one_value(program, 0)

  // Read as a formula, the text has the program's own operations, with operands in order.
  claim if result is some(text) { grammar.meaning_of(text) == worked_out(program, []) }

  // It gives the program's answer, and has no value if the program faults.
  claim if result is some(text) {
    grammar.meaning_of(text) is some(expression) and expression.value() == outcome(program, [])
  }

  values = try trace_values(program)
  var text = ""
  for id, label in values.labels {
    invariant text + values.text_from(id) == values.text_from(0)

    number = label else continue
    text.add("t{number} = ")
    values.write(id, edit text)
    text.add("; ")
  }

  values.write(values.answer, edit text)
  proof formula_reads_back(values)
  proof has_value_of_run(program, [])
  text
}

// The values that a program makes, in order. One that's copied has a label, which is 1 for t1.
type Values { nodes: List<Node>, labels: List<Size?>, answer: NodeId }
  claim @answer < @nodes.size and @labels.size == @nodes.size
  claim every id, node in @nodes { node.has_operands_before(id) }
  claim are_distinct(@labels)

// Runs the program on a queue of nodes in place of numbers.
fn trace_values(program: [Instruction]) -> Values? {
  claim never panics
  claim (result is not none) == leaves_one_value(program, 0)
  claim if result is some(values) {
    worked_out(program, []) == expression_of(values.nodes, values.answer)
  }

  var nodes = List<Node>(), is_copied = List<Bool>(), queue = Deque<NodeId>()
  for at, instruction in program {
    invariant is_copied.size == nodes.size and every id in queue.items() { id < nodes.size }
    invariant leaves_one_value(program[at..], queue.size) == leaves_one_value(program, 0)
    invariant worked_out(program[at..], expressions_of(nodes, queue.items()))
      == worked_out(program, [])

    spec earlier = nodes
    spec waiting = queue.items()
    if not instruction.has_operands(queue.size) { return none }
    var appended: NodeId = nodes.size
    match instruction {
      :load(number) => nodes.push(:number(number))
      :copy(place) => {
        appended = queue[place]
        is_copied[appended] = true
      }
      :rotate => appended = queue[0]
      :negate => nodes.push(:negate(queue[0]))
      :binary(operator) => nodes.push(:binary(operator, queue[0], queue[1]))
    }

    is_copied.grow_to(nodes.size, false)
    for taken in 0..instruction.takes() {
      invariant queue.items() == waiting[taken..]

      queue.pop_front()
    }

    queue.push_back(appended)
    proof traces_step(program[at..], earlier, waiting, nodes, appended)
  }

  if queue.size != 1 { return none }
  Values { nodes, labels: label_in_order(is_copied), answer: queue[0] }
}

fn label_in_order(is_copied: [Bool]) -> List<Size?> {
  claim never panics
  claim result.size == is_copied.size and are_distinct(result)

  var labels = List<Size?>(), count: Size = 0
  for needs_label in is_copied {
    invariant every label in labels { (label else 0) <= count }

    if needs_label { count += 1 }
    labels.push(if needs_label { count } else { none })
  }

  labels
}

// A part of a formula that's still to be written.
type Piece = open | close | symbol(Operator) | name(Size) | operation(NodeId)

table symbol_for(operator: Operator) -> Str {
  :add => " + "
  :sub => " - "
  :mul => " * "
  :div => " / "
  :rem => " % "
}

// Writes the load or the operation that makes a value, even if the value has a name.
fn Values.write(self, id: NodeId, edit text: Text) {
  proved require id < @nodes.size
  claim terminates
  claim never panics
  claim text == old text + @operation_text(id)

  var pending: List<Piece> = [:operation(id)]  // The next piece is last.
  while pending.pop() is some(piece) {
    decreases @weight_of(pending)
    invariant @has_nodes(pending)
    invariant text + @pending_text(pending) == old text + @operation_text(id)

    match piece {
      :open => text.add("(")
      :close => text.add(")")
      :symbol(operator) => text.add(symbol_for(operator))
      :name(label) => text.add("t{label}")
      :operation(made) => match @nodes[made] {
        :number(number) | :named_number(number) => text.add_int(number)
        :negate(operand) => {
          text.add("-")
          pending.extend([:close, @piece_for(operand), :open])
        }
        :binary(operator, left, right) => {
          @push_operand(right, edit pending)
          pending.push(:symbol(operator))
          @push_operand(left, edit pending)
        }
      }
    }
  }
}

fn Values.push_operand(self, id: NodeId, edit pending: List<Piece>) {
  proved require id < @nodes.size and @has_nodes(pending)
  claim @has_nodes(pending)
  claim @pending_text(pending) == @operand_text(id) + @pending_text(old pending)
  claim @weight_of(pending) <= @weight_of(old pending) + @weight(id) + 2

  if @labels[id] is none and @nodes[id] is :binary(_, _, _) {
    pending.extend([:close, :operation(id), :open])
  } else {
    pending.push(@piece_for(id))
  }
}

fn Values.piece_for(self, id: NodeId) -> Piece {
  if @labels[id] is some(label) { :name(label) } else { :operation(id) }
}
