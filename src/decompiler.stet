// Works out the formula that a program computes, such as `t1 = 7 - 3; t1 * (t1 + 1)`.
//
// What's left to write waits in a list and not on the call stack, so there's no limit on nesting.
import ./arithmetic { Operator }
import ./formula { Node, NodeId }
import ./instruction { Instruction }

// Returns none if the program lacks an operand, or doesn't leave exactly one value.
pub fn decompile(program: [Instruction]) -> Text? {
  values = try trace_values(program)
  var text = ""
  for id, label in values.labels {
    number = label else continue
    text.add("t{number} = ")
    values.write(id, edit text)
    text.add("; ")
  }

  values.write(values.answer, edit text)
  text
}

// The values that a program makes, in order. One that's copied has a label, which is 1 for t1.
data Values { nodes: List<Node>, labels: List<Size?>, answer: NodeId }

// Runs the program on a queue of nodes in place of numbers.
fn trace_values(program: [Instruction]) -> Values? {
  var nodes = List<Node>(), is_copied = List<Bool>(), queue = Deque<NodeId>()
  for instruction in program {
    if not instruction.has_operands(queue.size) { return none }
    var appended: NodeId = nodes.size
    match instruction {
      :load(number) => nodes.push(:number(number))
      :copy(place) => {
        appended = queue[place]
        is_copied[appended] = true
      }
      :rotate => appended = queue[0]
      :negate => nodes.push(:negate(queue[0]))
      :binary(operator) => nodes.push(:binary(operator, queue[0], queue[1]))
    }

    is_copied.grow_to(nodes.size, false)
    for _ in 0..instruction.takes() { queue.pop_front() }
    queue.push_back(appended)
  }

  if queue.size != 1 { return none }
  Values { nodes, labels: label_in_order(is_copied), answer: queue[0] }
}

fn label_in_order(is_copied: [Bool]) -> List<Size?> {
  var labels = List<Size?>(), count: Size = 0
  for needs_label in is_copied {
    if needs_label { count += 1 }
    labels.push(if needs_label { count } else { none })
  }

  labels
}

// A part of a formula that's still to be written.
type Piece = open | close | symbol(Operator) | name(Size) | operation(NodeId)

table symbol_for(operator: Operator) -> Str {
  :add => " + "
  :sub => " - "
  :mul => " * "
  :div => " / "
  :rem => " % "
}

// Writes the load or the operation that makes a value, even if the value has a name.
fn Values.write(self, id: NodeId, edit text: Text) {
  var pending: List<Piece> = [:operation(id)]  // The next piece is last.
  while pending.pop() is some(piece) {
    match piece {
      :open => text.add("(")
      :close => text.add(")")
      :symbol(operator) => text.add(symbol_for(operator))
      :name(label) => text.add("t{label}")
      :operation(made) => match @nodes[made] {
        :number(number) | :named_number(number) => text.add_int(number)
        :negate(operand) => {
          text.add("-")
          pending.extend([:close, @piece_for(operand), :open])
        }
        :binary(operator, left, right) => {
          @push_operand(right, edit pending)
          pending.push(:symbol(operator))
          @push_operand(left, edit pending)
        }
      }
    }
  }
}

fn Values.push_operand(self, id: NodeId, edit pending: List<Piece>) {
  if @labels[id] is none and @nodes[id] is :binary(_, _, _) {
    pending.extend([:close, :operation(id), :open])
  } else {
    pending.push(@piece_for(id))
  }
}

fn Values.piece_for(self, id: NodeId) -> Piece {
  if @labels[id] is some(label) { :name(label) } else { :operation(id) }
}
