// A formula as a graph of operations, in which a value may have several users.
import ./arithmetic { Operator, exact }

// A position in a formula's list of nodes.
pub type NodeId = Size

pub type Node =
  | number(Int)        // Each user loads it afresh, which is cheaper than keeping it queued.
  | named_number(Int)  // It's loaded once, and shared like the result of an operation.
  | negate(NodeId)
  | binary(Operator, NodeId, NodeId)

pub data Formula { nodes: List<Node>, root: NodeId }
  where root < nodes.size, every id, node in nodes { node.has_operands_before(id) }

pub fn Node.has_operands_before(self, id: Int) -> Bool {
  match self {
    :number(_) | :named_number(_) => true
    :negate(operand) => operand < id
    :binary(_, left, right) => left < id and right < id
  }
}

// Direct evaluation, which every answer is claimed to equal. It's none if any step faults.
pub spec fn Formula.value(self) -> Int? { @value_of(@root) }

pub spec fn Formula.value_of(self, id: Int) -> Int? {
  decreases id

  if not 0 <= id < @nodes.size { return none }
  match @nodes[id] {
    :number(number) | :named_number(number) => number
    :negate(operand) => exact(:sub, 0, try @value_of(operand))
    :binary(operator, left, right) => exact(operator, try @value_of(left), try @value_of(right))
  }
}

// How many times a node's value is used: by the operations that the answer depends on, or as the
// answer itself.
pub spec fn Formula.use_count(self, id: Int) -> Int { @uses_from(id + 1, id) }

// The same, leaving out the operations before `first`.
pub spec fn Formula.uses_from(self, first: Int, id: Int) -> Int {
  decreases @nodes.size - first
  claim result >= 0

  user = @nodes.get(first) else return if id == @root { 1 } else { 0 }
  is_needed = @uses_from(first + 1, first) > 0
  @uses_from(first + 1, id) + if is_needed { user.operands().count_of(id) } else { 0 }
}

pub spec fn Node.operands(self) -> [Int] {
  match self {
    :number(_) | :named_number(_) => []
    :negate(operand) => [operand]
    :binary(_, left, right) => [left, right]
  }
}

// A formula as a tree, in which each name has been replaced by its definition.
pub spec type Expression =
  | number(Int)
  | negate(Expression)
  | binary(Operator, Expression, Expression)

pub spec fn Expression.value(self) -> Int? {
  match self {
    :number(number) => number
    :negate(operand) => exact(:sub, 0, try operand.value())
    :binary(operator, left, right) => exact(operator, try left.value(), try right.value())
  }
}

// The tree below a node. In a Formula operands come first, so the zeros are never reached.
pub spec fn expression_of(nodes: [Node], id: Int) -> Expression {
  decreases id

  match nodes.get(id) else :number(0) {
    :number(number) | :named_number(number) => :number(number)
    :negate(operand) if operand < id => :negate(expression_of(nodes, operand))
    :binary(operator, left, right) if left < id and right < id =>
      :binary(operator, expression_of(nodes, left), expression_of(nodes, right))
    :negate(_) | :binary(_, _, _) => :number(0)
  }
}

pub spec fn expressions_of(nodes: [Node], ids: [NodeId]) -> [Expression] {
  ids.map(id => expression_of(nodes, id))
}

pub spec fn keeps_expressions(nodes: [Node], longer: [Node]) -> Bool {
  nodes.size <= longer.size
    and every id in 0..nodes.size { expression_of(longer, id) == expression_of(nodes, id) }
}

pub proof fn adding_keeps_expressions(nodes: [Node], node: Node) {
  claim keeps_expressions(nodes, nodes + [node])
}

pub proof fn has_value_of_expression(formula: Formula, id: NodeId) {
  require id < formula.nodes.size
  decreases id
  claim formula.value_of(id) == expression_of(formula.nodes, id).value()

  match formula.nodes[id] {
    :number(_) | :named_number(_) => {}
    :negate(operand) => has_value_of_expression(formula, operand)
    :binary(_, left, right) => {
      has_value_of_expression(formula, left)
      has_value_of_expression(formula, right)
    }
  }
}
