// Why the parser reads what the grammar does. The pending list stands for the grammar's unfinished
// calls, and `resume` says what those calls would go on to read.
part of parser

// The whole sum, given what's pending and the operand that was read last.
spec fn resume(scope: Scope, nodes: [Node], pending: [Pending], operand: Reading) -> Reading? {
  decreases pending.size

  waiting = pending.last() else return finish_sum(scope, operand)
  outer = pending[..pending.size - 1]
  match waiting {
    :parenthesis => resume(scope, nodes, outer, try grammar.close(try finish_sum(scope, operand)))
    :negation => resume(scope, nodes, outer, Reading {
      expression: :negate(operand.expression),
      rest: operand.rest,
    })
    :operation(operator, left) => {
      right = try if operator is :add | :sub {
        grammar.continue_product(scope, operand.expression, operand.rest)
      } else {
        some(operand)
      }

      resume(scope, nodes, outer, Reading {
        expression: :binary(operator, expression_of(nodes, left), right.expression),
        rest: right.rest,
      })
    }
  }
}

spec fn finish_sum(scope: Scope, operand: Reading) -> Reading? {
  product = try grammar.continue_product(scope, operand.expression, operand.rest)
  grammar.continue_sum(scope, product.expression, product.rest)
}

spec fn resume_at_operand(scope: Scope, nodes: [Node], pending: [Pending], text: [u8]) -> Reading? {
  resume(scope, nodes, pending, try grammar.read_operand(scope, text))
}

spec fn Parser.reading(self, id: NodeId) -> Reading {
  Reading { expression: expression_of(@nodes, id), rest: @input.rest }
}

spec fn Parser.resumed(self, pending: [Pending], operand: NodeId) -> Reading? {
  resume(@scope, @nodes, pending, @reading(operand))
}

spec fn Parser.has_nodes(self, pending: [Pending], operand: NodeId) -> Bool {
  operand < @nodes.size and has_left_operands(pending, @nodes.size)
}

spec fn has_left_operands(pending: [Pending], node_count: Int) -> Bool {
  every waiting in pending {
    if waiting is :operation(_, left) { left < node_count }
  }
}

spec fn has_same_names(scope: Scope, names: Map<Text, NodeId>, nodes: [Node]) -> Bool {
  every name: Text {
    if names.get(name) is some(id) {
      id < nodes.size and scope.meanings.get(name.bytes) == expression_of(nodes, id)
    } else {
      not scope.meanings.has(name.bytes)
    }
  }
}

spec fn operator_at(text: [u8]) -> Operator? {
  grammar.sum_operator(text) else grammar.product_operator(text)
}

// Whether all that's left pending has to wait for what comes next in the text.
spec fn is_complete(pending: [Pending], text: [u8]) -> Bool {
  match pending.last() else :parenthesis {
    :parenthesis => true
    :negation => false
    :operation(operator, _) =>
      operator is :add | :sub and grammar.product_operator(text) is not none
  }
}

proof fn operator_waits(
  scope: Scope,
  nodes: [Node],
  pending: [Pending],
  left: NodeId,
  operator: Operator,
  text: [u8],
) {
  require operator_at(text) == operator, is_complete(pending, text)
  claim resume(scope, nodes, pending, Reading {
    expression: expression_of(nodes, left),
    rest: text,
  }) == resume_at_operand(scope, nodes, pending + [:operation(operator, left)], after(text, 1))
}

// ## A new node changes nothing that was read before it

proof fn adding_keeps_the_rest(
  scope: Scope,
  nodes: [Node],
  longer: [Node],
  pending: [Pending],
  operand: Reading,
) {
  require keeps_expressions(nodes, longer), has_left_operands(pending, nodes.size)
  decreases pending.size
  claim resume(scope, longer, pending, operand) == resume(scope, nodes, pending, operand)
}
