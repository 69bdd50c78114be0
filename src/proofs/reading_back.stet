// Why the grammar reads the decompiler's text as the expression that it was written from. Each
// lemma is about a part of that text, and `rest` is what follows the part.
part of decompiler

// ## Each form of text

spec fn starts_with_token(text: [u8]) -> Bool { text.size > 0 and not text[0].is_space() }

spec fn ends_sum(rest: [u8]) -> Bool { rest.is_empty() or rest[0] is ')' | ';' }

spec fn ends_operand(rest: [u8]) -> Bool { ends_sum(rest) or rest[0] == ' ' }

spec fn is_operand(scope: Scope, text: [u8], expression: Expression, rest: [u8]) -> Bool {
  starts_with_token(text)
    and grammar.read_operand(scope, text + rest) == Reading { expression, rest: after(rest, 0) }
}

spec fn is_sum(scope: Scope, text: [u8], expression: Expression, rest: [u8]) -> Bool {
  starts_with_token(text) and grammar.read_sum(scope, text + rest) == Reading { expression, rest }
}

proof fn number_is_operand(scope: Scope, number: Int, rest: [u8]) {
  require Int.min_value() <= number <= Int.max_value(), ends_operand(rest)
  claim is_operand(scope, signed_decimal(number), :number(number), rest)
}

proof fn name_is_operand(scope: Scope, label: Size, expression: Expression, rest: [u8]) {
  require scope.meanings.get(name_text(label)) == expression, ends_operand(rest)
  claim is_operand(scope, name_text(label), expression, rest)
}

proof fn enclosed_is_operand(scope: Scope, text: [u8], expression: Expression, rest: [u8]) {
  require is_sum(scope, text, expression, ")" + rest)
  claim is_operand(scope, "(" + text + ")", expression, rest)
}

proof fn negation_is_operand(scope: Scope, text: [u8], expression: Expression, rest: [u8]) {
  require is_sum(scope, text, expression, ")" + rest)
  claim is_operand(scope, "-(" + text + ")", :negate(expression), rest)
}

proof fn operand_is_sum(scope: Scope, text: [u8], expression: Expression, rest: [u8]) {
  require is_operand(scope, text, expression, rest), ends_sum(rest)
  claim is_sum(scope, text, expression, rest)
}

proof fn pair_is_sum(
  scope: Scope,
  operator: Operator,
  left_text: [u8],
  left: Expression,
  right_text: [u8],
  right: Expression,
  rest: [u8],
) {
  require is_operand(scope, left_text, left, symbol_for(operator) + right_text + rest)
  require is_operand(scope, right_text, right, rest), ends_sum(rest)
  claim is_sum(
    scope,
    left_text + symbol_for(operator) + right_text,
    :binary(operator, left, right),
    rest,
  )

  following = symbol_for(operator) + right_text + rest
  prove left_text + symbol_for(operator) + right_text + rest == left_text + following
  prove after(following, 0) == following[1..]
  prove after(following[1..], 1) == right_text + rest
  prove after(rest, 0) == rest
  if operator is :add | :sub {
    prove grammar.sum_operator(following[1..]) == operator
    prove grammar.read_product(scope, left_text + following)
      == Reading { expression: left, rest: following[1..] }
    prove grammar.read_product(scope, right_text + rest) == Reading { expression: right, rest }
  } else {
    prove grammar.product_operator(following[1..]) == operator
    prove grammar.read_product(scope, left_text + following)
      == Reading { expression: :binary(operator, left, right), rest }
  }
}

// ## Each value

// Whether the names of the values before `end` stand for those values.
spec fn has_names(scope: Scope, values: Values, end: Int) -> Bool {
  every id in 0..min(end, values.labels.size) {
    if values.labels[id] is some(label) {
      scope.meanings.get(name_text(label)) == expression_of(values.nodes, id)
    }
  }
}

proof fn operation_reads_back(scope: Scope, values: Values, id: NodeId, rest: [u8]) {
  require id < values.nodes.size, has_names(scope, values, id)
  decreases (id, 0)

  spec text = values.operation_text(id)
  claim if ends_sum(rest) { is_sum(scope, text, expression_of(values.nodes, id), rest) }
  claim if ends_operand(rest) and values.nodes[id] is not :binary(_, _, _) {
    is_operand(scope, text, expression_of(values.nodes, id), rest)
  }

  if not ends_operand(rest) { return }
  match values.nodes[id] {
    :number(number) | :named_number(number) => number_is_operand(scope, number, rest)
    :negate(operand) => {
      value_reads_back(scope, values, operand, ")" + rest)
      negation_is_operand(
        scope,
        values.value_text(operand),
        expression_of(values.nodes, operand),
        rest,
      )
    }
    :binary(operator, left, right) => if ends_sum(rest) {
      right_text = values.operand_text(right)
      operand_reads_back(scope, values, left, symbol_for(operator) + right_text + rest)
      operand_reads_back(scope, values, right, rest)
      pair_is_sum(
        scope,
        operator,
        values.operand_text(left),
        expression_of(values.nodes, left),
        right_text,
        expression_of(values.nodes, right),
        rest,
      )
    }
  }
}

proof fn value_reads_back(scope: Scope, values: Values, id: NodeId, rest: [u8]) {
  require id < values.nodes.size, has_names(scope, values, id + 1), ends_sum(rest)
  decreases (id, 1)
  claim is_sum(scope, values.value_text(id), expression_of(values.nodes, id), rest)

  if values.labels[id] is some(label) {
    // A value's name is defined before any later value uses it.
    name_is_operand(scope, label, expression_of(values.nodes, id), rest)
    operand_is_sum(scope, name_text(label), expression_of(values.nodes, id), rest)
  } else {
    operation_reads_back(scope, values, id, rest)
  }
}

proof fn operand_reads_back(scope: Scope, values: Values, id: NodeId, rest: [u8]) {
  require id < values.nodes.size, has_names(scope, values, id + 1), ends_operand(rest)
  decreases (id, 1)
  claim is_operand(scope, values.operand_text(id), expression_of(values.nodes, id), rest)

  if values.labels[id] is not none { return }
  if values.nodes[id] is :binary(_, _, _) {
    operation_reads_back(scope, values, id, ")" + rest)

    // The parentheses are why precedence can't regroup anything.
    enclosed_is_operand(scope, values.operation_text(id), expression_of(values.nodes, id), rest)
  } else {
    operation_reads_back(scope, values, id, rest)
  }
}

// ## The whole formula

proof fn lone_sum_is_formula(scope: Scope, text: [u8], expression: Expression) {
  require is_sum(scope, text, expression, []), text.size <= Size.max_items()
  claim grammar.read_formula(scope, text) == expression
}

proof fn definition_is_read(
  scope: Scope,
  label: Size,
  text: [u8],
  expression: Expression,
  later: [u8],
) {
  require is_sum(scope, text, expression, "; " + later), starts_with_token(later)
  require not scope.meanings.has(name_text(label))
  require (name_text(label) + " = " + text + "; " + later).size <= Size.max_items()
  claim grammar.read_formula(scope, name_text(label) + " = " + text + "; " + later)
    == grammar.read_formula(with_name(scope, label, expression), later)
}

spec fn with_name(scope: Scope, label: Size, expression: Expression) -> Scope {
  Scope { meanings: scope.meanings.with_entry(name_text(label), expression) }
}

// Whether the names of the values from `first` on are still free.
spec fn lacks_names(scope: Scope, values: Values, first: Size) -> Bool {
  every id in first..values.labels.size {
    if values.labels[id] is some(label) { not scope.meanings.has(name_text(label)) }
  }
}

proof fn definitions_read_back(scope: Scope, values: Values, first: Size) {
  require first <= values.nodes.size, values.text_from(first).size <= Size.max_items()
  require has_names(scope, values, first), lacks_names(scope, values, first)
  decreases values.nodes.size - first
  claim starts_with_token(values.text_from(first))
  claim grammar.read_formula(scope, values.text_from(first))
    == expression_of(values.nodes, values.answer)

  if first == values.nodes.size {
    operation_reads_back(scope, values, values.answer, [])
    lone_sum_is_formula(
      scope,
      values.operation_text(values.answer),
      expression_of(values.nodes, values.answer),
    )
  } else if values.labels[first] is some(label) {
    expression = expression_of(values.nodes, first)
    later = values.text_from(first + 1)
    definitions_read_back(with_name(scope, label, expression), values, first + 1)
    operation_reads_back(scope, values, first, "; " + later)
    definition_is_read(scope, label, values.operation_text(first), expression, later)
  } else {
    definitions_read_back(scope, values, first + 1)
  }
}

proof fn formula_reads_back(values: Values) {
  require values.text_from(0).size <= Size.max_items()
  claim grammar.meaning_of(values.text_from(0)) == expression_of(values.nodes, values.answer)

  definitions_read_back(Scope { meanings: SpecMap() }, values, 0)
}
