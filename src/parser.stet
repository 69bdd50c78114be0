// Reads a formula, such as `x = 7 - 3; x * (x + 1)`. grammar.stet has the rules.
//
// Unfinished operations wait in a list and not on the call stack, so there's no limit on nesting.
import scan
import ./arithmetic { Operator }
import ./formula {
  Expression, Formula, Node, NodeId, adding_keeps_expressions, expression_of,
  has_value_of_expression, keeps_expressions,
}
import ./grammar { Reading, Scope, after }

part proofs/parser

const blanks = ascii_set(" \t\n\r\u{c}")
const digits = ascii_set("0123456789")
const name_characters = ascii_set_where(c => c is 'a'..='z' | 'A'..='Z' | '0'..='9' | '_')

table operator_for(symbol: u8) -> Operator? {
  '+'  => :add
  '-'  => :sub
  '*'  => :mul
  '/'  => :div
  '%'  => :rem
  else => none
}

table precedence(operator: Operator) -> Int {
  :add or :sub         => 1
  :mul or :div or :rem => 2
}

// Something that's waiting for the operand on its right.
type Pending = parenthesis | negation | operation(Operator, left: NodeId)

// The input is always at the start of a token, or at its end.
type Parser {
  input: scan.Scanner,
  nodes: List<Node> = [],
  ids: Map<Node, NodeId> = Map(),
  names: Map<Text, NodeId> = Map(),
  scope: ProofOnly<Scope> = proof_only(Scope { meanings: SpecMap() }),
}
  claim every id, node in @nodes { node.has_operands_before(id) }
  claim every id, node in @nodes { node is :named_number(_) or @ids.get(node) == id }
  claim every node, id in @ids { @nodes.get(id) == node }
  claim has_same_names(@scope, @names, @nodes)
  // A name never stands for an unnamed number, which would be loaded again for each use.
  claim every _, id in @names { @nodes.get(id) is some(node) and node is not :number(_) }

pub fn parse(text: Str) -> Formula fails scan.ParseError {
  claim terminates
  claim never panics

  // It accepts just what the grammar does, and groups it in the same way.
  claim if grammar.meaning_of(text) is some(expression) {
    succeeds
      and expression_of(result.nodes, result.root) == expression
      and result.value() == expression.value()
  } else {
    fails
  }

  // An operation that's repeated on the same operands has one node.
  claim if succeeds {
    every id, node in result.nodes { node is :named_number(_) or not result.nodes[..id].has(node) }
  }

  var parser = Parser { input: scan.new(text) }
  parser.input.skip_while(blanks)
  while parser.is_at_definition() {
    invariant grammar.read_formula(parser.scope, parser.input.rest) == grammar.meaning_of(text)

    parser.read_definition()
  }

  root = parser.read_sum()
  if not parser.input.is_at_end() {
    fail parser.input.error("expected an operator or the end of the formula")
  }

  formula = Formula { nodes: parser.nodes, root }
  proof has_value_of_expression(formula, root)
  formula
}

fn Parser.is_at_definition(self) -> Bool {
  claim result == grammar.is_definition(@input.rest)

  var ahead = copy @input
  first = ahead.peek_byte() else return false
  not first.is_digit() and not eat_word(edit ahead).is_empty() and eat_symbol(edit ahead, "=")
}

fn Parser.read_definition(edit self) {
  proved require grammar.is_definition(@input.rest)
  spec whole = grammar.read_formula(old @scope, old @input.rest)
  claim whole == if succeeds { grammar.read_formula(@scope, @input.rest) } else { none }

  start = @input.offset()
  name: Text = eat_word(edit @input)
  if @names.has(name) { fail @input.error_at(start, "{name} is already defined") }
  _ = eat_symbol(edit @input, "=")
  var id = @read_sum()
  if not eat_symbol(edit @input, ";") {
    fail @input.error("expected an operator, or ; and a formula")
  }

  if @nodes[id] is :number(number) {
    proof adding_keeps_expressions(@nodes, :named_number(number))
    id = @nodes.size
    @nodes.push(:named_number(number))
  }

  @scope = proof_only(
    Scope { meanings: @scope.meanings.with_entry(name.bytes, expression_of(@nodes, id)) }
  )
  @names[name] = id
}

fn Parser.read_sum(edit self) -> NodeId {
  spec sum = grammar.read_sum(old @scope, old @input.rest)
  claim @scope == old @scope
  claim if succeeds { result < @nodes.size and sum == @reading(result) } else { sum is none }

  var pending = List<Pending>()
  var operand = @read_operand(edit pending)
  loop {
    decreases @input.rest.size
    invariant @resumed(pending, operand) == sum

    next = @peek_operator()
    operand = @complete(edit pending, operand, next)
    if next is some(operator) {
      proof operator_waits(@scope, @nodes, pending, operand, operator, @input.rest)
      skip_symbol(edit @input)
      pending.push(:operation(operator, operand))
      operand = @read_operand(edit pending)
    } else if pending.pop() is none {
      return operand
    } else if not eat_symbol(edit @input, ")") {
      fail @input.error("expected an operator or )")
    }
  }
}

// Completes the pending operations that come before `next` does, back to an open parenthesis.
fn Parser.complete(
  edit self,
  edit pending: List<Pending>,
  operand: NodeId,
  next: Operator?,
) -> NodeId {
  proved require @has_nodes(pending, operand) and next == operator_at(@input.rest)
  claim @scope == old @scope and @input.rest == old @input.rest and @has_nodes(pending, result)
  claim @resumed(pending, result) == (old self).resumed(old pending, operand)
  claim is_complete(pending, @input.rest)

  var right = operand
  while pending.last() is some(waiting) {
    invariant @scope == old @scope and @input.rest == old @input.rest and @has_nodes(pending, right)
    invariant @resumed(pending, right) == (old self).resumed(old pending, operand)

    spec nodes = @nodes
    match waiting {
      :parenthesis => break
      :negation => right = @id_of(:negate(right))
      :operation(operator, left) => {
        if next is some(rival) and precedence(rival) > precedence(operator) { break }
        right = @id_of(:binary(operator, left, right))
      }
    }

    _ = pending.pop()
    proof adding_keeps_the_rest(@scope, nodes, @nodes, pending, @reading(right))
  }

  right
}

fn Parser.peek_operator(self) -> Operator? {
  claim result == operator_at(@input.rest)

  operator_for(try @input.peek_byte())
}

// Reads a number or a name. The signs and parentheses before it are left pending.
fn Parser.read_operand(edit self, edit pending: List<Pending>) -> NodeId {
  proved require has_left_operands(pending, @nodes.size)
  spec sum = resume_at_operand(old @scope, old @nodes, old pending, old @input.rest)
  claim @scope == old @scope and @input.rest.size <= old @input.rest.size
  claim if succeeds {
    @has_nodes(pending, result) and @resumed(pending, result) == sum
  } else {
    sum is none
  }

  loop {
    invariant @scope == old @scope and has_left_operands(pending, @nodes.size)
    invariant resume_at_operand(@scope, @nodes, pending, @input.rest) == sum

    start = @input.offset()
    written = eat_number(edit @input)
    if not written.is_empty() {
      number =
        written.to_int() else fail @input.error_at(start, "this number doesn't fit in 64 bits")
      spec nodes = @nodes
      id = @id_of(:number(number))
      proof adding_keeps_the_rest(@scope, nodes, @nodes, pending, @reading(id))
      return id
    } else if eat_symbol(edit @input, "-") {
      pending.push(:negation)
    } else if eat_symbol(edit @input, "(") {
      pending.push(:parenthesis)
    } else {
      name: Text = eat_word(edit @input)
      if name.is_empty() { fail @input.error("expected a number, a name or (") }
      return @names.get(name) else fail @input.error_at(start, "{name} isn't defined")
    }
  }
}

// Adds the node unless it's there already, so that a repeated operation is computed once.
fn Parser.id_of(edit self, node: Node) -> NodeId {
  proved require node.has_operands_before(@nodes.size)
  claim @nodes.get(result) == node and keeps_expressions(old @nodes, @nodes)
  claim @scope == old @scope and @input.rest == old @input.rest

  id = @ids.get_or_insert(node, @nodes.size)
  if id == @nodes.size { @nodes.push(node) }
  id
}

// ## Tokens
// Each of these takes a token if it's next, along with the blanks after it.

fn eat_symbol(edit input: scan.Scanner, symbol: Str) -> Bool {
  proved require symbol.size == 1
  claim result == ((old input.rest).get(0) == symbol[0])
  claim input.rest == if result { after(old input.rest, 1) } else { old input.rest }

  if not input.eat(symbol) { return false }
  input.skip_while(blanks)
  true
}

fn skip_symbol(edit input: scan.Scanner) {
  proved require input.rest.get(0) is some(symbol) and symbol < 128
  claim input.rest == after(old input.rest, 1)

  _ = input.next()
  input.skip_while(blanks)
}

fn eat_word(edit input: scan.Scanner) -> Str {
  claim result == (old input.rest).bytes[..grammar.word_size(old input.rest)]
  claim input.rest == after(old input.rest, result.size)

  word = input.eat_while(name_characters)
  input.skip_while(blanks)
  word
}

// A number includes its sign, or the least integer couldn't be written.
fn eat_number(edit input: scan.Scanner) -> Str {
  claim result == (old input.rest).bytes[..grammar.number_size(old input.rest)]
  claim input.rest
    == if result.is_empty() { old input.rest } else { after(old input.rest, result.size) }

  text = input.rest
  var ahead = copy input
  _ = ahead.eat("-")
  if ahead.eat_while(digits).is_empty() { return "" }
  input = ahead
  input.skip_while(blanks)
  text[..text.size - ahead.remaining()]
}
