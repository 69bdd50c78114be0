// Reads a formula, such as `x = 7 - 3; x * (x + 1)`.
//
//   formula = { name "=" sum ";" } sum
//   sum     = product { ("+" | "-") product }
//   product = operand { ("*" | "/" | "%") operand }
//   operand = number | name | "-" operand | "(" sum ")"
//
// Unfinished operations wait in a list and not on the call stack, so there's no limit on nesting.
import scan
import ./arithmetic { Operator }
import ./formula { Formula, Node, NodeId }

const digits = ascii_set("0123456789")
const name_characters = ascii_set_where(c => c is 'a'..='z' | 'A'..='Z' | '0'..='9' | '_')

table operator_for(symbol: u8) -> Operator? {
  '+'  => :add
  '-'  => :sub
  '*'  => :mul
  '/'  => :div
  '%'  => :rem
  else => none
}

table precedence(operator: Operator) -> Int {
  :add or :sub         => 1
  :mul or :div or :rem => 2
}

// Something that's waiting for the operand on its right.
type Pending = parenthesis | negation | operation(Operator, left: NodeId)

type Parser {
  input: scan.Scanner,
  nodes: List<Node> = [],
  ids: Map<Node, NodeId> = Map(),
  names: Map<Text, NodeId> = Map(),
}

pub fn parse(text: Str) -> Formula fails scan.ParseError {
  var parser = Parser { input: scan.new(text) }
  while parser.is_at_definition() { parser.read_definition() }
  root = parser.read_sum()
  if parser.input.skip_to_token() is not none {
    fail parser.input.error("expected an operator or the end of the formula")
  }

  Formula { nodes: parser.nodes, root }
}

fn Parser.is_at_definition(self) -> Bool {
  var ahead = copy @input
  first = ahead.skip_to_token() else return false
  not first.is_digit() and not ahead.eat_word(name_characters).is_empty() and ahead.eat_token("=")
}

fn Parser.read_definition(edit self) {
  start = @token_start()
  name: Text = @input.eat_word(name_characters)
  if @names.has(name) { fail @input.error_at(start, "{name} is already defined") }
  @input.expect_token("=")
  var id = @read_sum()
  if not @input.eat_token(";") {
    fail @input.error("expected an operator, or ; and a formula")
  }

  if @nodes[id] is :number(number) {
    id = @nodes.size
    @nodes.push(:named_number(number))
  }

  @names[name] = id
}

fn Parser.read_sum(edit self) -> NodeId {
  var pending = List<Pending>()
  var operand = @read_operand(edit pending)
  loop {
    next = @read_operator()
    operand = @complete(edit pending, operand, next)
    if next is some(operator) {
      pending.push(:operation(operator, operand))
      operand = @read_operand(edit pending)
    } else if pending.pop() is none {
      return operand
    } else if not @input.eat_token(")") {
      fail @input.error("expected an operator or )")
    }
  }
}

// Completes the pending operations that come before `next` does, back to an open parenthesis.
fn Parser.complete(
  edit self,
  edit pending: List<Pending>,
  operand: NodeId,
  next: Operator?,
) -> NodeId {
  var right = operand
  while pending.last() is some(waiting) {
    match waiting {
      :parenthesis => break
      :negation => right = @id_of(:negate(right))
      :operation(operator, left) => {
        if next is some(rival) and precedence(rival) > precedence(operator) { break }
        right = @id_of(:binary(operator, left, right))
      }
    }

    _ = pending.pop()
  }

  right
}

fn Parser.read_operator(edit self) -> Operator? {
  operator = try operator_for(try @input.skip_to_token())
  _ = @input.next()
  operator
}

// Reads a number or a name. The signs and parentheses before it are left pending.
fn Parser.read_operand(edit self, edit pending: List<Pending>) -> NodeId {
  loop {
    start = @token_start()

    // A number includes its sign, or the least integer couldn't be written.
    has_sign = @input.eat("-")
    if not @input.eat_while(digits).is_empty() {
      number = @input.text_since(start).to_int()
        else fail @input.error_at(start, "this number doesn't fit in 64 bits")
      return @id_of(:number(number))
    } else if has_sign {
      pending.push(:negation)
    } else if @input.eat("(") {
      pending.push(:parenthesis)
    } else {
      name: Text = @input.eat_while(name_characters)
      if name.is_empty() { fail @input.error("expected a number, a name or (") }
      return @names.get(name) else fail @input.error_at(start, "{name} isn't defined")
    }
  }
}

fn Parser.token_start(edit self) -> Size {
  _ = @input.skip_to_token()
  @input.offset()
}

// Adds the node unless it's there already, so that a repeated operation is computed once.
fn Parser.id_of(edit self, node: Node) -> NodeId {
  id = @ids.get_or_insert(node, @nodes.size)
  if id == @nodes.size { @nodes.push(node) }
  id
}
