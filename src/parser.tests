fn prefix_form(formula: Formula, id: NodeId) -> Text {
  match formula.nodes[id] {
    :number(number) | :named_number(number) => "{number}"
    :negate(operand) => "(neg {prefix_form(formula, operand)})"
    :binary(operator, left, right) =>
      "({operator.name} {prefix_form(formula, left)} {prefix_form(formula, right)})"
  }
}

fn reading(text: Str) -> Text {
  formula = parse(text) catch e { return "{e.column}: {e.message}" }
  prefix_form(formula, formula.root)
}

test "operators have the usual precedence, and group from the left" {
  expect reading("1 + 2 * 3") == "(add 1 (mul 2 3))"
  expect reading("1 * 2 - 3 / 4") == "(sub (mul 1 2) (div 3 4))"
  expect reading("1-2-3+4") == "(add (sub (sub 1 2) 3) 4)"
  expect reading("8 / 4 % 3 * 2") == "(mul (rem (div 8 4) 3) 2)"
  expect reading(" ( 1 + 2 )\t* ((3)) ") == "(mul (add 1 2) 3)"
}

test "a minus sign binds tightest" {
  expect reading("-(1) * 2") == "(mul (neg 1) 2)"
  expect reading("1 -2") == "(sub 1 2)"
  expect reading("1---2") == "(sub 1 (neg -2))"
  expect reading("-9223372036854775808") == "-9223372036854775808"
}

test "a name stands for its definition" {
  expect reading("a = 1 + 2; b_2 = a; 3 * b_2") == "(mul 3 (add 1 2))"
}

test "a repeated operation has one node, unless its operands are swapped" {
  expect parse("(1 - 2) * (1 - 2)").nodes.count(node => node is :binary(:sub, _, _)) == 1
  expect parse("(1 - 2) * (2 - 1)").nodes.count(node => node is :binary(:sub, _, _)) == 2
}

test "a mistake is reported with its column" {
  expect reading("") == "1: expected a number, a name or ("
  expect reading("1 + é") == "5: expected a number, a name or ("
  expect reading("1 + 2 3") == "7: expected an operator or the end of the formula"
  expect reading(" x = 1 ; - ( y )") == "14: y isn't defined"
  expect reading("(1 + 2") == "7: expected an operator or )"
  expect reading("1 + 2)") == "6: expected an operator or the end of the formula"
  expect reading("2x = 1; 3") == "2: expected an operator or the end of the formula"
  expect reading("x = 1") == "6: expected an operator, or ; and a formula"
  expect reading("x = x; 1") == "5: x isn't defined"
  expect reading("x = 1; x = 2; x") == "8: x is already defined"
  expect reading("1 + 9223372036854775808") == "5: this number doesn't fit in 64 bits"
}

fn is_read_or_refused(text: Str) -> Bool {
  _ = parse(text) catch e { return 1 <= e.column <= text.char_count() + 1 }
  true
}

test "any text is read, or refused at one of its columns" (text: Text) {
  expect is_read_or_refused(text)
}

test "a damaged formula is read, or refused at one of its columns" {
  text = "x = -(1 + 2); x * 3"
  at = each(0..19)
  expect is_read_or_refused(
    text[..at] + each("", "(", ")", "-", ";", "=", "x", "9") + text[at + 1..]
  )
}

// ## A model of the reader

// It has a function for each rule of the grammar, and calls none of the parser's code. Each returns
// the prefix form of what it read, or none if the text breaks the rule.
type ModelReader { text: Str, at: Int = 0, names: Map<Text, Text> = Map() }

const model_operators: List<Map<u8, Text>> = [
  Map.of_pairs([('+', "add"), ('-', "sub")]),
  Map.of_pairs([('*', "mul"), ('/', "div"), ('%', "rem")]),
]

fn ModelReader.peek(edit self) -> u8? {
  while @text.get(@at) is some(byte) and byte.is_space() { @at += 1 }
  @text.get(@at)
}

fn ModelReader.eat(edit self, symbol: u8) -> Bool {
  if @peek() != symbol { return false }
  @at += 1
  true
}

fn ModelReader.word(edit self) -> Text {
  _ = @peek()
  start = @at
  while @text.get(@at) is some(byte) and (byte.is_letter() or byte.is_digit() or byte == '_') {
    @at += 1
  }

  @text[start..@at]
}

fn ModelReader.operand(edit self) -> Text? {
  if @eat('(') {
    inner = try @chain(0)
    return if @eat(')') { inner } else { none }
  }

  sign = if @eat('-') { "-" } else { "" }
  if (try @text.get(@at)).is_digit() { return "{try (sign + @word()).to_int()}" }
  if sign == "-" { return "(neg {try @operand()})" }
  name = @word()
  @names.get(name)
}

// Reads a sum at depth 0, a product at depth 1 and an operand at depth 2.
fn ModelReader.chain(edit self, depth: Int) -> Text? {
  operators = model_operators.get(depth) else return @operand()
  var left = try @chain(depth + 1)
  while @peek() is some(symbol) and operators.get(symbol) is some(operator) {
    @at += 1
    left = "({operator} {left} {try @chain(depth + 1)})"
  }

  left
}

fn model_reading(text: Str) -> Text? {
  var reader = ModelReader { text }
  for _ in 0..text.count(";") {
    name = reader.word()
    if (try name.get(0)).is_digit() or reader.names.has(name) or not reader.eat('=') { return none }
    definition = try reader.chain(0)
    if not reader.eat(';') { return none }
    reader.names[name] = definition
  }

  answer = try reader.chain(0)
  if reader.peek() is none { answer } else { none }
}

fn reading_if_valid(text: Str) -> Text? {
  formula = parse(text) catch _ { return none }
  prefix_form(formula, formula.root)
}

// The text is on both sides so that a failure shows it.
fn check_reading(text: Str) {
  expect (text, reading_if_valid(text)) == (text, model_reading(text))
}

// Checks `start` followed by every sequence of at most `count` of the pieces.
fn check_continuations(start: Str, pieces: [Str], count: Int) {
  check_reading(start)
  if count == 0 { return }
  for piece in pieces { check_continuations(start + piece, pieces, count - 1) }
}

test "every chain of up to five operators is grouped as the grammar says" {
  check_continuations("1", ["+2", "-3", "*4", "/5", "%6"], 5)
}

test "signs and parentheses are grouped as the grammar says, wherever they stand" {
  check_continuations("x = 7; ", ["x-", "x*", "-", "(", "x)-", "x)*", "x)", "x"], 5)
}

test "every short text is read or refused as the grammar says" {
  check_continuations(each("", "x=2;"), ["1", "x", "-", "*", "(", ")", "=", ";", " "], 5)
}

table Blank | text: Str {
  nothing   | ""
  space     | " "
  several   | "\t\r\n "
}

table Name | text: Str {
  lower    | "a"
  upper    | "A"
  longer   | "a_9"
  leading  | "_zZ"
}

type Leaf = number(Int) | name(Name)

// An operand and the operator after it, with any signs and parentheses around the operand.
data Link { openers: List<Bool>, leaf: Leaf, closes: u8, blank: Blank, operator: u8 }

// Writes a valid sum. The operators and parentheses fall where they will, with no tree in mind.
fn sum_from(links: [Link]) -> Text {
  var tokens = "", depth = 0
  for link in links {
    blank = link.blank.text
    for is_sign in link.openers.first_items(3) {
      tokens += if is_sign { "-{blank}" } else { "({blank}" }
      if not is_sign { depth += 1 }
    }

    tokens += match link.leaf {
      :number(number) => "{number}"
      :name(name) => name.text
    }

    closes = min(depth, link.closes % 4)
    depth -= closes
    tokens += "{blank})".repeat(closes) + "{blank}{Char("+-*/%"[link.operator % 5])}{blank}"
  }

  tokens + "1" + ")".repeat(depth)
}

test "a long formula is read as the grammar says" (definition: List<Link>, answer: List<Link>) {
  text = "a = 2; A=3 ;a_9 = a - A;\n_zZ\t= -a; y = {sum_from(definition)}; {sum_from(answer)} * y"
  expect model_reading(text) is not none
  check_reading(text)
}
