// What a formula's text means, with a function for each rule of the grammar. It's only for claims.
// Each `read_` or `continue_` function takes text with no blanks at its start, and returns none if
// that text breaks its rule.
import ./arithmetic { Operator }
import ./formula { Expression }

// What each name stands for.
pub spec data Scope { meanings: SpecMap<List<u8>, Expression> }

// What a rule has read, and the text that comes after that.
pub spec data Reading { expression: Expression, rest: [u8] }

pub spec fn meaning_of(text: [u8]) -> Expression? {
  read_formula(Scope { meanings: SpecMap() }, after(text, 0))
}

// formula = { name "=" sum ";" } sum
pub spec fn read_formula(scope: Scope, text: [u8]) -> Expression? {
  decreases text.size

  if not is_definition(text) {
    answer = try read_sum(scope, text)
    return if answer.rest.is_empty() { answer.expression } else { none }
  }

  name = text[..word_size(text)]
  definition = try read_sum(scope, after(after(text, name.size), 1))
  if scope.meanings.has(name) or definition.rest.first() != ';' { return none }
  read_formula(
    Scope { meanings: scope.meanings.with_entry(name, definition.expression) },
    after(definition.rest, 1),
  )
}

pub spec fn is_definition(text: [u8]) -> Bool {
  word_size(text) > 0 and not text[0].is_digit() and after(text, word_size(text)).first() == '='
}

// sum = product { ("+" | "-") product }
pub spec fn read_sum(scope: Scope, text: [u8]) -> Reading? {
  decreases (text.size, 2)
  claim if result is some(sum) { sum.rest.size <= text.size }

  first = try read_product(scope, text)
  continue_sum(scope, first.expression, first.rest)
}

pub spec fn continue_sum(scope: Scope, left: Expression, text: [u8]) -> Reading? {
  decreases (text.size, 0)
  claim if result is some(sum) { sum.rest.size <= text.size }

  operator = sum_operator(text) else return Reading { expression: left, rest: text }
  right = try read_product(scope, after(text, 1))
  continue_sum(scope, :binary(operator, left, right.expression), right.rest)
}

// product = operand { ("*" | "/" | "%") operand }
pub spec fn read_product(scope: Scope, text: [u8]) -> Reading? {
  decreases (text.size, 1)
  claim if result is some(product) { product.rest.size <= text.size }

  first = try read_operand(scope, text)
  continue_product(scope, first.expression, first.rest)
}

pub spec fn continue_product(scope: Scope, left: Expression, text: [u8]) -> Reading? {
  decreases (text.size, 0)
  claim if result is some(product) {
    product.rest.size <= text.size and product_operator(product.rest) is none
  }

  operator = product_operator(text) else return Reading { expression: left, rest: text }
  right = try read_operand(scope, after(text, 1))
  continue_product(scope, :binary(operator, left, right.expression), right.rest)
}

// operand = number | name | "-" operand | "(" sum ")"
pub spec fn read_operand(scope: Scope, text: [u8]) -> Reading? {
  decreases (text.size, 0)
  claim if result is some(operand) { operand.rest.size <= text.size }

  first = try text.first()
  if number_size(text) > 0 {
    number = try parsed_int(text[..number_size(text)])
    if not Int.min_value() <= number <= Int.max_value() { return none }
    Reading { expression: :number(number), rest: after(text, number_size(text)) }
  } else if first == '-' {
    inner = try read_operand(scope, after(text, 1))
    Reading { expression: :negate(inner.expression), rest: inner.rest }
  } else if first == '(' {
    close(try read_sum(scope, after(text, 1)))
  } else {
    if word_size(text) == 0 { return none }
    expression = try scope.meanings.get(text[..word_size(text)])
    Reading { expression, rest: after(text, word_size(text)) }
  }
}

pub spec fn close(inner: Reading) -> Reading? {
  if inner.rest.first() != ')' { return none }
  Reading { expression: inner.expression, rest: after(inner.rest, 1) }
}

pub spec fn sum_operator(text: [u8]) -> Operator? {
  match try text.first() {
    '+' => :add
    '-' => :sub
    else => none
  }
}

pub spec fn product_operator(text: [u8]) -> Operator? {
  match try text.first() {
    '*' => :mul
    '/' => :div
    '%' => :rem
    else => none
  }
}

// A number is digits, and any minus sign that's right before them.
pub spec fn number_size(text: [u8]) -> Int {
  claim 0 <= result <= text.size

  sign = if text.first() == '-' { 1 } else { 0 }
  digits = text[sign..].find_where(byte => not byte.is_digit()) else (text.size - sign)
  if digits == 0 { 0 } else { sign + digits }
}

pub spec fn word_size(text: [u8]) -> Int {
  claim 0 <= result <= text.size

  text.find_where(byte => not (byte.is_letter() or byte.is_digit() or byte == '_')) else text.size
}

// The text after a token of this size, and the blanks that follow it.
pub spec fn after(text: [u8], size: Int) -> [u8] {
  claim result.size <= max(text.size - size, 0)

  if not 0 <= size <= text.size { return [] }
  rest = text[size..]
  rest[rest.find_where(byte => not byte.is_space()) else rest.size..]
}
