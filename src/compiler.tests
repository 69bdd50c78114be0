import ./parser

fn levels(text: Str) -> List<Text> {
  program = compile(parser.parse(text))
  instructions = program.instructions.unpack()
  var lines = List<Text>(), start = 0
  for size in program.level_sizes {
    lines.push(instructions[start..start + size].map(each => "{each}").join(", "))
    start += size
  }

  expect start == instructions.size
  lines
}

test "a formula that shares nothing is read off its tree, deepest level first" {
  expect levels("5") == ["load 5"]
  expect levels("(1 + 2) * (7 - 3)") == ["load 1, load 2, load 7, load 3", "add, sub", "mul"]
  expect levels("1 - -(2 / 3)") == ["load 2, load 3", "div", "load 1, neg", "sub"]
}

test "a shared value is computed once and copied" {
  expect levels("(1 + 2) * (1 + 2)") == ["load 1, load 2", "add", "copy 0, rotate", "mul"]
}

test "a number is only shared if it has a name" {
  expect levels("5 * 5") == ["load 5, load 5", "mul"]
  expect levels("x = 5; x * x") == ["load 5", "copy 0, rotate", "mul"]
}

test "any number is loaded once if it has a name" (number: Int) {
  expect levels("x = {number}; x * x") == ["load {number}", "copy 0, rotate", "mul"]
}

test "a name for a number isn't the same operand as that number" {
  expect levels("x = 5; -x * -(5)") == ["load 5, load 5", "neg, neg", "mul"]
}

test "a value that's needed later rotates through the levels between" {
  expect levels("x = 5; (x + 1) * 2 - x")
    == ["load 5", "copy 0, load 1, rotate", "add, load 2, rotate", "mul, rotate", "sub"]
}

test "shared values can cross" {
  expect levels("a = 7; b = 3; (a - b) * (b - a)")
    == ["load 3, load 7", "copy 1, copy 0, rotate, rotate", "sub, sub", "mul"]
}

test "a definition that isn't used generates nothing" {
  expect levels("x = 5; unused = x / 0; x") == ["load 5"]
}

test "a value that's both negated and used as it is, is computed once" {
  expect levels("x = 1 + 2; -x * x")
    == ["load 1, load 2", "add", "copy 0, rotate", "neg, rotate", "mul"]
}

// ## How often each value is computed

// A named value, or an unnamed number. `form` tells it from others, and `work` has the instruction
// for each load and operation that it takes, under a key that's the same if that work is to be
// shared.
data Value { text: Text, form: Text, work: Map<Text, Text> }

const unnamed_number = Value { text: "9", form: "9", work: Map() }

// Operands are positions in the list of values so far, which starts with the unnamed number.
type Definition = alias(u8) | negation(u8) | difference(u8, u8) | product(u8, u8)

// Returns the right side of a definition, and the value that it gives `name`.
fn define(name: Str, definition: Definition, values: [Value]) -> (Text, Value) {
  (mnemonic, symbol, positions): (Str, Str, List<u8>) = match definition {
    :alias(at) => ("", "", [at])
    :negation(at) => ("neg", "", [at])
    :difference(left, right) => ("sub", " - ", [left, right])
    :product(left, right) => ("mul", " * ", [left, right])
  }

  operands = positions.map(at => values[at % values.size])
  text = operands.map(operand => operand.text).join(symbol)
  if definition is :alias(_) {
    if operands[0] != unnamed_number { return (text, Value { ..operands[0], text: name }) }
    return (text, Value { text: name, form: name, work: Map.of_pairs([("{name}", "load 9")]) })
  }

  form = "({mnemonic} {operands.map(operand => operand.form).join(" ")})"
  var work: Map<Text, Text> = Map.of_pairs([(form, "{mnemonic}")])
  for at, operand in operands {
    if operand == unnamed_number { work["{form} {at}"] = "load 9" }
    for key, instruction in operand.work { work[key] = instruction }
  }

  (if definition is :negation(_) { "-({text})" } else { text }, Value { text: name, form, work })
}

// The formula's answer is its last definition.
fn check_work(definitions: [Definition]) {
  var text = "", values: List<Value> = [unnamed_number]
  for at, definition in definitions {
    (right_side, value) = define("v{at}", definition, values)
    text += "v{at} = {right_side}; "
    values.push(value)
  }

  answer = values[definitions.size]
  text += answer.text
  computed = compile(parser.parse(text)).instructions
    .unpack()
    .filter(instruction => instruction is not :copy(_) | :rotate)
    .map(instruction => "{instruction}")
  expect (text, computed.sorted()) == (text, answer.work.values().sorted())
}

// Checks `start` followed by every sequence of one to `count` definitions that uses one operator.
fn check_continuations(start: [Definition], count: Int) {
  if count == 0 { return }
  var choices = List<Definition>()
  for left in 0..=start.size {
    choices += [:alias(u8(left)), :negation(u8(left))]
    for right in 0..=start.size { choices.push(:difference(u8(left), u8(right))) }
  }

  for definition in choices {
    check_work(start + [definition])
    check_continuations(start + [definition], count - 1)
  }
}

test "in every small formula, what the answer needs is computed once, and nothing else is" {
  check_continuations([], 4)
}

// A form can double in length with each definition.
type Definitions = List<Definition> where 1 <= it.size <= 12

test "what the answer needs is computed once, and nothing else is" (definitions: Definitions) {
  check_work(definitions)
}
