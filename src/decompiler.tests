import ./assembler

fn computes(program: Str) -> Text? { decompile(assembler.assemble(program)) }

test "stack order computes something else than queue order" {
  expect computes("load 7, load 3, sub, load 2, load 1, add, mul") == "1 * ((7 - 3) + 2)"
  expect computes("load 7, load 3, load 2, load 1, sub, add, mul") == "(7 - 3) * (2 + 1)"
}

test "each operator has its symbol, with its operands in order" {
  (name, symbol) = each(("add", "+"), ("sub", "-"), ("mul", "*"), ("div", "/"), ("rem", "%"))
  expect computes("load 7, load -3, {name}") == "7 {symbol} -3"
}

test "an operation that's an operand has parentheses, whatever the precedence" {
  expect computes("load 1, load 2, mul, load -3, add") == "(1 * 2) + -3"
}

test "a load is its number, and neg has just its own parentheses" {
  expect computes("load -5") == "-5"
  expect computes("load -5, neg, neg") == "-(-(-5))"
  expect computes("load 1, load 0, div, neg") == "-(1 / 0)"
  expect computes("load 1, load 2, neg, neg, sub") == "-(1) - -(2)"
}

test "a value that's copied is defined once, even if it's a number" {
  expect computes("load 7, load 3, sub, load 1, copy 0, add, mul") == "t1 = 7 - 3; t1 * (t1 + 1)"
  expect computes("load 5, copy 0, mul") == "t1 = 5; t1 * t1"
}

test "names follow the order in which values are made, and not copied" {
  expect computes("load 7, load 3, copy 1, copy 0, sub, div, mul")
    == "t1 = 7; t2 = 3; (t1 - t2) * (t2 / t1)"
}

test "a definition uses earlier names" {
  expect computes("load 2, copy 0, mul, copy 0, mul") == "t1 = 2; t2 = t1 * t1; t2 * t2"
}

test "a copy of a copy is the same value" {
  expect computes("load 5, copy 0, copy 1, add, sub") == "t1 = 5; t1 - (t1 + t1)"
}

test "rotations don't show" {
  expect computes("load 7, load 3, rotate, sub, rotate") == "3 - 7"
}

test "equal values that were made separately are each written out" {
  expect computes("load 1, load 2, load 1, load 2, add, add, mul") == "(1 + 2) * (1 + 2)"
  expect computes("load 5, load 5, copy 1, add, mul") == "t1 = 5; t1 * (5 + t1)"
}

test "a program that lacks an operand or leaves several values has no formula" {
  expect computes(each("neg", "load 1, add", "load 1, copy 1, add", "load 1, load 2")) is none
}
