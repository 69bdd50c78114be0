fn prefix_form(formula: Formula, id: NodeId) -> Text {
  match formula.nodes[id] {
    :number(number) | :named_number(number) => "{number}"
    :negate(operand) => "(neg {prefix_form(formula, operand)})"
    :binary(operator, left, right) =>
      "({operator.name} {prefix_form(formula, left)} {prefix_form(formula, right)})"
  }
}

fn reading(text: Str) -> Text {
  formula = parse(text) catch e { return "{e.column}: {e.message}" }
  prefix_form(formula, formula.root)
}

test "operators have the usual precedence, and group from the left" {
  expect reading("1 + 2 * 3") == "(add 1 (mul 2 3))"
  expect reading("1 * 2 - 3 / 4") == "(sub (mul 1 2) (div 3 4))"
  expect reading("1-2-3+4") == "(add (sub (sub 1 2) 3) 4)"
  expect reading("8 / 4 % 3 * 2") == "(mul (rem (div 8 4) 3) 2)"
  expect reading(" ( 1 + 2 )\t* ((3)) ") == "(mul (add 1 2) 3)"
}

test "a minus sign binds tightest" {
  expect reading("-(1) * 2") == "(mul (neg 1) 2)"
  expect reading("1 -2") == "(sub 1 2)"
  expect reading("1---2") == "(sub 1 (neg -2))"
  expect reading("-9223372036854775808") == "-9223372036854775808"
}

test "a name stands for its definition" {
  expect reading("a = 1 + 2; b_2 = a; 3 * b_2") == "(mul 3 (add 1 2))"
}

test "a repeated operation has one node, unless its operands are swapped" {
  expect parse("(1 - 2) * (1 - 2)").nodes.count(node => node is :binary(:sub, _, _)) == 1
  expect parse("(1 - 2) * (2 - 1)").nodes.count(node => node is :binary(:sub, _, _)) == 2
}

test "a mistake is reported with its column" {
  expect reading("") == "1: expected a number, a name or ("
  expect reading("1 + é") == "5: expected a number, a name or ("
  expect reading("(1 + 2") == "7: expected an operator or )"
  expect reading("1 + 2)") == "6: expected an operator or the end of the formula"
  expect reading("2x = 1; 3") == "2: expected an operator or the end of the formula"
  expect reading("x = 1") == "6: expected an operator, or ; and a formula"
  expect reading("x = x; 1") == "5: x isn't defined"
  expect reading("x = 1; x = 2; x") == "8: x is already defined"
  expect reading("1 + 9223372036854775808") == "5: this number doesn't fit in 64 bits"
}

fn is_read_or_refused(text: Str) -> Bool {
  _ = parse(text) catch e { return 1 <= e.column <= text.char_count() + 1 }
  true
}

test "any text is read, or refused at one of its columns" (text: Text) {
  expect is_read_or_refused(text)
}

test "a damaged formula is read, or refused at one of its columns" {
  text = "x = -(1 + 2); x * 3"
  at = each(0..19)
  expect is_read_or_refused(
    text[..at] + each("", "(", ")", "-", ";", "=", "x", "9") + text[at + 1..]
  )
}
