import ./parser

fn levels(text: Str) -> List<Text> {
  program = compile(parser.parse(text))
  var lines = List<Text>(), start = 0
  for size in program.level_sizes {
    lines.push(program.instructions[start..start + size].map(each => "{each}").join(", "))
    start += size
  }

  expect start == program.instructions.size
  lines
}

test "a formula that shares nothing is read off its tree, deepest level first" {
  expect levels("5") == ["load 5"]
  expect levels("(1 + 2) * (7 - 3)") == ["load 1, load 2, load 7, load 3", "add, sub", "mul"]
  expect levels("1 - -(2 / 3)") == ["load 2, load 3", "div", "load 1, neg", "sub"]
}

test "a shared value is computed once and copied" {
  expect levels("(1 + 2) * (1 + 2)") == ["load 1, load 2", "add", "copy 0, rotate", "mul"]
}

test "a number is only shared if it has a name" {
  expect levels("5 * 5") == ["load 5, load 5", "mul"]
  expect levels("x = 5; x * x") == ["load 5", "copy 0, rotate", "mul"]
}

test "a value that's needed later rotates through the levels between" {
  expect levels("x = 5; (x + 1) * 2 - x")
    == ["load 5", "copy 0, load 1, rotate", "add, load 2, rotate", "mul, rotate", "sub"]
}

test "shared values can cross" {
  expect levels("a = 7; b = 3; (a - b) * (b - a)")
    == ["load 3, load 7", "copy 1, copy 0, rotate, rotate", "sub, sub", "mul"]
}

test "a definition that isn't used generates nothing" {
  expect levels("x = 5; unused = x / 0; x") == ["load 5"]
}
