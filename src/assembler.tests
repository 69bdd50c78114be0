const seven_minus_three: List<Instruction> = [:load(7), :load(3), :binary(:sub)]

test "each instruction is spelled as the listing shows it" {
  expect assemble("load -7, copy 2, rotate, neg") == [:load(-7), :copy(2), :rotate, :negate]
  expect assemble("add, sub, mul, div, rem")
    == [:binary(:add), :binary(:sub), :binary(:mul), :binary(:div), :binary(:rem)]
}

test "any listed program reads back" (first: Instruction, rest: List<Instruction>) {
  program = [first] + rest
  expect assemble(program.map(instruction => "{instruction}").join(", ")) == program
}

test "commas and line breaks separate, and extra blanks and empty items are ignored" {
  gap = each(",", "\n", "\r\n", "\r", " ,\t", ",,", ",\n \t\n")
  expect assemble("load 7{gap}load \t 3{gap}sub") == seven_minus_three
  expect assemble("{gap}load\t7,load 3,sub{gap}") == seven_minus_three
}

test "a number may take all 64 bits, and have a plus sign or leading zeros" {
  expect assemble("load -9223372036854775808, load 9223372036854775807, copy 9223372036854775807")
    == [:load(Int.min_value()), :load(Int.max_value()), :copy(Int.max_value())]
  expect assemble("load +7, load 003, copy -0") == [:load(7), :load(3), :copy(0)]
}

test "load and copy take exactly one decimal integer of 64 bits" {
  number = each(
    "",
    "x",
    "-",
    "- 1",
    "--1",
    "1 2",
    "1.0",
    "0x1",
    "1_000",
    "1;",
    "٣",
    "9223372036854775808",
    "-9223372036854775809",
  )
  expect assemble("load {number}") fails BadInstruction { number: 1, mistake: :bad_number }
  expect assemble("copy {number}") fails BadInstruction { number: 1, mistake: :bad_place }
}

test "no other spelling is taken" {
  item = each("swap", "ADD", "negate", "load7", "load-7", "7", "add;", "load\u{c}7", "\u{a0}")
  expect assemble(item) fails BadInstruction { number: 1, mistake: :unknown_name }
}

test "the other instructions stand alone" {
  expect assemble(each("rotate 1", "neg neg", "add 1 2")) fails BadInstruction {
    number: 1,
    mistake: :extra_words,
  }
}

test "the first bad instruction is reported, and empty items aren't counted" {
  expect assemble("load 7,, load 3, copy -1, swap") fails BadInstruction {
    number: 3,
    mistake: :bad_place,
  }
}

test "a program needs an instruction" {
  expect assemble(each("", " \t", ",", "\n, ,\r\n")) fails NoInstructions {}
}
