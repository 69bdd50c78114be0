test "the format, worked by hand" {
  expect encode([:load(7), :copy(2), :rotate, :negate]) == [0x01, 7, 0x02, 2, 0x03, 0x04]
  expect encode([:binary(:add), :binary(:sub), :binary(:mul), :binary(:div), :binary(:rem)])
    == [0x10, 0x11, 0x12, 0x13, 0x14]
}

test "a number takes as few bytes as it can" {
  expect encode([:load(63), :load(-64)]) == [0x01, 0x3f, 0x01, 0x40]
  expect encode([:load(64), :copy(300)]) == [0x01, 0xc0, 0x00, 0x02, 0xac, 0x02]
  expect encode([:load(each(Int.min_value(), Int.max_value()))]).size == 11
}

test "a copy's place may be any 64-bit number that isn't negative" {
  farthest = Instruction.copy(Int.max_value())
  expect decode(encode([farthest])) == [farthest]
}

test "decoding undoes encoding" (program: List<Instruction>) {
  expect decode(encode(program)) == program
}

test "bytes that aren't a program are refused" {
  expect decode([each(0x00, 0x05, 0x0f, 0x15)]) fails InvalidInstruction {}
  expect decode([0x02, 0x7f]) fails InvalidInstruction {}
  expect decode([0x01, 0x80]) fails cursor.Error { kind: :truncated, .. }
}
