const least = Int.min_value()
const greatest = Int.max_value()

test "operands keep their order" {
  expect Operator.all.map(operator => operator.apply(7, 3)) == [10, 4, 21, 2, 1]
  expect Operator.all.map(operator => operator.apply(3, 7)) == [10, -4, 21, 0, 3]
}

test "division rounds toward zero" {
  expect Operator.div.apply(-7, 2) == -3 and Operator.rem.apply(-7, 2) == -1
  expect Operator.div.apply(7, -2) == -3 and Operator.rem.apply(7, -2) == 1
}

test "division by zero is a fault" {
  expect each(Operator.div, Operator.rem).apply(each(0, 1), 0) fails :division_by_zero
}

test "nothing wraps at the ends of the range" {
  expect Operator.add.apply(greatest - 1, 1) == greatest
  expect Operator.add.apply(greatest, 1) fails :overflow
  expect Operator.sub.apply(0, least) fails :overflow
  expect Operator.mul.apply(1 << 32, 1 << 31) fails :overflow
  expect Operator.div.apply(least, -1) fails :overflow
  expect Operator.rem.apply(least, -1) == 0
}
