// Arithmetic on the machine's signed 64-bit integers. A result is exact, or else it's a fault.

pub type Operator = add | sub | mul | div | rem

pub type ArithmeticFault = division_by_zero | overflow

// The result in unbounded arithmetic, or none if there isn't one or it doesn't fit in 64 bits.
pub spec fn exact(operator: Operator, left: Int, right: Int) -> Int? {
  if operator is :div | :rem and right == 0 { return none }
  number = match operator {
    :add => left + right
    :sub => left - right
    :mul => left * right
    :div => left / right
    :rem => left % right
  }

  if Int.min_value() <= number <= Int.max_value() { number } else { none }
}

// Division rounds toward zero, so a remainder has the sign of `left`.
pub fn Operator.apply(self, left: Int, right: Int) -> Int fails ArithmeticFault {
  claim if succeeds { exact(self, left, right) == result } else { exact(self, left, right) is none }
  claim (fails :division_by_zero) == (self is :div | :rem and right == 0)

  if self is :div | :rem and right == 0 { fail :division_by_zero }
  number: Int? = match self {
    :add => left.checked_add(right)
    :sub => left.checked_sub(right)
    :mul => left.checked_mul(right)
    :div => left.checked_div(right)
    // The least integer has a remainder by -1, even though its quotient overflows.
    :rem => if right == -1 { 0 } else { left % right }
  }

  number else fail :overflow
}
