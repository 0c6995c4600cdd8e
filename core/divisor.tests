// A multiplier that's slightly off goes wrong first beside a large multiple of the divisor.
fn expect_exact(value: Size, number: Natural) {
  divisor = Divisor(value)
  multiple = number - number % value
  for each_number in [number, multiple, max(multiple - 1, 0)] {
    expect divisor.divide(each_number).quotient == each_number / value
    expect divisor.divide(each_number).remainder == each_number % value
  }
}

test "it agrees with plain division" (value: Size, number: Natural) {
  expect_exact(max(value, 1), number)
}

test "it's exact for the largest numbers, with divisors beside each power of two" {
  for power in 0..=56 {
    for value in max((1 << power) - 3, 1)..=min((1 << power) + 3, 1 << 56) {
      for number in [0, value, 1 << 56, Int.max_value()] { expect_exact(value, number) }
    }
  }
}
