// Division by a number that's known ahead of time, done as a multiplication. Finding a block takes
// three divisions in a row, and each of the processor's own takes several times as long.

pub type Natural = Int where it >= 0

// The multiplier is 2^(63 + shift) / value, rounded up. The error is too small to change the
// quotient of any number below 2^63 (Granlund and Montgomery, 1994).
pub type Divisor { pub readonly value: Size, multiplier: u64, shift: Int where 0 <= it <= 56 }
  claim 0 < @value <= 1 << @shift
  claim 0 <= @multiplier * @value - (1 << (63 + @shift)) < @value

pub fn Divisor.new(value: Size) -> Divisor {
  require value > 0
  claim result.value == value

  shift = u64(value - 1).bit_width()
  multiplier = ((i128(1) << (63 + shift)) + value - 1) / value
  Divisor { value, multiplier: u64(multiplier), shift }
}

pub fn Divisor.quotient(self, number: Natural) -> Int {
  claim result == number / @value

  proof error_is_too_small(number, @value, @multiplier, 1 << (63 + @shift))
  Int(@multiplier.mul_high(u64(number) * 2) >> @shift)
}

pub fn Divisor.remainder(self, number: Natural) -> Int {
  claim result == number % @value

  number - @quotient(number) * @value
}

proof fn error_is_too_small(number: Int, value: Int, multiplier: Int, scale: Int) {
  require number >= 0, value > 0, number * value < scale
  require 0 <= multiplier * value - scale < value
  claim number * multiplier / scale == number / value

  prove 0 <= number * (multiplier * value - scale) < scale
}
