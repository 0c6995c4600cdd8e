// Division by a number that's known ahead of time, done as a multiplication. Finding a block takes
// three divisions in a row, and each of the processor's own takes several times as long.

import hint

pub type Natural = Int where it >= 0

pub data Division { quotient: Natural, remainder: Size }

// The reciprocal is just under 2^64 / value.
pub type Divisor { pub readonly value: Size where it > 0, reciprocal: u64 }
  claim 0 < (1 << 64) - @reciprocal * @value <= @value

pub fn Divisor.new(value: Size) -> Divisor {
  require value > 0
  claim result.value == value

  Divisor { value, reciprocal: u64.max_value() / u64(value) }
}

pub inline fn Divisor.divide(self, number: Natural) -> Division {
  claim result.quotient == number / @value and result.remainder == number % @value

  // This is exact unless `number * value` is over 2^64, and then it's sometimes 1 too small.
  quotient = Int((u64(number) + 1).mul_high(@reciprocal))
  remainder = number - quotient * @value
  if 0 <= remainder < @value { return Division { quotient, remainder } }
  hint.cold_path()
  Division { quotient: quotient + 1, remainder: remainder - @value }
}
