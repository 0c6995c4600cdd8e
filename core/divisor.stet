// Division by a number that's known ahead of time, done as a multiplication. Finding a block takes
// three divisions in a row, and each of the processor's own takes several times as long.

must not panic

pub type Natural = Int where it >= 0

pub data Division { quotient: Natural, remainder: Size }

// The reciprocal is just under 2^64 / value.
pub type Divisor { pub readonly value: Size where it > 0, reciprocal: u64 }
  claim 0 < (1 << 64) - @reciprocal * @value <= @value

pub fn Divisor.new(value: Size) -> Divisor {
  require value > 0
  claim result.value == value

  Divisor { value, reciprocal: u64.max_value() / u64(value) }
}

pub inline fn Divisor.divide(self, number: Natural) -> Division {
  claim result.quotient == number / @value and result.remainder == number % @value

  // The reciprocal is only precise enough while `number * value` is under 2^64.
  if u64(number) >= @reciprocal {
    return Division { quotient: number / @value, remainder: number % @value }
  }

  // The product's high half is the quotient, and its low half is the fraction that's left over
  // (Lemire, Kaser and Kurz, 2019).
  next = u64(number) + 1
  fraction = next *% @reciprocal
  proof halves_are_exact(number, @value, @reciprocal)
  Division {
    quotient: Int(next.mul_high(@reciprocal)),
    remainder: Int(fraction.mul_high(u64(@value))),
  }
}

proof fn halves_are_exact(number: Int, value: Int, reciprocal: Int) {
  require 0 <= number < reciprocal, value > 0, 0 < (1 << 64) - reciprocal * value <= value

  spec product = (number + 1) * reciprocal
  claim product / (1 << 64) == number / value
  claim product % (1 << 64) * value / (1 << 64) == number % value

  spec error = (number + 1) * ((1 << 64) - reciprocal * value)
  prove 0 < error <= reciprocal * value
  spec fraction = product - number / value * (1 << 64)
  prove fraction * value == (number % value + 1) * (1 << 64) - error
}
