// A list of numbers that all have the same number of bits, with no space between them.

must not panic

// Any number of this many bits lies within 8 bytes, wherever it starts.
pub type Width = Int where 0 <= it <= 57

// `numbers` has those that were pushed, and `room` is how many fit.
pub type PackedList {
  bytes: List<u8>,
  pub readonly width: Width,
  mask: Int where it >= 0,
  size: Size,
  pub readonly room: ProofOnly<Size>,
  pub readonly numbers: ProofOnly<List<Int>>,
}
  claim @mask == (1 << @width) - 1
  claim @size == @numbers.size <= @room and (@room * @width) / 8 + 8 <= @bytes.size
  claim every index, number in @numbers { holds(@bytes, index * @width, @width, number) }

// True if the `width` bits from `bit` on are those of `number`.
spec fn holds(bytes: [u8], bit: Int, width: Width, number: Int) -> Bool {
  opaque
  0 <= bit
    and bit / 8 + 8 <= bytes.size
    and field(bytes.load_le64(bit / 8), bit % 8, width) == number
}

spec fn field(word: u64, first_bit: Int, width: Width) -> u64 {
  require 0 <= first_bit < 8

  (word >> first_bit) & ((u64(1) << width) - 1)
}

pub fn PackedList.new(room: Size, width: Width) -> PackedList {
  proved require room <= 1 << 52
  claim result.numbers.is_empty() and result.room == room and result.width == width

  PackedList {
    bytes: List.filled(((room * width) >> 3) + 8, u8(0)),
    width,
    mask: (1 << width) - 1,
    size: 0,
    room: proof_only(room),
    numbers: proof_only([]),
  }
}

pub inline fn PackedList.push(edit self, number: Int) {
  proved require @numbers.size < @room and 0 <= number < 1 << @width
  claim @numbers == old @numbers + [number] and @room == old @room and @width == old @width

  bit = @size * @width
  spec before = @bytes
  write_last(edit @bytes, bit, @width, number)
  prove every index, earlier in @numbers { holds(@bytes, index * @width, @width, earlier) } by {
    earlier_bits_stay(before, @bytes, bit, index * @width, @width, earlier)
  }

  @size += 1
  @numbers = proof_only(@numbers + [number])
}

pub inline fn PackedList.get(self, index: Size) -> Int {
  proved require index < @numbers.size
  claim result == @numbers[index]

  bit = index * @width
  Int((@bytes.load_le64(bit >> 3) >> (bit & 7)) & u64(@mask))
}

// True if two lists have the same bits before `end`.
spec fn agree_before(a: [u8], b: [u8], end: Int) -> Bool {
  a.size == b.size
    and 0 <= end
    and end / 8 < a.size
    and (every at in 0..end / 8 { a[at] == b[at] })
    and field(u64(a[end / 8]), 0, end % 8) == field(u64(b[end / 8]), 0, end % 8)
}

// It may change the bits that come after the number.
inline fn write_last(edit bytes: [u8], bit: Int, width: Width, number: Int) {
  proved require 0 <= bit and bit / 8 + 8 <= bytes.size and 0 <= number < 1 << width
  claim holds(bytes, bit, width, number) and agree_before(old bytes, bytes, bit)

  kept = u64(bytes[bit >> 3]) & ((u64(1) << (bit & 7)) - 1)
  bytes.store_le64(bit >> 3, kept | (u64(number) << (bit & 7)))
}

proof fn earlier_bits_stay(a: [u8], b: [u8], end: Int, bit: Int, width: Width, number: Int) {
  require agree_before(a, b, end), holds(a, bit, width, number), bit + width <= end
  claim holds(b, bit, width, number)

  spec at = bit / 8
  same_field(a.load_le64(at), b.load_le64(at), min(end / 8 - at, 8), end % 8, bit % 8, width)
}

// The words agree in their first `whole` bytes, and in the `extra` bits after those.
proof fn same_field(a: u64, b: u64, whole: Int, extra: Int, first_bit: Int, width: Width) {
  require 0 <= whole <= 8, 0 <= extra < 8, 0 <= first_bit < 8
  require first_bit + width <= 8 * whole + extra
  require every k in 0..8 {
    if k < whole { byte_of(a, k) == byte_of(b, k) }
  }

  require every k in 0..8 {
    if k == whole {
      field(byte_of(a, k), 0, extra) == field(byte_of(b, k), 0, extra)
    }
  }

  claim field(a, first_bit, width) == field(b, first_bit, width) by bits
}
