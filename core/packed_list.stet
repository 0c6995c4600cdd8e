// A list of numbers that all have the same number of bits, with no space between them.

// Any number of this many bits lies within 8 bytes, wherever it starts.
pub type Width = Int where 0 <= it <= 57

pub type PackedList { bytes: List<u8>, width: Width, mask: Int where it >= 0 }

// Calls `number` for each index below `size`, in order.
pub fn PackedList.new(size: Size, width: Width, number: fn(Int) -> Int) -> PackedList {
  mask = (1 << width) - 1
  var bytes = List.filled(((size * width) >> 3) + 8, u8(0)), pending = u64(0)
  for index in 0..size {
    bit = index * width
    next = number(index)
    if not (0 <= next <= mask) { panic("a number is too wide for its list") }
    pending |= u64(next) << (bit & 7)
    bytes.store_le64(bit >> 3, pending)
    whole_bytes = ((bit & 7) + width) >> 3
    pending = (pending >> (4 * whole_bytes)) >> (4 * whole_bytes)
  }

  PackedList { bytes, width, mask }
}

pub inline fn PackedList.get(self, index: Size) -> Int {
  bit = index * @width
  Int((@bytes.load_le64(bit >> 3) >> (bit & 7)) & u64(@mask))
}

pub inline fn PackedList.prefetch(self, index: Size) { @bytes.prefetch((index * @width) >> 3) }
