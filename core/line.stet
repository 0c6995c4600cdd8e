// One cache line of the index (see index.stet).

must not panic

import masks
import ./grid { cells_per_line, row_size }

pub const grain_bits = 12
const pattern_count = 1024
const patterns: [Pattern; pattern_count] = make_patterns()

type Pattern = u64 where it != 0

// A line keeps each cell as an i16, with this taken off, since vectors compare signed numbers more
// quickly than unsigned ones.
pub const cell_bias = cells_per_line / 2
pub const last_cell = cells_per_line - 1 - cell_bias

// It takes 64 bytes. `cells` has those of its first breaks, in order, and is filled out with
// `last_cell`.
pub data Line { breaks_before: Size, marks: u64, cells: [i16; row_size] }

pub inline fn in_line(cell: Int) -> i16 {
  proved require cell >= 0
  claim result == cell % cells_per_line - cell_bias

  i16.wrap(cell ^ cell_bias)  // Within 16 bits, flipping the top one takes off the bias.
}

// The count of breaks before a cell, if there's none in it or the `reach` cells after it.
pub inline fn Line.count(self, from_cell: Int, reach: Int) -> Int? {
  proved require from_cell >= 0
  claim if result is some(count) {
    is_gap(@cells, count - @breaks_before, from_cell % cells_per_line - cell_bias, reach)
  }

  cell = in_line(from_cell)

  // The two halves overlap, so that each is a whole vector.
  early = masks.bitmask_x16(lane => @cells[lane] < cell)
  late = masks.bitmask_x16(lane => @cells[row_size - 16 + lane] < cell)
  passed = first_clear_lane(early, late)
  if passed < row_size and Int(@cells[passed]) - cell > reach {
    @breaks_before + passed
  } else {
    none
  }
}

// True if the cells from `cell` to `cell + reach` lie between those of `lane` and the one before.
pub spec fn is_gap(cells: [i16; row_size], lane: Int, cell: Int, reach: Int) -> Bool {
  0 <= lane < row_size and (lane == 0 or cells[lane - 1] < cell) and cell + reach < cells[lane]
}

inline fn first_clear_lane(early: u16, late: u16) -> Int {
  claim 0 <= result <= row_size
  claim result == 0
    or has_bit(u64(early), result - 1)
    or has_bit(u64(late), result - 1 - (row_size - 16))

  (~(u32(early) | (u32(late) << (row_size - 16)))).trailing_zeros()
}

pub spec fn grain_of(position: Int) -> Int { position / (1 << (64 - grain_bits)) }

// True if a Bloom filter has all the bits of a grain.
pub spec fn has_grain(marks: u64, grain: Int) -> Bool {
  opaque
  grain >= 0 and patterns[grain % pattern_count] & ~marks == 0
}

pub inline fn Line.has_mark(self, position: u64) -> Bool {
  claim result == has_grain(@marks, grain_of(position))

  pattern(position) & ~@marks == 0
}

pub inline fn Line.mark(edit self, position: u64) {
  claim @breaks_before == old @breaks_before and @cells == old @cells
  claim has_grain(@marks, grain_of(position))
  claim every grain: Int {
    if has_grain(old @marks, grain) { has_grain(@marks, grain) }
  }

  @marks |= pattern(position)
}

inline fn pattern(position: u64) -> u64 {
  patterns[Int(position >> (64 - grain_bits)) % pattern_count]
}

// Each has one bit in each quarter of the word, chosen by a hash of its number.
fn make_patterns() -> [Pattern; pattern_count] {
  var all: [Pattern; pattern_count] = [1; pattern_count]
  for number, edit bits in all {
    product = u64(number + 1) *% 0x9e37_79b9_7f4a_7c15
    hash = (product ^ (product >> 29)) *% 0xbf58_476d_1ce4_e5b9
    bits = bit_in(hash, 0) | bit_in(hash, 1) | bit_in(hash, 2) | bit_in(hash, 3)
  }

  all
}

fn bit_in(hash: u64, quarter: Int) -> Pattern {
  require 0 <= quarter < 4

  u64(1) << (16 * quarter + Int((hash >> (48 + 4 * quarter)) & 15))
}
