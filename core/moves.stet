// The blocks that have moved, and the spares that hold them.
//
// Almost no block has moved, so a Bloom filter that's small enough to stay in the cache answers
// most questions. Each of its words covers a stretch of blocks, which is cut into 1,024 *grains*. A
// moved block sets its grain's pattern of bits in that word.

import hint
import ./packed_map { Entry, PackedMap }

const grain_bits = 10
const patterns: [u64; 1 << grain_bits] = make_patterns()

// The filter doubles when it has more marked grains than this for each word.
const max_marks_per_word = 5

// A longer range than this many grains is looked up in the map.
const max_grains_tried = 16

type Shift = Int where 0 <= it < 64

pub type Moves { spares: PackedMap, block_count: Size, filter: Filter }

type Filter { words: List<u64>, word_shift: Shift, grain_shift: Shift, mark_count: Size = 0 }

pub fn Moves.new(block_count: Size, spare_count: Size) -> Moves {
  filter = Filter(block_count, block_count.bit_width())
  Moves { spares: PackedMap(block_count, spare_count), block_count, filter }
}

pub fn Moves.set(edit self, block: Size, spare: Size) {
  @spares.put(block, spare)
  @filter.mark(block)
  if @filter.mark_count > max_marks_per_word * @filter.words.size {
    var larger = Filter(@block_count, @filter.word_shift - 1)
    @spares.each_key(moved => larger.mark(moved))
    @filter = larger
  }
}

pub inline fn Moves.spare_of(self, block: Size) -> Int? {
  if @filter.may_have(block) { @look_up(block) } else { none }
}

fn Moves.look_up(self, block: Size) -> Int? {
  hint.no_inline()
  @spares.get(block)
}

// True if it's quick to tell that none of the blocks from `first` to `last` has moved.
pub inline fn Moves.is_surely_clear(self, first: Size, last: Size) -> Bool {
  (last - first) >> @filter.grain_shift == 0
    and not @filter.may_have(first)
    and not @filter.may_have(last)
}

// The first block in `from..end` that has moved, and its spare.
pub fn Moves.first_in(self, from: Size, end: Size) -> Entry? {
  if @filter.may_have_any(from, end - 1) { @spares.first_in(from, end) } else { none }
}

fn Filter.new(block_count: Size, word_shift: Shift) -> Filter {
  words = List.filled((block_count >> word_shift) + 1, u64(0))
  Filter { words, word_shift, grain_shift: max(word_shift - grain_bits, 0) }
}

fn Filter.mark(edit self, block: Size) {
  @mark_count += Int(not @may_have(block))
  @words[block >> @word_shift] |= @pattern(block)
}

inline fn Filter.may_have(self, block: Size) -> Bool {
  @pattern(block) & ~@words[block >> @word_shift] == 0
}

fn Filter.may_have_any(self, first: Size, last: Size) -> Bool {
  first_grain = first >> @grain_shift
  grain_count = (last >> @grain_shift) - first_grain + 1
  grain_count > max_grains_tried
    or grain_count.any_below(index => @may_have((first_grain + index) << @grain_shift))
}

inline fn Filter.pattern(self, block: Size) -> u64 {
  patterns[(block >> @grain_shift) & (patterns.size - 1)]
}

// Each has one bit in each quarter of the word, chosen by a hash of the grain's number.
fn make_patterns() -> [u64; 1 << grain_bits] {
  var all = [u64(0); 1 << grain_bits]
  for grain, edit pattern in all {
    product = u64(grain + 1) *% 0x9e37_79b9_7f4a_7c15
    hash = (product ^ (product >> 29)) *% 0xbf58_476d_1ce4_e5b9
    for quarter in 0..4 {
      pattern |= u64(1) << (16 * quarter + Int((hash >> (48 + 4 * quarter)) & 15))
    }
  }

  all
}
