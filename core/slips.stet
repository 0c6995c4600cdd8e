// Slides the numbering of blocks past the slots that have factory defects.
//
// Each slipped slot has a *break*, which is the first block that lies after it. A block's slot is
// its number plus the count of breaks up to it, and the breaks are stored so that counting them
// touches as little memory as it can:
// - The blocks are cut into equal *buckets*, with 12 to 24 breaks in each if they're spread out.
// - A bucket is cut into 256 *cells*, and one byte of `cells` says which a break is in.
// - The rest of a break's bits are in `low_parts`. They're only read for a block in the same cell.

import hint
import masks
import sorted/numbers
import ./packed_list { PackedList }

const cell_bits = 8
const cells_per_bucket = 1 << cell_bits
const max_mean_bucket_size = 24

// A bucket with no more breaks than this is searched all at once, with vector instructions.
const row_size = 32

// An entry of the directory has where a bucket's breaks start, followed by this many bits for how
// many it has. Their largest number stands for any that's larger.
const size_bits = 6
const max_stored_size = (1 << size_bits) - 1

type LowBits = Int where 0 <= it <= 48

pub type Slips {
  pub readonly count: Size,
  low_bits: LowBits,
  bucket_count: Size,
  directory: Directory,
  cells: List<u8>,
  low_parts: PackedList,
}

// Its entries take whole bytes, which are quicker to read than a PackedList's. The last one follows
// the last bucket.
type Directory {
  bytes: List<u8>,
  entry_size: Int where 1 <= it <= 8,
  mask: Int where 0 <= it < 1 << 62,
}

data Bucket { start: Int where 0 <= it < 1 << 56, size: Int where 0 <= it <= max_stored_size }

// Blocks that lie in consecutive slots.
pub data Stretch { slot: Int, count: Int }

// The slots can be in any order, and repeats count once.
pub fn Slips.new(take slots: List<Int>, slot_count: Size) -> Slips {
  numbers.sort_ints(edit slots)
  slots.dedup()
  for index, edit slot in slots { slot -= index }
  breaks = slots
  count = breaks.size

  widest_bucket = slot_count / (count / max_mean_bucket_size + 1)
  low_bits = max(widest_bucket.bit_width() - 1 - cell_bits, 0)
  bucket_count = (slot_count >> (low_bits + cell_bits)) + 1
  var cells = List.filled(count + row_size + 1, u8(0))
  for index, block in breaks { cells[index] = u8.wrap(block >> low_bits) }
  Slips {
    count,
    low_bits,
    bucket_count,
    directory: Directory(breaks, bucket_count, low_bits + cell_bits),
    cells,
    low_parts: PackedList(count, low_bits, index => breaks[index] & ((1 << low_bits) - 1)),
  }
}

fn Directory.new(breaks: [Int], bucket_count: Size, shift: Int) -> Directory {
  bits = breaks.size.bit_width() + size_bits
  entry_size = bits.ceil_div(8)
  var bytes = List.filled(bucket_count * entry_size + 8, u8(0)), start = 0
  for bucket in 0..=bucket_count {
    var end = start
    while end < breaks.size and breaks[end] >> shift == bucket { end += 1 }
    bytes.store_le64(
      bucket * entry_size,
      u64((start << size_bits) | min(end - start, max_stored_size)),
    )
    start = end
  }

  Directory { bytes, entry_size, mask: (1 << bits) - 1 }
}

inline fn Directory.get(self, number: Size) -> Bucket {
  entry = Int(@bytes.load_le64(number * @entry_size) & u64(@mask))
  Bucket { start: entry >> size_bits, size: entry & max_stored_size }
}

pub inline fn Slips.slot_of(self, block: Size) -> Int {
  block + (@quick_count(block, block) else @count_up_to(block))
}

// Returns none if the slot is slipped.
pub inline fn Slips.block_in(self, slot: Size) -> Int? {
  // The block is a little less than the slot, by about the count for a block of the slot's number.
  guess = max(slot - @directory.get(@bucket_of(slot)).start, 0)
  number = @bucket_of(guess)
  bucket = @directory.get(number)

  // If it's in that bucket then it's in this range, and one count may hold for all of that.
  last = slot - bucket.start
  if @count_in_row(number, bucket, last - bucket.size, last) is some(count) { return slot - count }
  @search_for_block(slot, number)
}

// The count of breaks up to each of the blocks from `first` to `last`. Returns none if that varies,
// or isn't quick to tell.
pub inline fn Slips.quick_count(self, first: Size, last: Size) -> Int? {
  number = @bucket_of(first)
  @count_in_row(number, @directory.get(number), first, last)
}

// The blocks from `block` on that lie in consecutive slots, stopping before `end_block`.
pub fn Slips.stretch(self, block: Size, end_block: Size) -> Stretch {
  if @quick_count(block, end_block - 1) is some(passed) {
    return Stretch { slot: block + passed, count: end_block - block }
  }

  passed = @count_up_to(block)
  var end = end_block
  for number in @bucket_of(block)..=@bucket_of(end_block - 1) {
    if @directory.get(number + 1).start > passed {
      end = min(@first_block(number) + @offset(passed), end_block)
      break
    }
  }

  Stretch { slot: block + passed, count: end - block }
}

inline fn Slips.count_in_row(self, number: Size, bucket: Bucket, first: Int, last: Int) -> Int? {
  first_cell = (first >> @low_bits) - (number << cell_bits)
  last_cell = (last >> @low_bits) - (number << cell_bits)
  if bucket.size > row_size or first_cell < 0 or last_cell >= cells_per_bucket { return none }

  row = @cells[bucket.start..bucket.start + row_size + 1]
  cell = u8(first_cell)
  later = u64(masks.bitmask_x32(lane => row[lane] >= cell)) | (u64(1) << bucket.size)
  passed = later.trailing_zeros()

  // If the bucket has no later break, this byte is another's. Then it can only cause a false alarm.
  if row[passed] -% cell <= u8(last_cell - first_cell) { none } else { bucket.start + passed }
}

fn Slips.count_up_to(self, block: Size) -> Int {
  hint.no_inline()
  number = @bucket_of(block)
  @search_bucket(number, block - @first_block(number), slope: 0)
}

fn Slips.search_for_block(self, slot: Size, likely_bucket: Size) -> Int? {
  hint.no_inline()
  number = if @first_slot(likely_bucket) <= slot < @first_slot(likely_bucket + 1) {
    likely_bucket
  } else {
    @bucket_count.partition_point(other => @first_slot(other) <= slot) - 1
  }

  offset = slot - @first_slot(number)
  passed = @search_bucket(number, offset, slope: 1)
  earlier = passed - 1 - @directory.get(number).start
  if earlier >= 0 and @offset(passed - 1) + earlier == offset { none } else { slot - passed }
}

// Counts the breaks up to `offset` in a bucket, and all those before it. With a slope of 1, each is
// moved along by the ones before it, which gives the offset of its slipped slot.
inline fn Slips.search_bucket(self, number: Size, offset: Int, slope: Int) -> Int {
  start = @directory.get(number).start
  size = @directory.get(number + 1).start - start

  // Neither is likely to be in the cache, and so they're fetched together.
  guess = start + size * min(offset >> @low_bits, cells_per_bucket) / cells_per_bucket
  @cells.prefetch(guess)
  @low_parts.prefetch(guess)
  start + size.partition_point(earlier => {
    limit = offset - slope * earlier
    cell = Int(@cells[start + earlier])
    if cell == limit >> @low_bits {
      @offset(start + earlier) <= limit
    } else {
      cell < limit >> @low_bits
    }
  })
}

inline fn Slips.bucket_of(self, block: Size) -> Size { (block >> @low_bits) >> cell_bits }

fn Slips.first_block(self, bucket: Size) -> Int { bucket << (@low_bits + cell_bits) }

fn Slips.first_slot(self, bucket: Size) -> Int {
  @first_block(bucket) + @directory.get(bucket).start
}

// How far a break is from the start of its bucket.
fn Slips.offset(self, index: Size) -> Int {
  (Int(@cells[index]) << @low_bits) + @low_parts.get(index)
}
