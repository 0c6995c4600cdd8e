// Slides the numbering of blocks past the slots that have factory defects.
//
// Each slipped slot has a *break*, which is the first block that lies after it. A block's slot is
// its number plus the count of breaks up to it. To save memory, the blocks are cut into equal
// buckets, and a break is stored as its offset in its bucket.

import sorted/numbers
import ./packed_list { PackedList }

const max_mean_bucket_size = 16

// A block's bucket is `block >> shift`. `starts` has how many breaks come before each bucket, and
// then how many there are.
pub type Slips {
  pub readonly count: Size,
  shift: Int where 0 <= it <= 57,
  bucket_count: Size,
  starts: PackedList,
  offsets: PackedList,
}

// The slots can be in any order, and repeats count once.
pub fn breaks_of(take slots: List<Int>) -> List<Int> {
  numbers.sort_ints(edit slots)
  slots.dedup()
  for index, edit slot in slots { slot -= index }
  slots
}

pub fn Slips.new(breaks: [Int], slot_count: Size) -> Slips {
  count = breaks.size
  shift = max((slot_count / (count / max_mean_bucket_size + 1)).bit_width() - 1, 0)
  bucket_count = (slot_count >> shift) + 1
  var passed = 0
  starts = PackedList(bucket_count + 1, count.bit_width(), bucket => {
    while passed < count and breaks[passed] >> shift < bucket { passed += 1 }
    passed
  })

  offsets = PackedList(count, shift, index => breaks[index] & ((1 << shift) - 1))
  Slips { count, shift, bucket_count, starts, offsets }
}

pub fn Slips.breaks(self) -> List<Int> {
  var bucket = 0
  List.filled_by(@count, index => {
    while @starts.get(bucket + 1) <= index { bucket += 1 }
    (bucket << @shift) + @offsets.get(index)
  })
}

pub fn Slips.slot_of(self, block: Size) -> Int {
  bucket = block >> @shift
  start = @starts.get(bucket)
  size = @starts.get(bucket + 1) - start
  offset = block - (bucket << @shift)
  block + start + size.partition_point(earlier => @offsets.get(start + earlier) <= offset)
}

// Returns none if the slot is slipped.
pub fn Slips.block_in(self, slot: Size) -> Int? {
  bucket = @bucket_with_slot(slot)
  start = @starts.get(bucket)
  size = @starts.get(bucket + 1) - start
  offset = slot - @first_slot(bucket)

  // A slipped slot is moved along from its break by the ones before it.
  passed = size.partition_point(earlier => @offsets.get(start + earlier) + earlier <= offset)
  if passed > 0 and @offsets.get(start + passed - 1) + passed - 1 == offset { return none }
  slot - start - passed
}

// The first block after this one that has a slipped slot just before it, or else `end_block` if
// that comes sooner. `passed` is the count of breaks up to this one.
pub fn Slips.next_break(self, block: Size, passed: Size, end_block: Size) -> Int {
  for bucket in block >> @shift..=(end_block - 1) >> @shift {
    if @starts.get(bucket + 1) > passed {
      return min((bucket << @shift) + @offsets.get(passed), end_block)
    }
  }

  end_block
}

fn Slips.bucket_with_slot(self, slot: Size) -> Int {
  // The block is less than the slot by about the count of breaks before a block of that number.
  guess = max(slot - @starts.get(slot >> @shift), 0) >> @shift
  if @first_slot(guess) <= slot < @first_slot(guess + 1) { return guess }
  @bucket_count.partition_point(bucket => @first_slot(bucket) <= slot) - 1
}

fn Slips.first_slot(self, bucket: Size) -> Int { (bucket << @shift) + @starts.get(bucket) }
