// Slides the numbering of blocks past the slots that have factory defects.
//
// Each slipped slot has a *break*, which is the first block that lies after it. A block's slot is
// its number plus the count of breaks up to it. To save memory, the blocks are cut into equal
// buckets, and a break is stored as its offset in its bucket.

import sorted/numbers
import ./packed_list { PackedList }

const max_mean_bucket_size = 16
const buckets_per_group = 4

// A block's bucket is `block >> shift`. `starts` has how many breaks come before each bucket, and
// then how many there are. The slots are cut into groups that are a few buckets wide, and
// `first_buckets` has the bucket in which each begins.
pub type Slips {
  pub readonly count: Size,
  shift: Int where 0 <= it <= 57,
  bucket_count: Size,
  starts: PackedList,
  offsets: PackedList,
  first_buckets: PackedList,
}

// The slots can be in any order, and repeats count once.
pub fn breaks_of(take slots: List<Int>) -> List<Int> {
  numbers.sort_ints(edit slots)
  slots.dedup()
  for index, edit slot in slots { slot -= index }
  slots
}

pub fn Slips.new(breaks: [Int], slot_count: Size) -> Slips {
  require breaks.is_sorted(), breaks.all(block => 0 <= block <= slot_count - breaks.size)

  // It keeps just the breaks that it's given, and translates both ways around their slots.
  tested claim result.breaks() == breaks
  tested claim every index, block in breaks { result.block_in(block + index) is none }
  tested claim every block in breaks {
    block == slot_count - breaks.size or result.block_in(result.slot_of(block)) == block
  }

  count = breaks.size
  shift = max((slot_count / (count / max_mean_bucket_size + 1)).bit_width() - 1, 0)
  bucket_count = (slot_count >> shift) + 1
  var starts = PackedList(bucket_count + 1, count.bit_width()), passed = 0
  for bucket in 0..bucket_count + 1 {
    while passed < count and breaks[passed] >> shift < bucket { passed += 1 }
    starts.push(passed)
  }

  var offsets = PackedList(count, shift)
  for block in breaks { offsets.push(block & ((1 << shift) - 1)) }

  group_count = bucket_count.ceil_div(buckets_per_group)
  var first_buckets = PackedList(group_count, bucket_count.bit_width()), bucket = 0
  for group in 0..group_count {
    slot = (group * buckets_per_group) << shift
    while ((bucket + 1) << shift) + starts.get(bucket + 1) <= slot { bucket += 1 }
    first_buckets.push(bucket)
  }

  Slips { count, shift, bucket_count, starts, offsets, first_buckets }
}

pub fn Slips.breaks(self) -> List<Int> {
  var bucket = 0
  List.filled_by(@count, index => {
    while @starts.get(bucket + 1) <= index { bucket += 1 }
    (bucket << @shift) + @offsets.get(index)
  })
}

pub fn Slips.slot_of(self, block: Size) -> Int {
  bucket = block >> @shift
  start = @starts.get(bucket)
  size = @starts.get(bucket + 1) - start
  offset = block - (bucket << @shift)
  block + start + size.partition_point(earlier => @offsets.get(start + earlier) <= offset)
}

// Returns none if the slot is slipped.
pub fn Slips.block_in(self, slot: Size) -> Int? {
  bucket = @bucket_with_slot(slot)
  start = @starts.get(bucket)
  size = @starts.get(bucket + 1) - start
  offset = slot - @first_slot(bucket)

  // A slipped slot is moved along from its break by the ones before it.
  passed = size.partition_point(earlier => @offsets.get(start + earlier) + earlier <= offset)
  if passed > 0 and @offsets.get(start + passed - 1) + passed - 1 == offset { return none }
  slot - start - passed
}

// The first block after this one that has a slipped slot just before it, or else `end_block` if
// that comes sooner. `passed` is the count of breaks up to this one.
pub fn Slips.next_break(self, block: Size, passed: Size, end_block: Size) -> Int {
  for bucket in block >> @shift..=(end_block - 1) >> @shift {
    if @starts.get(bucket + 1) > passed {
      return min((bucket << @shift) + @offsets.get(passed), end_block)
    }
  }

  end_block
}

fn Slips.bucket_with_slot(self, slot: Size) -> Int {
  group = (slot >> @shift) / buckets_per_group
  first = @first_buckets.get(group)
  later = min(buckets_per_group, @bucket_count - 1 - first)
  first + later.partition_point(step => @first_slot(first + step + 1) <= slot)
}

fn Slips.first_slot(self, bucket: Size) -> Int { (bucket << @shift) + @starts.get(bucket) }
