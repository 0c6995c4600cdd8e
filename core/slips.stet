// Keeps a disk's breaks (see breaks.stet), and translates between blocks and their homes.
//
// To save memory, the blocks are cut into equal buckets, and a break is stored as its offset in its
// bucket.

must not panic

import ./breaks as slipping { are_breaks, home, is_slipped, passed }
import ./geometry { max_sectors }
import ./packed_list { PackedList }

const max_mean_bucket_size = 16
const buckets_per_group = 4

type Shift = Int where 0 <= it <= 56

// A block's bucket is `block >> shift`. `starts` has how many breaks come before each bucket, and
// then how many there are. The slots are cut into groups that are a few buckets wide, and
// `first_buckets` has the bucket in which each begins.
pub type Slips {
  pub readonly count: Size,
  shift: Shift,
  bucket_count: Size,
  starts: PackedList,
  offsets: PackedList,
  first_buckets: PackedList,
  pub readonly breaks: ProofOnly<List<Int>>,
  pub readonly slot_count: ProofOnly<Size>,
}
  claim are_breaks(@breaks, @slot_count) and @count == @breaks.size
  claim @bucket_count == (@slot_count >> @shift) + 1 and @bucket_count <= 1 << 50
  claim are_starts(@starts.numbers, @breaks, @shift) and @starts.numbers.size == @bucket_count + 1
  claim @offsets.numbers.size == @count
  claim every at, offset in @offsets.numbers {
    @breaks[at] == first_block(@breaks[at] >> @shift, @shift) + offset
  }
  claim @first_buckets.numbers.size * buckets_per_group >= @bucket_count
  claim every group, bucket in @first_buckets.numbers {
    has_slot(@starts.numbers, @shift, bucket, first_block(group * buckets_per_group, @shift))
  }

// A bucket's first block, and the `size` breaks from `start` on that it has.
type Bucket { first: Size, start: Size, size: Size } where start + size <= 1 << 48

spec fn first_block(bucket: Int, shift: Shift) -> Int { bucket * (1 << shift) }

spec fn are_starts(starts: [Int], breaks: [Int], shift: Shift) -> Bool {
  every bucket, start in starts { start == passed(breaks, first_block(bucket, shift) - 1) }
}

// A bucket has the homes of its blocks, and the slipped slots just before those.
spec fn has_slot(starts: [Int], shift: Shift, bucket: Int, slot: Int) -> Bool {
  0 <= bucket < starts.size - 1
    and first_block(bucket, shift) + starts[bucket] <= slot
    and slot < first_block(bucket + 1, shift) + starts[bucket + 1]
}

pub fn Slips.new(breaks: [Int], slot_count: Size) -> Slips {
  proved require are_breaks(breaks, slot_count)
  claim result.breaks == breaks and result.slot_count == slot_count

  count = breaks.size
  shift = bucket_bits(slot_count, count / max_mean_bucket_size + 1)
  bucket_count = (slot_count >> shift) + 1
  starts = find_starts(breaks, shift, bucket_count)
  Slips {
    count,
    shift,
    bucket_count,
    offsets: find_offsets(breaks, shift),
    first_buckets: find_first_buckets(starts, shift, bucket_count),
    starts,
    breaks: proof_only(breaks),
    slot_count: proof_only(slot_count),
  }
}

// The shift that makes from one to two times as many buckets as are wanted, if there are the slots.
fn bucket_bits(slot_count: Size, wanted: Size) -> Shift {
  require wanted > 0
  claim slot_count >> result < 2 * wanted

  max((slot_count / wanted).bit_width() - 1, 0)
}

fn find_starts(breaks: [Int], shift: Shift, bucket_count: Size) -> PackedList {
  proved require slipping.is_in_order(breaks) and bucket_count <= 1 << 50
  proved require every block in breaks { block >= 0 }
  claim are_starts(result.numbers, breaks, shift) and result.numbers.size == bucket_count + 1
  claim every start in result.numbers { 0 <= start <= breaks.size }

  var starts = PackedList(bucket_count + 1, breaks.size.bit_width()), start = 0
  for bucket in 0..bucket_count + 1 {
    invariant starts.numbers.size == bucket and are_starts(starts.numbers, breaks, shift)
    invariant 0 <= start <= breaks.size and (start == 0 or breaks[start - 1] >> shift < bucket)

    while start < breaks.size and breaks[start] >> shift < bucket {
      invariant 0 <= start <= breaks.size and (start == 0 or breaks[start - 1] >> shift < bucket)

      start += 1
    }

    starts.push(start)
  }

  starts
}

fn find_offsets(breaks: [Int], shift: Shift) -> PackedList {
  proved require every block in breaks { block >= 0 }
  claim result.numbers.size == breaks.size
  claim every at, offset in result.numbers {
    breaks[at] == first_block(breaks[at] >> shift, shift) + offset
  }

  var offsets = PackedList(breaks.size, shift)
  for done, block in breaks {
    invariant offsets.numbers.size == done

    offsets.push(block & ((1 << shift) - 1))
  }

  offsets
}

fn find_first_buckets(starts: PackedList, shift: Shift, bucket_count: Size) -> PackedList {
  proved require 0 < bucket_count <= 1 << 50 and first_block(bucket_count, shift) <= 2 * max_sectors
  proved require starts.numbers.size == bucket_count + 1 and starts.numbers[0] == 0
  proved require every start in starts.numbers { 0 <= start <= max_sectors }
  claim result.numbers.size * buckets_per_group >= bucket_count
  claim every group, bucket in result.numbers {
    has_slot(starts.numbers, shift, bucket, first_block(group * buckets_per_group, shift))
  }

  group_count = bucket_count.ceil_div(buckets_per_group)
  var firsts = PackedList(group_count, bucket_count.bit_width()), bucket = 0
  for group in 0..group_count {
    invariant firsts.numbers.size == group and 0 <= bucket < bucket_count

    slot = (group * buckets_per_group) << shift
    while ((bucket + 1) << shift) + starts.get(bucket + 1) <= slot {
      invariant first_block(bucket, shift) + starts.numbers[bucket] <= slot
      decreases bucket_count - bucket

      bucket += 1
    }

    firsts.push(bucket)
  }

  firsts
}

pub fn Slips.unpack(self) -> List<Int> {
  claim result == @breaks

  var breaks = List<Int>()
  breaks.reserve_exact(@count)
  for bucket in 0..@bucket_count {
    for at in @starts.get(bucket)..@starts.get(bucket + 1) {
      invariant breaks == @breaks[..at]

      breaks.push((bucket << @shift) + @offsets.get(at))
    }
  }

  breaks
}

pub fn Slips.slot_of(self, block: Size) -> Int {
  proved require block <= @slot_count
  claim result == home(@breaks, block)

  bucket = @bucket(block >> @shift)
  offset = block - bucket.first
  count = bucket.size.partition_point(earlier => @offset(bucket, earlier) <= offset)
  block + bucket.start + count
}

// Returns none if the slot is slipped.
pub fn Slips.block_in(self, slot: Size) -> Int? {
  proved require slot < @slot_count
  claim if result is some(block) { home(@breaks, block) == slot } else { is_slipped(@breaks, slot) }

  bucket = @bucket(@bucket_with_slot(slot))
  offset = slot - bucket.first - bucket.start

  // A slipped slot is moved along from its break by the ones before it.
  count = bucket.size.partition_point(earlier => @offset(bucket, earlier) + earlier <= offset)
  if count > 0 and @offset(bucket, count - 1) + count - 1 == offset { return none }
  slot - bucket.start - count
}

// The first block after this one that has a slipped slot just before it, or else `end_block` if
// that comes sooner. `count` is the count of breaks up to this one.
pub fn Slips.next_break(self, block: Size, count: Size, end_block: Size) -> Int {
  proved require block < end_block <= @slot_count and count == passed(@breaks, block)
  claim result == min(@breaks.get(count) else end_block, end_block)

  // It's usually in the block's own bucket, but if the breaks are bunched it can be very far off.
  first = block >> @shift
  later = if @starts.get(first + 1) > count { 0 } else { ((end_block - 1) >> @shift) - first }
  bucket = first + later.partition_point(step => @starts.get(first + step + 1) <= count)
  proof bucket_has_its_breaks(self, bucket)
  if @starts.get(bucket + 1) <= count { return end_block }
  min((bucket << @shift) + @offsets.get(count), end_block)
}

fn Slips.bucket_with_slot(self, slot: Size) -> Size {
  proved require slot < @slot_count
  claim has_slot(@starts.numbers, @shift, result, slot)

  group = (slot >> @shift) / buckets_per_group
  first = @first_buckets.get(group)
  prove has_slot(@starts.numbers, @shift, first, first_block(group * buckets_per_group, @shift))
  later = min(buckets_per_group, @bucket_count - 1 - first)
  proof slipping.homes_are_in_order(
    @breaks,
    first_block(first + 1, @shift) - 1,
    first_block(first + later + 1, @shift) - 1,
  )
  prove slot < first_block(first + later + 1, @shift) + @starts.numbers[first + later + 1]
  first + later.partition_point(step => @first_slot(first + step + 1) <= slot)
}

fn Slips.bucket(self, number: Size) -> Bucket {
  proved require number < @bucket_count
  claim result.first == first_block(number, @shift) and result.start == @starts.numbers[number]
  claim result.start + result.size == @starts.numbers[number + 1] and @has_offsets(result)
  claim result.start == 0 or @breaks[result.start - 1] < result.first
  claim result.start + result.size == @count
    or first_block(number + 1, @shift) <= @breaks[result.start + result.size]

  proof bucket_has_its_breaks(self, number)
  start = @starts.get(number)
  Bucket { first: number << @shift, start, size: @starts.get(number + 1) - start }
}

spec fn Slips.has_offsets(self, bucket: Bucket) -> Bool {
  bucket.start + bucket.size <= @count and every at in bucket.start..bucket.start + bucket.size {
    0 <= @offsets.numbers[at] and @breaks[at] == bucket.first + @offsets.numbers[at]
  }
}

// How far into a bucket one of its breaks is.
fn Slips.offset(self, bucket: Bucket, index: Size) -> Size {
  proved require @has_offsets(bucket) and index < bucket.size
  claim bucket.first + result == @breaks[bucket.start + index]

  @offsets.get(bucket.start + index)
}

fn Slips.first_slot(self, bucket: Size) -> Int {
  proved require bucket < @bucket_count
  claim result == first_block(bucket, @shift) + @starts.numbers[bucket]

  proof bucket_has_its_breaks(self, bucket)
  (bucket << @shift) + @starts.get(bucket)
}

proof fn bucket_has_its_breaks(slips: Slips, bucket: Int) {
  require 0 <= bucket < slips.bucket_count

  spec start = slips.starts.numbers[bucket]
  spec end = slips.starts.numbers[bucket + 1]
  spec first = first_block(bucket, slips.shift)
  spec next = first_block(bucket + 1, slips.shift)
  claim 0 <= start <= end <= slips.count and 0 <= first <= slips.slot_count
  claim every at, block in slips.breaks { (at < start) == (block < first) }
  claim every at, block in slips.breaks { (at < end) == (block < next) }
  claim every at in start..end { slips.breaks[at] == first + slips.offsets.numbers[at] }
}
