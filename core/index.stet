// Answers nearly every question about slipped and moved blocks from one cache line.
//
// A simulator's disks don't fit in the cache together, so a translation's time is mostly the reads
// that wait for memory one after another. This index needs just one. It only holds approximations,
// and so it may answer that it can't tell, but it's never wrong.
//
// The blocks are cut into equal *buckets*, whose directory is small enough to stay in the cache.
// Each bucket is cut into as many equal *lines* as its breaks need (see slips.stet for breaks), and
// each line into 65,536 *cells*. A line lists the cells that have breaks.
//
// A bucket is also cut into 4,096 *grains*. A block that moves sets its grain's pattern of bits in
// its line's `marks`, which is a Bloom filter.

import masks

const breaks_per_bucket = 80
const marks_per_bucket = 12
const min_lines_per_bucket = 2
const buckets_per_estimate = 16

// A bucket whose breaks are bunched gets no more than one line for this many of them.
const min_breaks_per_line = 8

const row_size = 24
const cell_bits = 16
const grain_bits = 12
const pattern_count = 1024
const patterns: [u64; pattern_count] = make_patterns()

// For a range of more grains than this, a line with any mark is taken to have one in the range.
const max_grains_tried = 32

// It takes 64 bytes. `cells` has those of its first breaks, in order, and is filled out with the
// last cell. They count from -32,768, since vectors compare signed numbers more quickly.
type Line { breaks_before: Size, marks: u64, cells: [i16; row_size] }

// `block * scale` is a fixed-point number. Its high 64 bits are the block's bucket, and its low
// ones are its *position*, or how far it is through that bucket.
pub type Index {
  scale: u64,
  grain_span: Size,  // Two blocks that are no further apart are in the same grain, or neighbors.
  first_lines: List<u32>,  // For each bucket, and then for the end.
  lines: List<Line>,
  estimates: List<Size>,  // By a slot's bucket, about how many slots are slipped before it.
  mark_room: Int,
  is_flawless: Bool,  // It has no breaks or marks, and so there's nothing to look up.
}

// Where a block lies in the index. `cell` counts from the start of its bucket.
type Spot { bucket: Int, position: u64, line_count: u32, line: Int, cell: Int }

// It covers the blocks from 0 to `largest`, and has room for about `mark_room` marks.
pub fn Index.new(breaks: [Int], largest: Size, mark_room: Size) -> Index {
  wanted = max(breaks.size / breaks_per_bucket, mark_room / marks_per_bucket) + 1
  bucket_count = min(min(wanted, largest + 1), Int(u32.max_value()) / min_lines_per_bucket)
  scale = u64.max_value() / u64(largest + 1) * u64(bucket_count)
  var index = Index {
    scale,
    grain_span: Int((u64(1) << (64 - grain_bits)) / scale),
    first_lines: List.filled(bucket_count + 1, u32(0)),
    lines: [],
    estimates: estimate_counts(breaks, scale, bucket_count),
    mark_room: bucket_count * marks_per_bucket,
    is_flawless: breaks.is_empty(),
  }

  var start = 0
  for bucket in 0..bucket_count {
    size = breaks[start..].partition_point(block => index.bucket_of(block) == bucket)
    line_count =
      min(lines_for(breaks[start..start + size], scale), Int(u32.max_value()) / bucket_count)
    index.first_lines[bucket + 1] = index.first_lines[bucket] + u32(line_count)
    start += size
  }

  index.fill_lines(breaks)
  index
}

// Each is the count for the middle of its buckets.
fn estimate_counts(breaks: [Int], scale: u64, bucket_count: Size) -> List<Size> {
  List.filled_by(bucket_count.ceil_div(buckets_per_estimate), number => {
    first = number * buckets_per_estimate
    middle = (first + min(first + buckets_per_estimate, bucket_count)) / 2
    breaks.size.partition_point(index => Int(u64(breaks[index] + index).mul_high(scale)) < middle)
  })
}

// Enough lines for each to have room left, unless the breaks are too bunched for that.
fn lines_for(breaks: [Int], scale: u64) -> Int {
  var tightest = u64.max_value()
  for last in row_size - 1..breaks.size {
    tightest = min(tightest, u64(breaks[last] - breaks[last - (row_size - 1)]) * scale)
  }

  var count = max(breaks.size.ceil_div(row_size - 1), min_lines_per_bucket)
  while count < min(breaks.size / min_breaks_per_line, Int(u32.max_value()))
      and tightest.mul_high(u64(count)) == 0
      and overflows(breaks, scale, u32(count)) {
    count += count / 8 + 1
  }

  count
}

fn overflows(breaks: [Int], scale: u64, line_count: u32) -> Bool {
  for last in row_size - 1..breaks.size {
    first_cell = cell_in_bucket(u64(breaks[last - (row_size - 1)]) *% scale, line_count)
    last_cell = cell_in_bucket(u64(breaks[last]) *% scale, line_count)
    if first_cell >> cell_bits == last_cell >> cell_bits { return true }
  }

  false
}

fn Index.fill_lines(edit self, breaks: [Int]) {
  empty = Line { breaks_before: breaks.size, marks: 0, cells: [i16.max_value(); row_size] }
  @lines = List.filled(@first_lines[@first_lines.size - 1], empty)
  var begun = 0
  for number, block in breaks {
    spot = @spot(block)
    while begun <= spot.line {
      @lines[begun].breaks_before = number
      begun += 1
    }

    edit line = @lines[spot.line]
    lane = number - line.breaks_before
    if lane < row_size { line.cells[lane] = in_line(spot.cell) }
  }
}

// The count of breaks up to `first`, if it's quick to tell that the `span` blocks after it have the
// same, and that neither it nor they have moved.
pub inline fn Index.count_if_plain(self, first: Size, span: Size) -> Int? {
  if @is_flawless { return 0 }
  if span > @grain_span { return none }
  spot = @spot(first)
  line = @lines[spot.line]
  last_position = spot.position +% u64(span) * @scale
  if line.has_mark(spot.position) or line.has_mark(last_position) { return none }
  line.count(spot.cell, @reach(spot, span))
}

// The block whose home is a slot, if that's quick to tell and the block hasn't moved.
pub inline fn Index.block_if_plain(self, slot: Size) -> Int? {
  @find_block(slot, may_be_marked: false)
}

// The block whose home is a slot, if that's quick to tell.
pub fn Index.block_in(self, slot: Size) -> Int? { @find_block(slot, may_be_marked: true) }

inline fn Index.find_block(self, slot: Size, may_be_marked: Bool) -> Int? {
  if @is_flawless { return slot }
  guess = max(slot - @estimates[@bucket_of(slot) / buckets_per_estimate], 0)
  spot = @spot(guess)
  line = @lines[spot.line]

  // If the block is in that line, it's at most a row after this. One count may hold for all those.
  first = slot - line.breaks_before - row_size
  if first < 0 or @bucket_of(first) != spot.bucket { return none }
  cell = cell_in_bucket(u64(first) *% @scale, spot.line_count)
  if cell >> cell_bits != spot.cell >> cell_bits { return none }
  block = slot - try line.count(cell, @reach(spot, row_size))
  if may_be_marked or not line.has_mark(u64(block) *% @scale) { block } else { none }
}

// The count of breaks up to `first`, if it's quick to tell that `last` has the same.
pub fn Index.count(self, first: Size, last: Size) -> Int? {
  from = @spot(first)
  to = @spot(last)
  if from.line != to.line { return none }
  @lines[from.line].count(from.cell, to.cell - from.cell)
}

// False if none of the blocks from `first` to `last` has moved.
pub fn Index.may_have_moved(self, first: Size, last: Size) -> Bool {
  from = @spot(first)
  to = @spot(last)
  if from.line != to.line { return true }
  line = @lines[from.line]
  if line.marks == 0 { return false }
  first_grain = from.position >> (64 - grain_bits)
  grain_count = Int((to.position >> (64 - grain_bits)) - first_grain) + 1
  grain_count > max_grains_tried
    or grain_count.any_below(step => line.has_mark((first_grain + u64(step)) << (64 - grain_bits)))
}

pub fn Index.mark_moved(edit self, block: Size) {
  spot = @spot(block)
  edit line = @lines[spot.line]
  @mark_room -= Int(not line.has_mark(spot.position))
  line.marks |= pattern(spot.position)
  @is_flawless = false
}

// True if it has so many marks that a larger index would be quicker.
pub fn Index.is_crowded(self) -> Bool { @mark_room < 0 }

inline fn Index.bucket_of(self, block: Size) -> Int { Int(u64(block).mul_high(@scale)) }

inline fn Index.spot(self, block: Size) -> Spot {
  bucket = @bucket_of(block)
  end_line = @first_lines[bucket + 1]
  first_line = @first_lines[bucket]
  position = u64(block) *% @scale
  line_count = end_line - first_line
  cell = cell_in_bucket(position, line_count)
  Spot { bucket, position, line_count, line: first_line + (cell >> cell_bits), cell }
}

inline fn in_line(cell: Int) -> i16 { i16.wrap(cell ^ 0x8000) }

inline fn cell_in_bucket(position: u64, line_count: u32) -> Int {
  Int(((position >> 32) * u64(line_count)) >> (32 - cell_bits))
}

// The block that's `span` after a spot is at most this many cells further on, unless it's in
// another line. Then this reaches at least to the last cell.
inline fn Index.reach(self, spot: Spot, span: Size) -> Int {
  if span == 0 { return 0 }
  ((span * Int((@scale >> 32) + 1) * spot.line_count) >> (32 - cell_bits)) + 1
}

// The count of breaks before a cell, if there's none in it or the `reach` cells after it.
inline fn Line.count(self, from_cell: Int, reach: Int) -> Int? {
  cell = in_line(from_cell)

  // The two halves overlap, so that each is a whole vector.
  early = u32(masks.bitmask_x16(lane => @cells[lane] < cell))
  late = u32(masks.bitmask_x16(lane => @cells[row_size - 16 + lane] < cell)) << (row_size - 16)
  passed = (~(early | late)).trailing_zeros()
  if passed < row_size and Int(@cells[passed]) - cell > reach {
    @breaks_before + passed
  } else {
    none
  }
}

inline fn Line.has_mark(self, position: u64) -> Bool { pattern(position) & ~@marks == 0 }

inline fn pattern(position: u64) -> u64 {
  patterns[Int(position >> (64 - grain_bits)) % pattern_count]
}

// Each has one bit in each quarter of the word, chosen by a hash of its number.
fn make_patterns() -> [u64; pattern_count] {
  var all = [u64(0); pattern_count]
  for number, edit bits in all {
    product = u64(number + 1) *% 0x9e37_79b9_7f4a_7c15
    hash = (product ^ (product >> 29)) *% 0xbf58_476d_1ce4_e5b9
    for quarter in 0..4 {
      bits |= u64(1) << (16 * quarter + Int((hash >> (48 + 4 * quarter)) & 15))
    }
  }

  all
}
