// Cuts a disk's blocks into the buckets, lines and cells of its index (see index.stet).
//
// `block * scale` is a fixed-point number. Its high 64 bits are the block's bucket, and its low
// ones are its *position*, or how far it is through that bucket.

must not panic

import ./breaks as slipping

pub const row_size = 24
pub const cell_bits = 16
pub const cells_per_line = 1 << cell_bits

const min_lines_per_bucket = 2

// A bucket whose breaks are bunched gets no more than one line for this many of them.
const min_breaks_per_line = 8

// No bucket gets near this before a u32 runs out of lines. It shows that `reach` fits in an Int.
const max_lines_per_bucket = 1 << 18

pub type Grid {
  pub readonly scale: u64,
  pub readonly first_lines: List<u32>,  // For each bucket, and then for the end.
  pub readonly largest: ProofOnly<Size>,
}
  claim @scale >= 255 and bucket_number(@largest, @scale) < @first_lines.size - 1
  claim are_first_lines(@first_lines)

spec fn are_first_lines(first_lines: [u32]) -> Bool {
  (every later in 0..first_lines.size {
    every at in 0..later { first_lines[at] < first_lines[later] }
  })
    and every at in 1..first_lines.size {
      first_lines[at] - first_lines[at - 1] <= max_lines_per_bucket
    }
}

// Where a block lies in the index. `cell` counts from the start of its bucket.
pub data Spot { bucket: Int, position: u64, line_count: u32, line: Int, cell: Int }

pub spec fn bucket_number(block: Int, scale: u64) -> Int { block * scale / (1 << 64) }

pub spec fn position_of(block: Int, scale: u64) -> Int { block * scale % (1 << 64) }

pub spec fn cell_at(position: Int, line_count: Int) -> Int {
  position / (1 << 32) * line_count / (1 << (32 - cell_bits))
}

pub spec fn Grid.has(self, block: Int) -> Bool { 0 <= block <= @largest }

pub spec fn Grid.line_count(self) -> Int { @first_lines[@first_lines.size - 1] }

pub spec fn Grid.lines_in(self, bucket: Int) -> Int {
  if 0 <= bucket < @first_lines.size - 1 {
    Int(@first_lines[bucket + 1]) - @first_lines[bucket]
  } else {
    0
  }
}

// A block's *address* is its cell, counted from the start of the first line.
pub spec fn Grid.address(self, block: Int) -> Int {
  opaque
  bucket = bucket_number(block, @scale)
  Int(@first_lines.get(bucket) else 0) * cells_per_line
    + cell_at(position_of(block, @scale), @lines_in(bucket))
}

pub spec fn Grid.line_of(self, block: Int) -> Int { @address(block) / cells_per_line }

// It covers the blocks from 0 to `largest`, with as near to `wanted` buckets as it can.
pub fn Grid.new(breaks: [Int], largest: Size, wanted: Int) -> Grid {
  proved require wanted > 0 and slipping.are_breaks(breaks, largest)
  claim result.largest == largest

  bucket_count = min(min(wanted, largest + 1), Int(u32.max_value()) / min_lines_per_bucket)
  scale = scale_for(largest, bucket_count)
  most_lines = min(Int(u32.max_value()) / bucket_count, max_lines_per_bucket)
  var first_lines = List.filled(1, u32(0)), start = 0
  first_lines.reserve_exact(bucket_count)
  for bucket in 0..bucket_count {
    invariant first_lines.size == bucket + 1 and are_first_lines(first_lines)
    invariant first_lines[bucket] <= bucket * most_lines and 0 <= start <= breaks.size

    size = breaks[start..].partition_point(block => Int(u64(block).mul_high(scale)) == bucket)
    line_count = min(lines_for(breaks[start..start + size], scale), most_lines)
    proof mul_monotonic(bucket + 1, bucket_count, most_lines)
    first_lines.push(first_lines[bucket] + u32(line_count))
    start += size
  }

  Grid { scale, first_lines, largest: proof_only(largest) }
}

fn scale_for(largest: Size, bucket_count: Size) -> u64 {
  proved require 0 < bucket_count <= largest + 1
  claim result >= 255 and bucket_number(largest, result) < bucket_count

  share = u64.max_value() / u64(largest + 1)
  share * u64(bucket_count)
}

// Enough lines for each of a bucket's to have room left, unless its breaks are too bunched for
// that.
fn lines_for(breaks: [Int], scale: u64) -> Int {
  proved require every block in breaks { block >= 0 }
  claim result > 0

  // Positions wrap around at the end of each bucket.
  var tightest = u64.max_value()
  for last in row_size - 1..breaks.size {
    tightest = min(tightest, (u64(breaks[last]) -% u64(breaks[last - (row_size - 1)])) *% scale)
  }

  var count = max(breaks.size.ceil_div(row_size - 1), min_lines_per_bucket)
  while count < min(breaks.size / min_breaks_per_line, Int(u32.max_value()))
      and tightest.mul_high(u64(count)) == 0
      and overflows(breaks, scale, u32(count)) {
    count += count / 8 + 1
  }

  count
}

fn overflows(breaks: [Int], scale: u64, line_count: u32) -> Bool {
  proved require every block in breaks { block >= 0 }

  for last in row_size - 1..breaks.size {
    first_cell = cell_in_bucket(u64(breaks[last - (row_size - 1)]) *% scale, line_count)
    last_cell = cell_in_bucket(u64(breaks[last]) *% scale, line_count)
    if first_cell >> cell_bits == last_cell >> cell_bits { return true }
  }

  false
}

pub inline fn Grid.bucket_of(self, block: Size) -> Int {
  proved require @has(block)
  claim result == bucket_number(block, @scale) and 0 <= result < @first_lines.size - 1

  Int(u64(block).mul_high(@scale))
}

pub inline fn Grid.position(self, block: Size) -> u64 {
  claim result == position_of(block, @scale)

  u64(block) *% @scale
}

pub inline fn Grid.spot(self, block: Size) -> Spot {
  proved require @has(block)
  claim @is_spot(block, result)

  bucket = @bucket_of(block)
  end_line = @first_lines[bucket + 1]
  first_line = @first_lines[bucket]
  position = @position(block)
  line_count = end_line - first_line
  cell = cell_in_bucket(position, line_count)
  Spot { bucket, position, line_count, line: first_line + (cell >> cell_bits), cell }
}

pub spec fn Grid.is_spot(self, block: Int, spot: Spot) -> Bool {
  spot.bucket == bucket_number(block, @scale)
    and spot.position == position_of(block, @scale)
    and spot.line_count == @lines_in(spot.bucket)
    and 0 < spot.line_count <= max_lines_per_bucket
    and 0 <= spot.bucket < @first_lines.size - 1
    and 0 <= spot.cell < Int(spot.line_count) * cells_per_line
    and @address(block) == Int(@first_lines[spot.bucket]) * cells_per_line + spot.cell
    and spot.line == @line_of(block)
    and 0 <= spot.line < @line_count()
}

// The cell of a block that's known to be in the same bucket as a spot.
pub inline fn Grid.cell_beside(self, spot: Spot, block: Size) -> Int {
  proved require spot.bucket == bucket_number(block, @scale)
  proved require 0 <= spot.bucket < @first_lines.size - 1
  proved require spot.line_count == @lines_in(spot.bucket)
  claim result >= 0 and @address(block) == Int(@first_lines[spot.bucket]) * cells_per_line + result

  cell_in_bucket(@position(block), spot.line_count)
}

inline fn cell_in_bucket(position: u64, line_count: u32) -> Int {
  claim result == cell_at(position, line_count)
  claim 0 <= result and (line_count == 0 or result < Int(line_count) * cells_per_line)

  Int(((position >> 32) * u64(line_count)) >> (32 - cell_bits))
}

// The block that's `span` after one in a spot's bucket is at most this many cells further on,
// unless it's in another line. Then this reaches at least to the last cell (see `reach_is_enough`).
pub inline fn Grid.reach(self, spot: Spot, span: Size) -> Int {
  proved require spot.line_count <= max_lines_per_bucket
  proved require span <= row_size or span * @scale <= 1 << 52
  claim result == reach_of(span, @scale, spot.line_count) and result >= 0

  if span == 0 { return 0 }
  ((span * Int((@scale >> 32) + 1) * spot.line_count) >> (32 - cell_bits)) + 1
}

pub spec fn reach_of(span: Int, scale: u64, line_count: Int) -> Int {
  if span == 0 {
    0
  } else {
    stride(span, scale) * line_count / (1 << (32 - cell_bits)) + 1
  }
}

// No less than the high half of a position grows by, over `span` blocks.
spec fn stride(span: Int, scale: u64) -> Int { span * (Int(scale) / (1 << 32) + 1) }

proof fn address_is_in_bucket(grid: Grid, block: Int) {
  require grid.has(block)

  spec bucket = bucket_number(block, grid.scale)
  spec cell = cell_at(position_of(block, grid.scale), grid.lines_in(bucket))
  claim 0 <= bucket < grid.first_lines.size - 1
  claim 0 <= cell < grid.lines_in(bucket) * cells_per_line
  claim grid.address(block) == Int(grid.first_lines[bucket]) * cells_per_line + cell
}

// Addresses are in the order of their blocks, and no line has blocks from two buckets.
pub proof fn addresses_are_in_order(grid: Grid, block: Int, later: Int) {
  require 0 <= block <= later <= grid.largest
  claim 0 <= grid.address(block) <= grid.address(later) < grid.line_count() * cells_per_line
  claim if grid.line_of(block) == grid.line_of(later) {
    bucket_number(block, grid.scale) == bucket_number(later, grid.scale)
      and position_of(later, grid.scale)
        == position_of(block, grid.scale) + (later - block) * grid.scale
  }

  address_is_in_bucket(grid, block)
  address_is_in_bucket(grid, later)
}

pub proof fn reach_is_enough(grid: Grid, block: Int, span: Int) {
  require 0 <= block <= block + span <= grid.largest

  spec line_count = grid.lines_in(bucket_number(block, grid.scale))
  spec reach = reach_of(span, grid.scale, line_count)
  claim if grid.address(block) % cells_per_line + reach < cells_per_line {
    grid.address(block + span) <= grid.address(block) + reach
  }

  address_is_in_bucket(grid, block)
  spec position = position_of(block, grid.scale)
  spec unwrapped = position + span * grid.scale
  cell_grows_by_reach(position, span, grid.scale, line_count)
  if unwrapped >= 1 << 64 { mul_monotonic(1 << 32, unwrapped / (1 << 32), line_count) }
}

proof fn cell_grows_by_reach(position: Int, span: Int, scale: u64, line_count: Int) {
  require position >= 0, span >= 0, line_count >= 0
  claim cell_at(position + span * scale, line_count)
    <= cell_at(position, line_count) + reach_of(span, scale, line_count)
}
