// Answers nearly every question about slipped and moved blocks from one cache line.
//
// A simulator's disks don't fit in the cache together, so a translation's time is mostly the reads
// that wait for memory one after another. This index needs just one. It only holds approximations,
// and so it may answer that it can't tell, but it's never wrong.
//
// The blocks are cut into equal *buckets*, whose directory is small enough to stay in the cache.
// Each bucket is cut into as many equal *lines* as its breaks need (see breaks.stet for breaks),
// and each line into 65,536 *cells*. A line lists the cells that have breaks.
//
// A bucket is also cut into 4,096 *grains*. A block that moves sets its grain's pattern of bits in
// its line's `marks`, which is a Bloom filter.

must not panic

import ./breaks { are_breaks, home, passed }
import ./divisor { Natural }
import ./geometry { max_sectors }
import ./grid as cutting { Grid, cell_bits, cells_per_line, position_of, row_size }
import ./line as lanes { Line, cell_bias, grain_bits, grain_of, has_grain, last_cell }

const breaks_per_bucket = 80
const marks_per_bucket = 12
const buckets_per_estimate = 16

// For a range of more grains than this, a line with any mark is taken to have one in the range.
const max_grains_tried = 32

pub type Index {
  grid: Grid,
  grain_span: Size,  // Two blocks that are no further apart are in the same grain, or neighbors.
  lines: List<Line>,
  estimates: List<Size>,  // By a slot's bucket, about how many slots are slipped before it.
  marks_left: Int,        // How many more grains can be marked before it's crowded. It stops at -1.
  is_flawless: Bool,      // It has no breaks or marks, and so there's nothing to look up.
  pub readonly breaks: ProofOnly<List<Int>>,
  pub readonly marked: ProofOnly<SpecSet<Int>>,
}
  claim are_breaks(@breaks, @grid.largest) and @grain_span * @grid.scale <= 1 << (64 - grain_bits)
  claim @estimates.size * buckets_per_estimate >= @grid.first_lines.size - 1
  claim @lines.size == @grid.line_count()
  claim every number, line in @lines {
    lists(line.breaks_before, line.cells, number, addresses(@grid, @breaks))
  }
  claim every block: Int {
    if @marked.has(block) { not @is_flawless and is_marked(@lines, @grid, block) }
  }
  claim if @is_flawless { @breaks.is_empty() }

pub spec fn Index.largest(self) -> Int { @grid.largest }

spec fn addresses(grid: Grid, breaks: [Int]) -> [Int] {
  opaque

  claim result.size == breaks.size
  claim every at, address in result { address == grid.address(breaks[at]) }

  breaks.map(block => grid.address(block))
}

// True if a line has the right count and cells for the breaks at these addresses.
spec fn lists(before: Int, cells: [i16; row_size], number: Int, addresses: [Int]) -> Bool {
  opaque
  starts_at(before, number, addresses)
    and has_cells(cells, before, number, addresses, addresses.size)
}

spec fn starts_at(before: Int, number: Int, addresses: [Int]) -> Bool {
  0 <= before <= addresses.size
    and (before == 0 or addresses[before - 1] < number * cells_per_line)
    and (before == addresses.size or addresses[before] >= number * cells_per_line)
}

// Only the breaks before `end` count.
spec fn has_cells(
  cells: [i16; row_size],
  before: Int,
  number: Int,
  addresses: [Int],
  end: Int,
) -> Bool {
  every lane in 0..row_size {
    cells[lane]
      == if 0 <= before + lane < min(end, addresses.size) {
        min(addresses[before + lane] - number * cells_per_line - cell_bias, last_cell)
      } else {
        last_cell
      }
  }
}

spec fn is_marked(lines: [Line], grid: Grid, block: Int) -> Bool {
  0 <= grid.line_of(block) < lines.size
    and has_grain(lines[grid.line_of(block)].marks, grain_of(position_of(block, grid.scale)))
}

// It covers the blocks from 0 to `largest`, and has room for about `wanted_marks` marks.
pub fn Index.new(breaks: [Int], largest: Size, wanted_marks: Natural) -> Index {
  proved require are_breaks(breaks, largest)
  claim result.breaks == breaks and result.largest() == largest
  claim every block: Int { not result.marked.has(block) }

  wanted = max(breaks.size / breaks_per_bucket, wanted_marks / marks_per_bucket) + 1
  grid = Grid(breaks, largest, wanted)
  bucket_count = grid.first_lines.size - 1
  grain_span = Int((u64(1) << (64 - grain_bits)) / grid.scale)
  Index {
    grain_span,
    lines: fill_lines(grid, breaks),
    estimates: estimate_counts(breaks, grid.scale, bucket_count),
    grid,
    marks_left: bucket_count * marks_per_bucket,
    is_flawless: breaks.is_empty(),
    breaks: proof_only(breaks),
    marked: proof_only(SpecSet<Int>()),
  }
}

// Each is the count for the middle of its buckets.
fn estimate_counts(breaks: [Int], scale: u64, bucket_count: Size) -> List<Size> {
  proved require every block in breaks { 0 <= block <= max_sectors }
  claim result.size * buckets_per_estimate >= bucket_count

  List.filled_by(bucket_count.ceil_div(buckets_per_estimate), number => {
    first = number * buckets_per_estimate
    middle = (first + min(first + buckets_per_estimate, bucket_count)) / 2
    breaks.size.partition_point(index => Int(u64(breaks[index] + index).mul_high(scale)) < middle)
  })
}

fn fill_lines(grid: Grid, breaks: [Int]) -> List<Line> {
  proved require are_breaks(breaks, grid.largest)
  claim result.size == grid.line_count()
  claim every number, line in result {
    lists(line.breaks_before, line.cells, number, addresses(grid, breaks))
  }

  spec all = addresses(grid, breaks)
  proof breaks_are_in_order(grid, breaks)
  line_count = Int(grid.first_lines[grid.first_lines.size - 1])
  var lines = List<Line>(), end: Size = 0
  lines.reserve_exact(line_count)
  for number in 0..line_count {
    invariant lines.size == number and starts_at(end, number, all)

    breaks_before = end
    var cells = [i16(last_cell); row_size]
    while end < breaks.size {
      invariant end == 0 or all[end - 1] < (number + 1) * cells_per_line
      invariant has_cells(cells, breaks_before, number, all, end)

      spot = grid.spot(breaks[end])
      if spot.line > number { break }
      if end - breaks_before < row_size { cells[end - breaks_before] = lanes.in_line(spot.cell) }
      end += 1
    }

    lines.push(Line { breaks_before, marks: 0, cells })
  }

  lines
}

proof fn breaks_are_in_order(grid: Grid, breaks: [Int]) {
  require are_breaks(breaks, grid.largest)

  spec all = addresses(grid, breaks)
  claim every at in 0..all.size { all[at] >= 0 }

  claim every later in 0..all.size {
    every at in 0..later { all[at] <= all[later] }
  } by {
    cutting.addresses_are_in_order(grid, breaks[at], breaks[later])
  }
}

// The count of breaks up to `first`, if it's quick to tell that the `span` blocks after it have the
// same, and that neither it nor they have moved.
pub inline fn Index.count_if_plain(self, first: Size, span: Size) -> Int? {
  proved require first + span <= @largest()
  claim if result is some(count) {
    count == passed(@breaks, first) and count == passed(@breaks, first + span)
  }

  claim if result is not none {
    every block in first..first + span + 1 { not @marked.has(block) }
  }

  if @is_flawless { return 0 }
  if span > @grain_span { return none }
  spot = @grid.spot(first)
  line = @lines[spot.line]
  last_position = spot.position +% u64(span) * @grid.scale
  if line.has_mark(spot.position) or line.has_mark(last_position) { return none }
  reach = @grid.reach(spot, span)
  count = try line.count(spot.cell, reach)
  proof cutting.reach_is_enough(@grid, first, span)
  proof gap_has_no_breaks(self, first, first + span, count, reach)
  prove every block in first..first + span + 1 { not @marked.has(block) } by {
    mark_is_between(self, first, block, first + span)
  }

  count
}

// The block whose home is a slot, if that's quick to tell and the block hasn't moved.
pub inline fn Index.block_if_plain(self, slot: Size) -> Int? {
  proved require slot <= @largest()
  claim if result is some(block) { home(@breaks, block) == slot and not @marked.has(block) }

  @find_block(slot, may_be_marked: false)
}

// The block whose home is a slot, if that's quick to tell.
pub fn Index.block_in(self, slot: Size) -> Int? {
  proved require slot <= @largest()
  claim if result is some(block) { home(@breaks, block) == slot }

  @find_block(slot, may_be_marked: true)
}

inline fn Index.find_block(self, slot: Size, may_be_marked: Bool) -> Int? {
  proved require slot <= @largest()
  claim if result is some(block) {
    home(@breaks, block) == slot and (may_be_marked or not @marked.has(block))
  }

  if @is_flawless { return slot }
  guess = max(slot - @estimates[@grid.bucket_of(slot) / buckets_per_estimate], 0)
  spot = @grid.spot(guess)
  line = @lines[spot.line]

  // If the block is in that line, it's at most a row after this. One count may hold for all those.
  first = slot - line.breaks_before - row_size
  if first < 0 or @grid.bucket_of(first) != spot.bucket { return none }
  cell = @grid.cell_beside(spot, first)
  if cell >> cell_bits != spot.cell >> cell_bits { return none }
  reach = @grid.reach(spot, row_size)
  count = try line.count(cell, reach)
  block = slot - count
  proof cutting.reach_is_enough(@grid, first, row_size)
  proof cutting.addresses_are_in_order(@grid, block, first + row_size)
  proof gap_has_no_breaks(self, first, block, count, reach)
  if may_be_marked or not line.has_mark(@grid.position(block)) { block } else { none }
}

// The count of breaks up to `first`, if it's quick to tell that `last` has the same.
pub fn Index.count(self, first: Size, last: Size) -> Int? {
  proved require first <= last <= @largest()
  claim if result is some(count) {
    count == passed(@breaks, first) and count == passed(@breaks, last)
  }

  from = @grid.spot(first)
  to = @grid.spot(last)
  if from.line != to.line { return none }
  proof cutting.addresses_are_in_order(@grid, first, last)
  count = try @lines[from.line].count(from.cell, to.cell - from.cell)
  proof gap_has_no_breaks(self, first, last, count, to.cell - from.cell)
  count
}

// False if none of the blocks from `first` to `last` has moved.
pub fn Index.may_have_moved(self, first: Size, last: Size) -> Bool {
  proved require first <= last <= @largest()
  claim if not result {
    every block in first..last + 1 { not @marked.has(block) }
  }

  from = @grid.spot(first)
  to = @grid.spot(last)
  if from.line != to.line { return true }
  line = @lines[from.line]
  if line.marks == 0 {
    prove every block in first..last + 1 { not @marked.has(block) } by {
      mark_is_between(self, first, block, last)
    }

    return false
  }

  first_grain = Int(from.position >> (64 - grain_bits))
  last_grain = Int(to.position >> (64 - grain_bits))
  if last_grain - first_grain >= max_grains_tried { return true }
  for grain in first_grain..last_grain + 1 {
    invariant every tried in first_grain..grain { not has_grain(line.marks, tried) }

    if line.has_mark(u64(grain) << (64 - grain_bits)) { return true }
  }

  prove every block in first..last + 1 { not @marked.has(block) } by {
    mark_is_between(self, first, block, last)
  }

  false
}

pub fn Index.mark_moved(edit self, block: Size) {
  proved require block <= @largest()
  claim @breaks == old @breaks and @largest() == (old self).largest()
  claim every other: Int {
    @marked.has(other) == (other == block or (old @marked).has(other))
  }

  spot = @grid.spot(block)

  // Only a mark that sets new bits makes the filter less sure, so only that one is counted.
  if @marks_left >= 0 {
    @marks_left -= Int(not @lines[spot.line].has_mark(spot.position))
  }

  @lines[spot.line].mark(spot.position)
  @is_flawless = false
  @marked = proof_only(@marked.with_key(block))
}

// True if it has so many marks that a larger index would be quicker.
pub fn Index.is_crowded(self) -> Bool { @marks_left < 0 }

// If `first`'s line has a gap that reaches as far as `last`, its count is right for both.
proof fn gap_has_no_breaks(index: Index, first: Int, last: Int, count: Int, reach: Int) {
  spec grid = index.grid
  spec number = grid.line_of(first)
  spec cell = grid.address(first) % cells_per_line

  require 0 <= first <= last <= grid.largest, 0 <= number < index.lines.size, reach >= 0
  require lanes.is_gap(
    index.lines[number].cells,
    count - index.lines[number].breaks_before,
    cell - cell_bias,
    reach,
  )
  require cell + reach >= cells_per_line or grid.address(last) <= grid.address(first) + reach

  claim count == passed(index.breaks, first) and count == passed(index.breaks, last)
  claim grid.line_of(last) == number

  spec line = index.lines[number]
  spec all = addresses(grid, index.breaks)
  cutting.addresses_are_in_order(grid, first, last)
  prove lists(line.breaks_before, line.cells, number, all)
  if count > 0 {
    if first <= index.breaks[count - 1] {
      cutting.addresses_are_in_order(grid, first, index.breaks[count - 1])
    }
  }

  if count < all.size {
    if index.breaks[count] <= last {
      cutting.addresses_are_in_order(grid, index.breaks[count], last)
    }
  }
}

// A marked block between two of a line's has its mark in that line, at a grain between theirs.
proof fn mark_is_between(index: Index, first: Int, block: Int, last: Int) {
  spec grid = index.grid
  spec grain = grain_of(position_of(block, grid.scale))

  require 0 <= first <= block <= last <= grid.largest, grid.line_of(first) == grid.line_of(last)

  claim 0 <= grid.line_of(first) < index.lines.size
  claim if index.marked.has(block) { has_grain(index.lines[grid.line_of(first)].marks, grain) }
  claim grain_of(position_of(first, grid.scale)) <= grain <= grain_of(position_of(last, grid.scale))

  cutting.addresses_are_in_order(grid, first, block)
  cutting.addresses_are_in_order(grid, block, last)
}
