// The failure of a whole track, which is a defect at each of its sectors.

part of platter

pub spec fn is_on_track(location: Location, cylinder: Int, head: Int) -> Bool {
  location.cylinder == cylinder and location.head == head
}

// What a sector is used for once it has failed.
pub spec fn use_after_failure(contents: Contents?) -> Contents? {
  if contents is none | some(:factory_defect) { contents } else { :grown_defect }
}

// The lowest of a track's blocks that's left over, once the free spares on other tracks run out.
pub spec fn Disk.first_stranded(self, cylinder: Int, head: Int) -> Int? {
  if not @layout.has_track(cylinder, head) { return none }
  @blocks_on(cylinder, head).get(@free_spare_count() - @free_spares_on(cylinder, head).size)
}

// True if no block would sooner have had a spare that's still free, or that a later one got.
pub spec fn Disk.gave_best_spares(self, moves: [Move]) -> Bool {
  every at, move in moves {
    0 <= move.block < @block_count and every other: Location {
      if @use_of(other) == :free_spare or any later in at..moves.size { moves[later].to == other } {
        pool.is_preferred(@layout, @home(move.block).cylinder, move.to, other)
      }
    }
  }
}

// Records that every sector of a track has failed. Its blocks move to spares on other tracks,
// lowest block first, and the answer lists them in that order. If any can't have a spare, nothing
// changes, and it costs about as much as the track's map. Otherwise it costs about as much work and
// memory as calling `add_defect` for each sector.
pub fn Disk.add_track_defect(edit self, cylinder: Int, head: Int) -> List<Move>
    fails NotOnDisk | NoFreeSpare {
  spec before = old self

  // It's refused just if it's off the disk, or if one of its blocks has nowhere to go.
  claim (fails NotOnDisk) == not before.layout.has_track(cylinder, head)
  claim if fails NotOnDisk(error) { error.location == Location { cylinder, head, sector: 0 } }
  claim (fails NoFreeSpare) == (before.first_stranded(cylinder, head) is not none)
  claim if fails NoFreeSpare(error) { before.first_stranded(cylinder, head) == error.block }
  claim if fails { identical(self, before) }
  claim @has_same_homes(before)

  // Each of the track's sectors is a defect. No other's use changes, unless it gets a block.
  claim if succeeds {
    every location: Location {
      if is_on_track(location, cylinder, head) {
        @use_of(location) == use_after_failure(before.use_of(location))
      } else {
        @use_of(location) == before.use_of(location) or any move in result { move.to == location }
      }
    }
  }

  claim if succeeds {
    @free_spare_count()
      == before.free_spare_count() - before.free_spares_on(cylinder, head).size - result.size
  }

  // It lists the track's blocks, which are just those that moved, where they now lie.
  claim if succeeds {
    result.map(move => move.block) == before.blocks_on(cylinder, head)
  }

  claim if succeeds {
    every block: Int {
      (@locate(block) != before.locate(block)) == any move in result { move.block == block }
    }
  }

  claim if succeeds {
    every move in result {
      @locate(move.block) == move.to and before.use_of(move.to) == :free_spare
    }
  }

  claim if succeeds { @gave_best_spares(result) }

  // No block is lost, or left on the failed track.
  claim if succeeds {
    every block in 0..before.block_count {
      @locate(block) is some(location) and not is_on_track(location, cylinder, head)
    }
  }

  if not @layout.has_track(cylinder, head) {
    fail NotOnDisk { location: Location { cylinder, head, sector: 0 } }
  }

  if @find_stranded(cylinder, head) is some(block) { fail NoFreeSpare { block } }

  blocks = @blocks_on(cylinder, head)
  lost_spares = @free_spares_on(cylinder, head)

  // These go first, or a block could be moved to one of them.
  @retire_all(lost_spares)
  spec retired = self
  moves = @move_all(blocks)
  prove every location: Location {
    (any move in moves { retired.use_of(location) == :block(move.block) })
      == (is_on_track(location, cylinder, head) and before.use_of(location) is some(:block(_)))
  } by {
    sectors_translate_back(before, location)
  }

  moves
}

// Blocks with consecutive numbers.
data BlockRange { first: Int, count: Int }

// This goes by the track's map, since it may have too many sectors to try.
fn Disk.find_stranded(self, cylinder: Size, head: Size) -> Int? {
  proved require @layout.has_track(cylinder, head)
  claim result == @first_stranded(cylinder, head)

  // No sector costs more than one spare.
  proof track_has_room(self, cylinder, head)
  if @free_spare_count() >= @layout.track_size(cylinder) { return none }

  map = @track_map(cylinder, head) else never
  proof map_counts_free_spares(self, map, cylinder, head)
  var spares_left = @free_spare_count()
  for stretch in map { spares_left -= free_spares_in(stretch) }

  var ranges = map.filter_map(blocks_in)
  ranges.sort_by_int(range => range.first)
  proof map_lists_blocks(self, map, cylinder, head, ranges)
  nth_block(ranges, spares_left)
}

fn blocks_in(stretch: Stretch) -> BlockRange? {
  match stretch.usage {
    :unmoved_blocks(first) | :moved_blocks(first) => BlockRange { first, count: stretch.count }
    :free_spares | :factory_defects | :grown_defects => none
  }
}

fn free_spares_in(stretch: Stretch) -> Int {
  if stretch.usage is :free_spares { stretch.count } else { 0 }
}

// The block that would be at `index` if these ranges were written out in turn.
fn nth_block(ranges: [BlockRange], index: Int) -> Int? {
  proved require index >= 0 and every range in ranges { range.is_valid() }
  claim result == written_out(ranges).get(index)

  var left = index
  for done, range in ranges {
    invariant left >= 0 and left == index - written_out(ranges[..done]).size

    if left < range.count { return range.first + left }
    left -= range.count
  }

  none
}

// The blocks that lie on a track, lowest first.
fn Disk.blocks_on(self, cylinder: Size, head: Size) -> List<Int> {
  proved require @layout.has_track(cylinder, head)
  claim never panics except ["deep recursion"]
  claim terminates
  claim every block: Int {
    result.has(block)
      == (@locate(block) is some(location) and is_on_track(location, cylinder, head))
  }

  claim every later in 0..result.size {
    every at in 0..later { result[at] < result[later] }
  }

  var blocks = List<Int>()
  for sector in 0..@layout.track_size(cylinder) {
    invariant every block: Int {
      blocks.has(block)
        == (@locate(block) is some(location)
          and is_on_track(location, cylinder, head)
          and 0 <= location.sector < sector)
    }

    invariant blocks.all_distinct(block => block) and blocks.size <= sector

    if @block_at(Location { cylinder, head, sector }) is some(block) { blocks.push(block) }
  }

  proof sectors_have_uses(self)
  blocks.sort()
  blocks
}

fn Disk.free_spares_on(self, cylinder: Size, head: Size) -> List<Location> {
  proved require @layout.has_track(cylinder, head)
  claim never panics except ["deep recursion"]
  claim terminates
  claim every location: Location {
    result.has(location)
      == (is_on_track(location, cylinder, head) and @use_of(location) == :free_spare)
  }

  claim result.all_distinct(spare => spare)
  claim result.size <= @free_spare_count()

  var spares = List<Location>()
  for sector in 0..@layout.track_size(cylinder) {
    invariant every other: Location {
      spares.has(other)
        == (is_on_track(other, cylinder, head)
          and @use_of(other) == :free_spare
          and 0 <= other.sector < sector)
    }

    location = Location { cylinder, head, sector }
    if @contents(location) == :free_spare { spares.push(location) }
  }

  proof sectors_have_uses(self)
  proof free_spares_are_counted(self, spares)
  spares
}

// Reports each of these free spares as a defect.
fn Disk.retire_all(edit self, spares: [Location]) {
  spec before = old self
  proved require every spare in spares { @use_of(spare) == :free_spare }
  proved require spares.all_distinct(spare => spare)
  claim succeeds
  claim @has_same_homes(before) and @free_spare_count() == before.free_spare_count() - spares.size
  claim every other: Location {
    @use_of(other) == if spares.has(other) { some(:grown_defect) } else { before.use_of(other) }
  }

  for done, spare in spares {
    invariant @has_same_homes(before) and @free_spare_count() == before.free_spare_count() - done
    invariant every other: Location {
      @use_of(other)
        == if spares[..done].has(other) { some(:grown_defect) } else { before.use_of(other) }
    }

    _ = @add_defect(spare)
  }
}

// Reports each of these blocks' sectors as a defect, in turn.
fn Disk.move_all(edit self, blocks: [Int]) -> List<Move> {
  spec before = old self
  proved require blocks.size <= @free_spare_count()
  proved require every block in blocks { 0 <= block < @block_count }
  proved require blocks.all_distinct(block => block)
  claim succeeds and result.map(move => move.block) == blocks
  claim if succeeds {
    @has_made_moves(before, result) and @gave_best_spares(result)
  }

  var moves = List<Move>()
  moves.reserve_exact(blocks.size)
  for done, block in blocks {
    invariant moves.size == done and every at, move in moves { move.block == blocks[at] }
    invariant @has_made_moves(before, moves)
    invariant @gave_best_spares(moves)

    location = @locate(block) else never
    prove before.use_of(location) == :block(block)
    :moved(move) = @add_defect(location) else never
    moves.push(move)
  }

  moves
}
