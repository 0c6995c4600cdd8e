// The lemmas behind tracks.stet's claims. Most show that a track's map has the same blocks and free
// spares as its sectors do.

part of platter

// True if these blocks' sectors have failed since `before`, and nothing else has happened.
spec fn Disk.has_made_moves(self, before: Disk, moves: [Move]) -> Bool {
  @has_same_homes(before)
    and @free_spare_count() == before.free_spare_count() - moves.size
    and (every move in moves {
      before.use_of(move.to) == :free_spare and @use_of(move.to) == :block(move.block)
    })
    and every location: Location {
      if any move in moves { before.use_of(location) == :block(move.block) } {
        @use_of(location) == :grown_defect
      } else {
        @use_of(location) == before.use_of(location) or any move in moves { move.to == location }
      }
    }
}

proof fn sectors_have_uses(disk: Disk) {
  claim every location: Location {
    (disk.use_of(location) is not none) == disk.layout.has(location)
  } by {
    laying.places_are_on_disk(disk.layout, location)
  }
}

proof fn free_spares_are_counted(disk: Disk, spares: [Location]) {
  require every spare in spares { disk.use_of(spare) == :free_spare }
  require spares.all_distinct(spare => spare)

  claim spares.size <= disk.free_spare_count()

  spec numbers = spares.map(spare => disk.layout.spare_at(spare) else 0)
  prove every at, number in numbers {
    disk.layout.spare_at(spares[at]) == number
      and 0 <= number < disk.spares.count
      and disk.spares.use_of(number) == :free_spare
  } by {
    laying.places_are_on_disk(disk.layout, spares[at])
  }

  prove every later in 0..numbers.size {
    every at in 0..later { numbers[at] != numbers[later] }
  } by {
    laying.places_are_in_order(disk.layout, spares[at], spares[later])
  }

  pool.free_are_not_taken(disk.spares, numbers)
}

spec fn BlockRange.is_valid(self) -> Bool { 0 <= @first < @first + @count <= shape.max_sectors }

spec fn BlockRange.has(self, block: Int) -> Bool { @first <= block < @first + @count }

spec fn are_apart(ranges: [BlockRange]) -> Bool {
  every later, b in ranges {
    every at in 0..later {
      ranges[at].first + ranges[at].count <= b.first or b.first + b.count <= ranges[at].first
    }
  }
}

spec fn written_out(ranges: [BlockRange]) -> [Int] {
  last = ranges.last() else return []
  written_out(ranges[..ranges.size - 1]) + range_list(last.first, last.first + last.count)
}

proof fn written_out_in_order(ranges: [BlockRange]) {
  require every later, range in ranges {
    every at in 0..later { ranges[at].first + ranges[at].count <= range.first }
  }

  claim every block: Int {
    written_out(ranges).has(block) == any range in ranges { range.has(block) }
  }

  claim written_out(ranges).strictly_sorted((a, b) => a < b)

  last = ranges.last() else return
  written_out_in_order(ranges[..ranges.size - 1])
  spec added = range_list(last.first, last.first + last.count)
  prove every block: Int { added.has(block) == last.has(block) } by {
    prove if last.has(block) { added[block - last.first] == block }
  }
}

proof fn sorting_keeps_apart(sorted: [BlockRange], ranges: [BlockRange]) {
  require is_permutation(sorted, ranges), are_apart(ranges)
  claim are_apart(sorted)
}

proof fn ranges_list_blocks(ranges: [BlockRange], blocks: [Int]) {
  require are_apart(ranges), every range in ranges { range.is_valid() }
  require ranges.sorted((a, b) => a.first < b.first), blocks.strictly_sorted((a, b) => a < b)
  require every block: Int {
    blocks.has(block) == any range in ranges { range.has(block) }
  }

  require every block in blocks { 0 <= block < shape.max_sectors }
  claim written_out(ranges) == blocks

  written_out_in_order(ranges)
  same_members_sorted(written_out(ranges), blocks, (a, b) => a < b)
}

spec fn Disk.is_map(self, map: [Stretch], cylinder: Size, head: Size) -> Bool {
  @layout.has_track(cylinder, head)
    and @are_stretches(map, cylinder, head)
    and sectors_in(map) == @layout.sectors_on(cylinder)
}

// How many sectors after a track's start a block lies, or none if it isn't on that track.
spec fn Disk.steps_to_block(self, block: Int, cylinder: Int, head: Int) -> Int? {
  if not (0 <= block < @block_count) { return none }
  location = try @locate(block)
  if is_on_track(location, cylinder, head) { @layout.steps_to(location) } else { none }
}

proof fn stretch_has_block(disk: Disk, stretch: Stretch, first: Location, block: Int) {
  require disk.layout.has(first), disk.is_stretch(stretch, first)
  claim (blocks_in(stretch) is some(range) and range.has(block))
    == (disk.steps_to_block(block, first.cylinder, first.head) is some(steps)
      and 0 <= steps - disk.layout.steps_to(first) < stretch.count)

  if blocks_in(stretch) is some(range) and range.has(block) {
    prove disk.fits_stretch(first, stretch.usage, block - range.first)
    blocks_are_on_disk(disk, block)
  } else if disk.steps_to_block(block, first.cylinder, first.head) is some(steps) {
    spec step = steps - disk.layout.steps_to(first)
    location = disk.locate(block) else return
    if not (0 <= step < stretch.count) { return }
    laying.steps_reach_sector(disk.layout, first, location)
  }
}

proof fn stretches_have_blocks(disk: Disk, map: [Stretch], cylinder: Size, head: Size) {
  require disk.are_stretches(map, cylinder, head)

  spec ranges = map.filter_map(blocks_in)
  claim are_apart(ranges)
  claim every range in ranges { range.is_valid() }
  claim every block: Int {
    (any range in ranges { range.has(block) })
      == (disk.steps_to_block(block, cylinder, head) is some(steps)
        and 0 <= steps < sectors_in(map))
  }

  last = map.last() else return
  spec rest = map[..map.size - 1]
  spec first = Location { cylinder, head, sector: last.first_sector }
  stretches_have_blocks(disk, rest, cylinder, head)
  prove every block: Int {
    (blocks_in(last) is some(range) and range.has(block))
      == (disk.steps_to_block(block, cylinder, head) is some(steps)
        and sectors_in(rest) <= steps < sectors_in(map))
  } by {
    // The last stretch has just the blocks that lie beyond the others.
    stretch_has_block(disk, last, first, block)
  }

  added = blocks_in(last) else return
  stretch_has_block(disk, last, first, added.first)
  stretch_has_block(disk, last, first, added.first + added.count - 1)
  prove every range in rest.filter_map(blocks_in) {
    range.first + range.count <= added.first or added.first + added.count <= range.first
  } by {
    stretch_has_block(disk, last, first, range.first)
  }
}

proof fn map_lists_blocks(
  disk: Disk,
  map: [Stretch],
  cylinder: Size,
  head: Size,
  ranges: [BlockRange],
) {
  require disk.is_map(map, cylinder, head)
  require is_permutation(ranges, map.filter_map(blocks_in)),
    ranges.sorted((a, b) => a.first < b.first)
  claim every range in ranges { range.is_valid() }
  claim written_out(ranges) == disk.blocks_on(cylinder, head)

  spec blocks = disk.blocks_on(cylinder, head)
  prove every block: Int {
    blocks.has(block)
      == (disk.steps_to_block(block, cylinder, head) is some(steps)
        and 0 <= steps < sectors_in(map))
  } by {
    sectors_have_uses(disk)
  }

  stretches_have_blocks(disk, map, cylinder, head)

  // Without this, the search takes seconds to find that the sorted ranges are still apart.
  sorting_keeps_apart(ranges, map.filter_map(blocks_in))
  ranges_list_blocks(ranges, blocks)
}

spec fn Disk.are_free_spares_on(self, spares: [Location], cylinder: Int, head: Int) -> Bool {
  spares.all_distinct(spare => spare) and every location: Location {
    spares.has(location)
      == (is_on_track(location, cylinder, head) and @use_of(location) == :free_spare)
  }
}

// How many of these sectors are among the first `steps` of their track.
spec fn Disk.count_within(self, sectors: [Location], steps: Int) -> Int {
  sectors.count(sector => 0 <= @layout.steps_to(sector) < steps)
}

proof fn stretch_counts_free_spares(
  disk: Disk,
  stretch: Stretch,
  first: Location,
  spares: [Location],
  count: Int,
) {
  require disk.layout.has(first), disk.is_stretch(stretch, first), 0 <= count <= stretch.count
  require disk.are_free_spares_on(spares, first.cylinder, first.head)

  spec steps = disk.layout.steps_to(first)
  claim disk.count_within(spares, steps + count)
    == disk.count_within(spares, steps) + if stretch.usage is :free_spares { count } else { 0 }

  decreases count

  if count == 0 { return }
  stretch_counts_free_spares(disk, stretch, first, spares, count - 1)
  laying.steps_go_around(disk.layout, first, count - 1)
  sectors_have_uses(disk)
  one_more_sector(disk, spares, disk.layout.after(first, count - 1))
}

proof fn one_more_sector(disk: Disk, sectors: [Location], location: Location) {
  require disk.layout.has(location), sectors.all_distinct(sector => sector)
  require every sector in sectors {
    disk.layout.has(sector) and is_on_track(sector, location.cylinder, location.head)
  }

  spec steps = disk.layout.steps_to(location)
  claim disk.count_within(sectors, steps + 1)
    == disk.count_within(sectors, steps) + Int(sectors.has(location))

  last = sectors.last() else return
  one_more_sector(disk, sectors[..sectors.size - 1], location)
  laying.steps_reach_sector(disk.layout, location, last)
}

proof fn stretches_count_free_spares(
  disk: Disk,
  map: [Stretch],
  cylinder: Size,
  head: Size,
  spares: [Location],
) {
  require disk.are_stretches(map, cylinder, head), disk.are_free_spares_on(spares, cylinder, head)
  claim map.sum(free_spares_in) == disk.count_within(spares, sectors_in(map))

  last = map.last() else return
  spec first = Location { cylinder, head, sector: last.first_sector }
  stretches_count_free_spares(disk, map[..map.size - 1], cylinder, head, spares)
  stretch_counts_free_spares(disk, last, first, spares, last.count)
}

proof fn map_counts_free_spares(disk: Disk, map: [Stretch], cylinder: Size, head: Size) {
  require disk.is_map(map, cylinder, head)
  claim every stretch in map { free_spares_in(stretch) >= 0 }
  claim every done in 0..=map.size {
    0 <= map[..done].sum(free_spares_in) <= disk.free_spare_count()
  }

  claim map.sum(free_spares_in) == disk.free_spares_on(cylinder, head).size

  spec spares = disk.free_spares_on(cylinder, head)
  sectors_have_uses(disk)
  prove every spare in spares { 0 <= disk.layout.steps_to(spare) < sectors_in(map) }
  stretches_count_free_spares(disk, map, cylinder, head, spares)
  prove every stretch in map { free_spares_in(stretch) >= 0 }
}

// A track has no more blocks and free spares than it has sectors.
proof fn track_has_room(disk: Disk, cylinder: Size, head: Size) {
  require disk.layout.has_track(cylinder, head)

  spec blocks = disk.blocks_on(cylinder, head)
  spec spares = disk.free_spares_on(cylinder, head)
  claim blocks.size + spares.size <= disk.layout.sectors_on(cylinder)

  sectors_have_uses(disk)
  spec held = blocks.map(block => disk.locate(block)?.sector else 0)
  spec free = spares.map(spare => spare.sector)
  prove every at, sector in held {
    disk.use_of(Location { cylinder, head, sector }) == :block(blocks[at])
  }

  prove every at, sector in free {
    spares[at] == Location { cylinder, head, sector } and disk.use_of(spares[at]) == :free_spare
  }

  pigeonhole_in_range(held + free, sector => sector, 0, disk.layout.sectors_on(cylinder))
}
