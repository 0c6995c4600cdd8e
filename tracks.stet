// The failure of a whole track, which is a defect at each of its sectors.

part of platter

// Records that every sector of a track has failed. Its blocks move to spares on other tracks,
// lowest block first, and the answer lists them in that order. If any can't have a spare, nothing
// changes. It costs about as much work and memory as calling `add_defect` for each sector.
pub fn Disk.add_track_defect(edit self, cylinder: Int, head: Int) -> List<Move>
    fails NotOnDisk | NoFreeSpare {
  if not @layout.has_track(cylinder, head) {
    fail NotOnDisk { location: Location { cylinder, head, sector: 0 } }
  }

  blocks = @blocks_on(cylinder, head)
  lost_spares = @free_spares_on(cylinder, head)
  spares_left = @free_spare_count() - lost_spares.size
  if blocks.size > spares_left { fail NoFreeSpare { block: blocks[spares_left] } }

  // These go first, or a block could be moved to one of them.
  for location in lost_spares { _ = @add_defect(location) }

  var moves = List<Move>()
  moves.reserve_exact(blocks.size)
  for block in blocks {
    :moved(move) = @add_defect(@locate(block) else never) else never
    moves.push(move)
  }

  moves
}

// The blocks that lie on a track, lowest first.
fn Disk.blocks_on(self, cylinder: Size, head: Size) -> List<Int> {
  proved require @layout.has_track(cylinder, head)

  var blocks = List<Int>()
  for sector in 0..@layout.track_size(cylinder) {
    if @block_at(Location { cylinder, head, sector }) is some(block) { blocks.push(block) }
  }

  blocks.sort()
  blocks
}

fn Disk.free_spares_on(self, cylinder: Size, head: Size) -> List<Location> {
  proved require @layout.has_track(cylinder, head)

  var spares = List<Location>()
  for sector in 0..@layout.track_size(cylinder) {
    location = Location { cylinder, head, sector }
    if @contents(location) == :free_spare { spares.push(location) }
  }

  spares
}
