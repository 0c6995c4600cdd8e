// A slow and obvious disk, which lists every sector. It calls none of the package's code.

import ../platter {
  Arm, Contents, Geometry, Location, Move, NoFreeSpare, Repair, Run, Stretch, TimedRun, Transfer,
  Usage,
}

// `sectors` has all of them, `blocks` has each block's, and `spares` has those that are free.
pub data PlainDisk {
  geometry: Geometry,
  track_sizes: List<Int>,  // For each cylinder.
  sectors: List<Location> = [],
  blocks: List<Location> = [],
  spares: List<Location> = [],
  homes: List<Location> = [],
  grown_defects: List<Location> = [],
}

pub fn PlainDisk.new(geometry: Geometry, factory_defects: [Location] = []) -> PlainDisk {
  var disk = flawless(geometry)
  disk.blocks.retain(location => not factory_defects.has(location))
  disk.spares.retain(location => not factory_defects.has(location))
  disk.homes = disk.blocks
  disk
}

pub fn PlainDisk.contents(self, location: Location) -> Contents {
  if @blocks.find(location) is some(block) { return :block(block) }
  if @spares.has(location) { return :free_spare }
  if @grown_defects.has(location) { :grown_defect } else { :factory_defect }
}

// Returns none if the defect is refused.
pub fn PlainDisk.add_defect(edit self, location: Location) -> Repair? {
  if @spares.find(location) is some(index) {
    @grown_defects.push(@spares.remove(index))
    return :spare_retired
  }

  block = @blocks.find(location) else return :already_defective

  // The spares are listed from the outside in, and the first of the nearest wins.
  home = @homes[block].cylinder
  nearest = try @spares.map(spare => (spare.cylinder - home).abs()).min()
  to = @spares.remove(try @spares.find_where(spare => (spare.cylinder - home).abs() == nearest))
  @blocks[block] = to
  @grown_defects.push(location)
  :moved(Move { block, to })
}

// It works on a copy, which it only keeps if every block finds a spare.
pub fn PlainDisk.add_track_defect(edit self, cylinder: Int, head: Int) -> List<Move> {
  track = @track(cylinder, head)
  var after = copy self, moves = List<Move>()
  for spare in @spares {
    if track.has(spare) { _ = after.add_defect(spare) }
  }

  for block, location in @blocks {
    if not track.has(location) { continue }
    some(:moved(move)) = after.add_defect(location) else fail NoFreeSpare { block }
    moves.push(move)
  }

  self = after
  moves
}

pub fn PlainDisk.track(self, cylinder: Int, head: Int) -> List<Location> {
  @sectors.filter(sector => sector.cylinder == cylinder and sector.head == head)
}

// For each block in turn, it moves the head, waits for the sector, and lets that pass.
pub fn PlainDisk.transfer(self, start: Arm, first_block: Int, count: Int) -> Transfer {
  var arm = start, seek_ns = 0, latency_ns = 0
  for index, to in @blocks[first_block..first_block + count] {
    move_ns = @move_ns((to.cylinder - arm.cylinder).abs(), arm.head, to.head)
    arrival_ns = arm.time_ns + move_ns
    sector_start_ns = to.sector * @turn_ns() / @track_sizes[to.cylinder]
    sector_end_ns = (to.sector + 1) * @turn_ns() / @track_sizes[to.cylinder]
    var turn_start_ns = arrival_ns - arrival_ns % @turn_ns()
    if turn_start_ns + sector_start_ns < arrival_ns { turn_start_ns += @turn_ns() }
    if index == 0 {
      (seek_ns, latency_ns) = (move_ns, turn_start_ns + sector_start_ns - arrival_ns)
    }

    arm = Arm { cylinder: to.cylinder, head: to.head, time_ns: turn_start_ns + sector_end_ns }
  }

  media_ns = arm.time_ns - start.time_ns - seek_ns - latency_ns
  Transfer { seek_ns, latency_ns, media_ns, end: arm }
}

// Each block joins the run before it if it can, and otherwise starts one.
pub fn PlainDisk.runs(self, first_block: Int, count: Int, limit: Int) -> List<Run> {
  var runs = List<Run>()
  for block in first_block..first_block + count {
    location = @blocks[block]
    has_moved = @has_moved(block)
    if block > first_block
        and has_moved == @has_moved(block - 1)
        and location == @next_sector(@blocks[block - 1]) {
      runs[runs.size - 1].count += 1
    } else {
      runs.push(Run { first_block: block, count: 1, location, has_moved })
    }
  }

  runs.first_items(max(limit, 0))
}

pub fn PlainDisk.timeline(self, start: Arm, first: Int, count: Int, limit: Int) -> List<TimedRun> {
  var arm = start
  @runs(first, count, limit).map(run => {
    Transfer { seek_ns, latency_ns, media_ns, end } = @transfer(arm, run.first_block, run.count)
    arm = end
    TimedRun { run, move_ns: seek_ns, wait_ns: latency_ns, read_ns: media_ns, end }
  })
}

// Each sector joins the stretch before it if it can, and otherwise starts one.
pub fn PlainDisk.track_map(self, cylinder: Int, head: Int) -> List<Stretch>? {
  var stretches = List<Stretch>(), joining: Usage? = none
  for location in @track(cylinder, head) {
    usage = @usage(location)
    if joining == usage {
      stretches[stretches.size - 1].count += 1
    } else {
      stretches.push(Stretch { first_sector: location.sector, count: 1, usage })
    }

    joining = match usage {
      :unmoved_blocks(block) => :unmoved_blocks(block + 1)
      :moved_blocks(block) => :moved_blocks(block + 1)
      :free_spares | :factory_defects | :grown_defects => usage
    }
  }

  if stretches.is_empty() { none } else { stretches }
}

fn PlainDisk.usage(self, location: Location) -> Usage {
  match @contents(location) {
    :block(block) => if @has_moved(block) { :moved_blocks(block) } else { :unmoved_blocks(block) }
    :free_spare => :free_spares
    :factory_defect => :factory_defects
    :grown_defect => :grown_defects
  }
}

fn PlainDisk.has_moved(self, block: Int) -> Bool { @blocks[block] != @homes[block] }

fn PlainDisk.next_sector(self, location: Location) -> Location {
  Location { ..location, sector: (location.sector + 1) % @track_sizes[location.cylinder] }
}

// Turns any number into one of the disk's sectors.
pub fn PlainDisk.pick(self, number: u16) -> Location { @sectors[Int(number) % @sectors.size] }

fn flawless(geometry: Geometry) -> PlainDisk {
  track_sizes = geometry.zones.flat_map(zone => List.filled(zone.cylinders, zone.sectors_per_track))
  var disk = PlainDisk { geometry, track_sizes }, cylinder = 0
  for zone in geometry.zones {
    size = zone.sectors_per_track
    block_room = geometry.heads * size - zone.spares_per_cylinder
    for cylinders_in in 0..zone.cylinders {
      var start = 0
      for head in 0..geometry.heads {
        if block_room == 0 {
          start = 0
        } else if head > 0 {
          start += disk.sectors_passing(size, geometry.mechanics.head_switch.micros() * 1000)
        } else if disk.blocks.last() is some(last) {
          start = disk.first_sector_after(last, cylinder, is_same_zone: cylinders_in > 0)
        }

        for step in 0..size {
          location = Location { cylinder, head, sector: (start + step) % size }
          disk.sectors.push(location)
          if head * size + step < block_room {
            disk.blocks.push(location)
          } else {
            disk.spares.push(location)
          }
        }
      }

      cylinder += 1
    }
  }

  disk
}

fn PlainDisk.first_sector_after(self, last: Location, cylinder: Int, is_same_zone: Bool) -> Int {
  size = @track_sizes[cylinder]
  move_ns = @move_ns(cylinder - last.cylinder, last.head, 0)
  if is_same_zone { return last.sector + 1 + @sectors_passing(size, move_ns) }
  @sectors_passing(size, (last.sector + 1) * @turn_ns() / @track_sizes[last.cylinder] + move_ns)
}

fn PlainDisk.sectors_passing(self, track_size: Int, time_ns: Int) -> Int {
  var count = 0
  while count * @turn_ns() < time_ns * track_size { count += 1 }
  count
}

pub fn PlainDisk.turn_ns(self) -> Int { 60_000_000_000 / @geometry.mechanics.rpm }

fn PlainDisk.move_ns(self, distance: Int, from_head: Int, to_head: Int) -> Int {
  switch_ns = @geometry.mechanics.head_switch.micros() * 1000
  if from_head == to_head { return @seek_ns(distance) }
  if distance == 0 { switch_ns } else { max(@seek_ns(distance), switch_ns) }
}

fn PlainDisk.seek_ns(self, distance: Int) -> Int {
  shortest = @geometry.mechanics.adjacent_seek.micros() * 1000
  longest = @geometry.mechanics.full_seek.micros() * 1000
  if distance <= 1 { return distance * shortest }
  share = (F64(distance - 1) / F64(@track_sizes.size - 2)).sqrt()
  shortest + ((F64(longest - shortest) * share).to_int() else panic("a seek's time is finite"))
}
