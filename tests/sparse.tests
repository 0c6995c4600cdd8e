// A slow and obvious disk that can be of any size, since it lists only its defects. It divides
// plainly, in 128 bits where that's needed, and calls none of the package's code.

import ../platter { Arm, Contents, Geometry, Location, Move, NoFreeSpare, Repair, Transfer, Zone }

pub data SparseDisk {
  geometry: Geometry,
  zones: List<PlacedZone> = [],
  cylinder_count: Int = 0,
  block_count: Int = 0,
  free_spare_count: Int = 0,
  slipped: List<Int> = [],                   // The slots of the factory defects, in order.
  changed: Map<Location, Contents> = Map(),  // The defects, and the spares that are in use.
  moved: Map<Int, Location> = Map(),
}

// `room` is how many of a cylinder's sectors aren't spares.
pub data PlacedZone {
  zone: Zone,
  room: Int,
  first_cylinder: Int,
  first_slot: Int,
  first_sector: Int,
}

pub fn SparseDisk.new(geometry: Geometry, factory_defects: [Location] = []) -> SparseDisk {
  cylinder_count = geometry.zones.sum(zone => zone.cylinders)
  var disk = SparseDisk { geometry, cylinder_count }, first_cylinder = 0
  for zone in geometry.zones {
    room = geometry.heads * zone.sectors_per_track - zone.spares_per_cylinder
    var first_sector = 0
    if room > 0 and disk.block_count > 0 {
      last = disk.locate_slot(disk.block_count - 1)
      leaving_ns = i128(last.sector + 1) * disk.turn_ns() / disk.track_size(last.cylinder)
      arrival_ns = leaving_ns + disk.move_ns(first_cylinder - last.cylinder, last.head, 0)
      first_sector = disk.sector_after(zone.sectors_per_track, arrival_ns)
    }

    disk.zones.push(PlacedZone {
      zone,
      room,
      first_cylinder,
      first_slot: disk.block_count,
      first_sector,
    })

    first_cylinder += zone.cylinders
    disk.block_count += zone.cylinders * room
    disk.free_spare_count += zone.cylinders * zone.spares_per_cylinder
  }

  for location in factory_defects {
    if disk.changed.put(location, :factory_defect) is not none { continue }
    if disk.slot_at(location) is some(slot) {
      disk.slipped.push(slot)
    } else {
      disk.free_spare_count -= 1
    }
  }

  disk.slipped.sort()
  disk.block_count -= disk.slipped.size
  disk
}

pub fn SparseDisk.locate(self, block: Int) -> Location { @moved.get(block) else @home(block) }

fn SparseDisk.home(self, block: Int) -> Location {
  @locate_slot(block + @slipped.size.partition_point(index => @slipped[index] - index <= block))
}

pub fn SparseDisk.contents(self, location: Location) -> Contents {
  if @changed.get(location) is some(contents) { return contents }
  slot = @slot_at(location) else return :free_spare
  :block(slot - @slipped.partition_point(slipped => slipped < slot))
}

// Returns none if the defect is refused.
pub fn SparseDisk.add_defect(edit self, location: Location) -> Repair? {
  repair: Repair = match @contents(location) {
    :factory_defect | :grown_defect => return :already_defective
    :free_spare => :spare_retired
    :block(block) => {
      to = try @nearest_free_spare(@home(block).cylinder)
      @changed[to] = :block(block)
      @moved[block] = to
      :moved(Move { block, to })
    }
  }

  @changed[location] = :grown_defect
  @free_spare_count -= 1
  repair
}

// It works on a copy, which it only keeps if every block finds a spare.
pub fn SparseDisk.add_track_defect(edit self, cylinder: Int, head: Int) -> List<Move> {
  var after = copy self, blocks = List<Int>(), moves = List<Move>()
  for sector in 0..@track_size(cylinder) {
    location = Location { cylinder, head, sector }
    if @contents(location) is :block(block) {
      blocks.push(block)
    } else {
      _ = after.add_defect(location)
    }
  }

  for block in blocks.sorted() {
    some(:moved(move)) = after.add_defect(@locate(block)) else fail NoFreeSpare { block }
    moves.push(move)
  }

  self = after
  moves
}

// The block that a track of any length would be refused for. That's the first one to bring the
// count of the track's blocks past that of the free spares on other tracks.
pub fn SparseDisk.first_stranded(self, cylinder: Int, head: Int) -> Int? {
  track = (cylinder, head)
  size = @track_size(cylinder)
  spares = ((head + 1) * size - @zone_at(cylinder).room).clamp(0, size)
  taken =
    @changed.count((location, _) => track_of(location) == track and @slot_at(location) is none)
  free_elsewhere = @free_spare_count - (spares - taken)

  // These blocks were laid out on the track.
  first = @block_count.partition_point(block => track_of(@home(block)) < track)
  end = @block_count.partition_point(block => track_of(@home(block)) <= track)
  stranded = @block_count.partition_point(last => {
    gone = @moved.count((block, _) => block <= last and first <= block < end)
    come = @moved.count((block, to) => block <= last and track_of(to) == track)
    (last + 1).clamp(first, end) - first - gone + come <= free_elsewhere
  })

  if stranded < @block_count { stranded } else { none }
}

fn track_of(location: Location) -> (Int, Int) { (location.cylinder, location.head) }

// Each zone offers its nearest free spare on either side, and the outer of the nearest wins.
fn SparseDisk.nearest_free_spare(self, home: Int) -> Location? {
  var offers = List<Location>()
  for placed in @zones {
    if placed.zone.spares_per_cylinder == 0 { continue }
    end = placed.first_cylinder + placed.zone.cylinders
    for step in [-1, 1] {
      var cylinder = home.clamp(placed.first_cylinder, end - 1)
      while placed.first_cylinder <= cylinder < end {
        if @first_free_spare(placed, cylinder) is some(spare) {
          offers.push(spare)
          break
        }

        cylinder += step
      }
    }
  }

  offers.min_by(spare => ((spare.cylinder - home).abs(), spare.cylinder))
}

fn SparseDisk.first_free_spare(self, placed: PlacedZone, cylinder: Int) -> Location? {
  for position in placed.room..placed.room + placed.zone.spares_per_cylinder {
    spare = @sector_in(placed, cylinder, position)
    if not @changed.has(spare) { return spare }
  }

  none
}

// For each block in turn, it moves the head, waits for the sector, and lets that pass. Returns none
// if the clock runs out.
pub fn SparseDisk.transfer(self, start: Arm, first_block: Int, count: Int) -> Transfer? {
  var arm = start, seek_ns = 0, latency_ns = 0
  for block in first_block..first_block + count {
    to = @locate(block)
    move_ns = @move_ns((to.cylinder - arm.cylinder).abs(), arm.head, to.head)
    arrival_ns = i128(arm.time_ns) + move_ns
    size = @track_size(to.cylinder)
    sector_start_ns = i128(to.sector) * @turn_ns() / size
    sector_end_ns = i128(to.sector + 1) * @turn_ns() / size
    var turn_start_ns = arrival_ns - arrival_ns % @turn_ns()
    if turn_start_ns + sector_start_ns < arrival_ns { turn_start_ns += @turn_ns() }
    if block == first_block {
      (seek_ns, latency_ns) = (move_ns, Int(turn_start_ns + sector_start_ns - arrival_ns))
    }

    arm = Arm {
      cylinder: to.cylinder,
      head: to.head,
      time_ns: try Int.of(turn_start_ns + sector_end_ns),
    }
  }

  media_ns = arm.time_ns - start.time_ns - seek_ns - latency_ns
  Transfer { seek_ns, latency_ns, media_ns, end: arm }
}

// How many runs the blocks from `first` to `last` have. Each new track starts one, except beside a
// defect, where it depends on where the two blocks lie.
pub fn SparseDisk.run_count(self, first: Int, last: Int) -> Int {
  var beside_defects = Set.of(@breaks())
  for block, _ in @moved { beside_defects.extend([block, block + 1]) }
  var count = 1 + @tracks_before(last) - @tracks_before(first)
  for block in beside_defects {
    if not (first < block <= last) { continue }
    count += Int(@starts_run(block)) - (@tracks_before(block) - @tracks_before(block - 1))
  }

  count
}

// The first block after each slipped slot.
pub fn SparseDisk.breaks(self) -> List<Int> {
  List.filled_by(@slipped.size, index => @slipped[index] - index)
}

fn SparseDisk.starts_run(self, block: Int) -> Bool {
  next = @sector_ahead(@locate(block - 1), 1)
  @locate(block) != next or @moved.has(block) != @moved.has(block - 1)
}

// How many tracks come before a block's original one, leaving out those that are all spares.
fn SparseDisk.tracks_before(self, block: Int) -> Int {
  home = @home(block)
  home.head + @zones.sum(placed => {
    cylinders = (home.cylinder - placed.first_cylinder).clamp(0, placed.zone.cylinders)
    cylinders * placed.room.ceil_div(placed.zone.sectors_per_track)
  })
}

pub fn SparseDisk.track_size(self, cylinder: Int) -> Int {
  @zone_at(cylinder).zone.sectors_per_track
}

pub fn SparseDisk.track_start(self, cylinder: Int, head: Int) -> Location {
  @sector_in(@zone_at(cylinder), cylinder, head * @track_size(cylinder))
}

// The sector that passes the head `steps` after this one.
pub fn SparseDisk.sector_ahead(self, location: Location, steps: Int) -> Location {
  Location { ..location, sector: (location.sector + steps) % @track_size(location.cylinder) }
}

fn SparseDisk.zone_at(self, cylinder: Int) -> read PlacedZone {
  @zones.last_where(placed => placed.first_cylinder <= cylinder) else panic("no such cylinder")
}

fn SparseDisk.locate_slot(self, slot: Int) -> Location {
  placed = @zones.last_where(each_zone => each_zone.first_slot <= slot) else panic("no such slot")
  slots_in = slot - placed.first_slot
  @sector_in(placed, placed.first_cylinder + slots_in / placed.room, slots_in % placed.room)
}

// Returns none for a spare.
fn SparseDisk.slot_at(self, location: Location) -> Int? {
  placed = @zone_at(location.cylinder)
  size = placed.zone.sectors_per_track
  track_start = @sector_in(placed, location.cylinder, location.head * size).sector
  position = location.head * size + (location.sector - track_start).floor_mod(size)
  if position >= placed.room { return none }
  placed.first_slot + (location.cylinder - placed.first_cylinder) * placed.room + position
}

// `position` counts a cylinder's sectors in the order that they're used.
fn SparseDisk.sector_in(self, placed: PlacedZone, cylinder: Int, position: Int) -> Location {
  size = placed.zone.sectors_per_track
  head = position / size
  if placed.room == 0 { return Location { cylinder, head, sector: position % size } }
  per_head = i128(@sector_after(size, @head_switch_ns()))
  last_head = (placed.room - 1) / size
  per_cylinder = placed.room + last_head * per_head + @sector_after(size, @move_ns(1, last_head, 0))
  start = placed.first_sector + (cylinder - placed.first_cylinder) * per_cylinder + head * per_head
  Location { cylinder, head, sector: Int((start + position) % size) }
}

// The first sector that begins no sooner than `time_ns`.
fn SparseDisk.sector_after(self, track_size: Int, time_ns: i128) -> Int {
  Int((time_ns * track_size + @turn_ns() - 1) / @turn_ns() % track_size)
}

fn SparseDisk.turn_ns(self) -> Int { 60_000_000_000 / @geometry.mechanics.rpm }

fn SparseDisk.head_switch_ns(self) -> Int { @geometry.mechanics.head_switch.micros() * 1000 }

fn SparseDisk.move_ns(self, distance: Int, from_head: Int, to_head: Int) -> Int {
  if from_head == to_head { return @seek_ns(distance) }
  if distance == 0 { @head_switch_ns() } else { max(@seek_ns(distance), @head_switch_ns()) }
}

fn SparseDisk.seek_ns(self, distance: Int) -> Int {
  shortest = @geometry.mechanics.adjacent_seek.micros() * 1000
  spread = @geometry.mechanics.full_seek.micros() * 1000 - shortest
  if distance <= 1 { return distance * shortest }
  share = (F64(distance - 1) / F64(@cylinder_count - 2)).sqrt()
  shortest + min((F64(spread) * share).to_int() else panic("a seek's time is finite"), spread)
}
