// Translates block numbers to cylinders, heads and sectors on an invented zoned disk, and back.

pub module

import ./core/band { Extent }
import ./core/blocks { Blocks }
import ./core/geometry as shape
import ./core/layout { Layout, Place }
import ./core/motion { Motion }
import ./core/spares as pool { Spares }
import ./core/transfer as timing

pub type Geometry = shape.Geometry
pub type Zone = shape.Zone
pub type Mechanics = shape.Mechanics
pub type Location = shape.Location
pub type GeometryError = shape.GeometryError
pub type Contents = pool.Contents
pub type Arm = timing.Arm
pub type Transfer = timing.Transfer
pub type TransferError = timing.TransferError

// What a new defect changed. It moves a block, or retires a spare that was free.
pub type Repair = moved(Move) | spare_retired | already_defective
pub data Move { block: Int, to: Location }

// A defect was given at a sector that the disk doesn't have.
pub data NotOnDisk { location: Location }

NotOnDisk is Shown {
  fn text(self) -> Text { "the disk has no {@location}" }
}

// A block's sector failed, and there was nowhere to move it.
pub data NoFreeSpare { block: Int }

NoFreeSpare is Shown {
  fn text(self) -> Text { "no spare is left for block {@block}" }
}

// Blocks are numbered from 0 to `block_count - 1`. A block's *home* is the slot where it was first
// laid out. It's there unless it has moved, and then its home is a grown defect.
pub type Disk {
  pub readonly block_count: Size,
  motion: Motion,
  layout: Layout,
  blocks: Blocks,
  spares: Spares,
}

// The defects can be in any order, and repeats count once. Each costs the disk a block or a spare.
pub fn Disk.new(geometry: Geometry, factory_defects: [Location] = []) -> Disk
    fails GeometryError | NotOnDisk {
  shape.validate(geometry)
  motion = Motion(geometry)
  layout = Layout(geometry, motion)
  var slipped = List<Int>(), spares = Spares(layout)
  for location in factory_defects {
    place = layout.place_at(location) else fail NotOnDisk { location }
    match place {
      :slot(slot) => slipped.push(slot)
      :spare(spare) => spares.set(spare, :factory_defect)
    }
  }

  blocks = Blocks(slipped, layout.slot_count, layout.spare_count)
  Disk { block_count: blocks.count, motion, layout, blocks, spares }
}

// Returns where a block lies, or none if the disk has no such block.
pub simd fn Disk.locate(self, block: Int) -> Location? {
  claim (result is not none) == (0 <= block < @block_count)
  tested claim if result is some(location) { @block_at(location) == block }

  if not (0 <= block < @block_count) { return none }
  if @blocks.index.count_if_plain(block, 0) is some(slipped) {
    return @layout.locate_slot(block, slipped)
  }

  @search_for_block(block)
}

fn Disk.search_for_block(self, block: Size) -> Location {
  if @blocks.spare_of(block) is some(spare) { @layout.locate_spare(spare) } else { @home(block) }
}

fn Disk.home(self, block: Size) -> Location { @layout.locate_slot(@blocks.home_of(block), 0) }

// Returns the block that a sector holds, or none if it holds none or isn't on the disk.
pub simd fn Disk.block_at(self, location: Location) -> Int? {
  if @contents(location) is some(:block(block)) { block } else { none }
}

// Returns what a sector is used for, or none if it isn't on the disk.
pub inline fn Disk.contents(self, location: Location) -> Contents? {
  @contents_of(try @layout.place_at(location))
}

inline fn Disk.contents_of(self, place: Place) -> Contents {
  if place is :slot(slot) and @blocks.index.block_if_plain(slot) is some(block) {
    return :block(block)
  }

  @search_for_contents(place)
}

fn Disk.search_for_contents(self, place: Place) -> Contents {
  match place {
    :slot(slot) => {
      block = @blocks.at_home_in(slot) else return :factory_defect
      if @blocks.spare_of(block) is not none { :grown_defect } else { :block(block) }
    }
    :spare(spare) => @spares.contents(spare)
  }
}

pub fn Disk.free_spare_count(self) -> Int { @layout.spare_count - @spares.taken_count() }

// Records that a sector has failed. If it held a block, that moves to the first free spare on the
// cylinder nearest its home, or the outer one if two are equally near.
pub fn Disk.add_defect(edit self, location: Location) -> Repair fails NotOnDisk | NoFreeSpare {
  claim if fails { identical(self, old self) }
  claim @block_count == old @block_count
  tested claim every block: Int {
    @locate(block) == (old self).locate(block) or (old self).block_at(location) == block
  }

  claim if succeeds and (old self).block_at(location) is some(block) {
    result is :moved(move) and move.block == block
  }

  tested claim if succeeds { @contents(location) is some(:factory_defect | :grown_defect) }
  tested claim if succeeds and result is :moved(move) {
    @locate(move.block) == move.to and (old self).contents(move.to) == :free_spare
  }

  place = @layout.place_at(location) else fail NotOnDisk { location }
  repair: Repair = match @contents_of(place) {
    :factory_defect | :grown_defect => return :already_defective
    :free_spare => :spare_retired
    :block(block) => :moved(@move_to_spare(block))
  }

  if place is :spare(spare) { @spares.set(spare, :grown_defect) }
  repair
}

fn Disk.move_to_spare(edit self, block: Size) -> Move fails NoFreeSpare {
  spare = @spares.nearest_free(@layout, @home(block).cylinder) else fail NoFreeSpare { block }
  to = @layout.locate_spare(spare)
  @spares.set(spare, :block(block))
  @blocks.move(block, spare)
  Move { block, to }
}

// Estimates how long it takes to read or write `count` blocks in order, starting from `arm`. The
// work grows with the zones and defects that it crosses, and not with `count`.
pub simd fn Disk.transfer(self, arm: Arm, first_block: Int, count: Int) -> Transfer
    fails TransferError {
  if first_block < 0 or count < 0 or count > @block_count - first_block { fail :blocks_not_on_disk }
  if not @layout.has_track(arm.cylinder, arm.head) { fail :arm_not_on_disk }
  if arm.time_ns < 0 { fail :time_out_of_range }

  // Nearly every transfer is a single extent.
  if count > 0 and @blocks.index.count_if_plain(first_block, count - 1) is some(slipped) {
    extent = @layout.slot_extent(first_block, slipped, count)
    if extent.count == count { return timing.pass_over(extent, arm, @motion) }
  }

  @transfer_by_extents(arm, first_block, first_block + count)
}

fn Disk.transfer_by_extents(self, arm: Arm, first_block: Size, end_block: Size) -> Transfer
    fails TransferError {
  var whole = Transfer { end: arm }, block = first_block
  while block < end_block {
    decreases end_block - block

    extent = @extent(block, end_block)
    part = timing.pass_over(extent, whole.end, @motion)
    whole = if block == first_block {
      part
    } else {
      Transfer { ..whole, media_ns: whole.media_ns + part.total_ns(), end: part.end }
    }

    block += extent.count
  }

  whole
}

// The blocks from `block` on that lie one after another, stopping before `end_block`.
fn Disk.extent(self, block: Size, end_block: Size) -> Extent {
  stretch = @blocks.stretch(block, end_block)
  match stretch.place {
    :slot(slot) => @layout.slot_extent(slot, 0, stretch.count)
    :spare(spare) => @layout.sector_extent(@layout.locate_spare(spare))
  }
}
