// Translates block numbers to cylinders, heads and sectors on an invented zoned disk, and back.

pub module

part transfers, queries, tracks, proofs/platter, proofs/queries, proofs/tracks

// These cover core/ too. Its modules repeat the first, or `stet add` reports some of their guards.
must not panic
must terminate

import ./core/band { SectorSweep }
import ./core/blocks { Blocks }
import ./core/breaks as slipping
import ./core/geometry as shape
import ./core/layout as laying { Layout, Place }
import ./core/motion { Motion }
import ./core/spares as pool { Spare, Spares }
import ./core/transfer as timing

pub type Geometry = shape.Geometry
pub type Zone = shape.Zone
pub type Mechanics = shape.Mechanics
pub type Location = shape.Location
pub type GeometryError = shape.GeometryError
pub type Contents = pool.Contents
pub type Arm = timing.Arm
pub type Transfer = timing.Transfer
pub type TransferError = timing.TransferError

// What a new defect changed. It moves a block, or retires a spare that was free.
pub type Repair = moved(Move) | spare_retired | already_defective
pub data Move { block: Int, to: Location }

// A defect was given at a sector that the disk doesn't have.
pub data NotOnDisk { location: Location }

NotOnDisk is Shown {
  fn text(self) -> Text { "the disk has no {@location}" }
}

// A block's sector failed, and there was nowhere to move it.
pub data NoFreeSpare { block: Int }

NoFreeSpare is Shown {
  fn text(self) -> Text { "no spare is left for block {@block}" }
}

// Blocks are numbered from 0 to `block_count - 1`. A block's *home* is the slot where it was first
// laid out. It's there unless it has moved, and then its home is a grown defect.
pub type Disk {
  pub readonly block_count: Size,
  motion: Motion,
  layout: Layout,
  blocks: Blocks,
  spares: Spares,
}
  claim @block_count == @blocks.count and @blocks.slot_count() == @layout.slot_count
  claim @blocks.spare_count == @layout.spare_count
  claim @spares.count == @layout.spare_count and @spares.slot_count == @layout.slot_count

  // A block has moved to a spare just if that spare holds it.
  claim every block: Int {
    if @blocks.moved_to(block) is some(spare) { @spares.use_of(spare) == :block(block) }
  }
  claim every spare: Int {
    if @spares.use_of(spare) is :block(block) { @blocks.moved_to(block) == spare }
  }

  // No call changes the capacity, or makes a defect healthy again.
  claim every pub method {
    @block_count == old @block_count and every location: Location {
      if (old self).use_of(location) is some(:factory_defect | :grown_defect) {
        @use_of(location) == (old self).use_of(location)
      }
    }
  }

// What a sector is used for, by the tables alone and with no shortcuts. `contents` is proved to
// return this, so a claim about it is also one about what a caller sees.
pub spec fn Disk.use_of(self, location: Location) -> Contents? {
  opaque
  if @layout.slot_at(location) is some(slot) and 0 <= slot < @layout.slot_count {
    return @use_of_slot(slot)
  }

  @spares.use_of(try @layout.spare_at(location))
}

spec fn Disk.use_of_slot(self, slot: Size) -> Contents {
  block = slipping.block_with_home(@blocks.breaks(), slot) else return :factory_defect
  if @blocks.moved_to(block) is none { :block(block) } else { :grown_defect }
}

// True if a sector is one of the last of its cylinder, which are kept as spares.
pub spec fn Disk.is_spare(self, location: Location) -> Bool {
  @layout.spare_at(location) is not none
}

// The order in which sectors are used: by cylinder, then by head, and then around the track.
pub spec fn Disk.comes_before(self, a: Location, b: Location) -> Bool { @layout.comes_before(a, b) }

// True if two disks have the same sectors and blocks, and each block has the same home on both.
spec fn Disk.has_same_homes(self, other: Disk) -> Bool {
  @block_count == other.block_count
    and identical(@layout, other.layout)
    and @blocks.breaks() == other.blocks.breaks()
}

// The defects can be in any order, and repeats count once. Each costs the disk a block or a spare.
pub fn Disk.new(geometry: Geometry, factory_defects: [Location] = []) -> Disk
    fails GeometryError | NotOnDisk {
  // It accepts every valid geometry, with any defects that are on it.
  claim succeeds
    == (shape.is_valid(geometry) and every defect in factory_defects {
      shape.has_sector(geometry.zones, geometry.heads, defect)
    })

  // It has just the geometry's sectors. Each one that isn't a given defect is a free spare, or else
  // holds a block.
  claim if succeeds {
    every location: Location {
      if not shape.has_sector(geometry.zones, geometry.heads, location) {
        result.use_of(location) is none
      } else if factory_defects.has(location) {
        result.use_of(location) == :factory_defect
      } else if result.is_spare(location) {
        result.use_of(location) == :free_spare
      } else {
        result.use_of(location) is some(:block(_))
      }
    }
  }

  // Every block starts at its home.
  claim if succeeds {
    every block in 0..result.block_count { result.locate(block) == result.home(block) }
  }

  shape.validate(geometry)
  motion = Motion(geometry)
  layout = Layout(geometry, motion)
  prove every location: Location {
    layout.has(location) == shape.has_sector(geometry.zones, geometry.heads, location)
  } by {
    laying.sectors_are_the_geometrys(layout, location)
  }

  var slipped = List<Int>(), spares = Spares(layout)
  for done, location in factory_defects {
    invariant every spare: Int { spares.use_of(spare) is :free_spare | :factory_defect }
    invariant are_recorded(layout, slipped, spares, factory_defects[..done])

    place = layout.place_at(location) else fail NotOnDisk { location }
    proof laying.places_are_on_disk(layout, location)
    spec earlier_slipped = slipped
    spec earlier_spares = spares
    match place {
      :slot(slot) => slipped.push(slot)
      :spare(spare) => spares.set(spare, :factory_defect)
    }

    prove every other: Location {
      is_recorded(layout, slipped, spares, other)
        == (other == location or is_recorded(layout, earlier_slipped, earlier_spares, other))
    } by {
      laying.places_are_in_order(layout, location, other)
      laying.places_are_on_disk(layout, other)
    }
  }

  spec all_slipped = slipped
  blocks = Blocks(slipped, layout.slot_count, layout.spare_count)
  disk = Disk { block_count: blocks.count, motion, layout, blocks, spares }
  prove every location: Location { is_new_use(disk, location, factory_defects.has(location)) } by {
    new_disk_has_its_defects(disk, all_slipped, location)
  }

  prove every block in 0..disk.block_count { disk.use_of(disk.home(block)) == :block(block) } by {
    block_is_where_tables_say(disk, block, disk.home(block))
  }

  disk
}

// `locate`, `block_at` and `transfer` are `simd` so that each has a copy for AVX2, with the index's
// lookup inlined in it. That compares 16 cells in one instruction (see `Line.count`), and has
// quicker multiplications and bit counts. The price is a note in an importer's build, about guards
// that are proved never to fail. Without `simd` the note goes, but `locate` is about 4% slower on a
// disk that has defects. With it on `Line.count` alone, that's no longer inlined, and is slower
// still.

// Returns where a block lies, or none if the disk has no such block.
pub simd fn Disk.locate(self, block: Int) -> Location? {
  // These two let other claims rely on a call's having an answer.
  claim never panics except ["deep recursion"]
  claim terminates
  claim (result is not none) == (0 <= block < @block_count)

  // Its sector is healthy, and translates back to it.
  claim if result is some(location) {
    @contents(location) == :block(block) and @block_at(location) == block
  }

  // No other sector holds it.
  claim every location: Location { (@use_of(location) == :block(block)) == (result == location) }

  proof blocks_are_on_disk(self, block)
  if not (0 <= block < @block_count) { return none }
  location = if @blocks.index.count_if_plain(block, 0) is some(slipped) {
    @layout.locate_slot(block, slipped)
  } else {
    @search_for_block(block)
  }

  proof block_has_one_sector(self, block, location)
  location
}

fn Disk.search_for_block(self, block: Size) -> Location {
  proved require block < @block_count
  claim @lies_at(block, result)

  if @blocks.spare_of(block) is some(spare) { @layout.locate_spare(spare) } else { @home(block) }
}

fn Disk.home(self, block: Size) -> Location {
  proved require block < @block_count
  claim never panics
  claim terminates
  claim @layout.slot_at(result) == slipping.home(@blocks.breaks(), block)

  @layout.locate_slot(@blocks.home_of(block), 0)
}

// Returns the block that a sector holds, or none if it holds none or isn't on the disk.
pub simd fn Disk.block_at(self, location: Location) -> Int? {
  claim never panics except ["deep recursion"]
  claim terminates
  claim if result is some(block) {
    @use_of(location) == :block(block)
  } else {
    @use_of(location) is not some(:block(_))
  }

  if @contents(location) is some(:block(block)) { block } else { none }
}

// Returns what a sector is used for, or none if it isn't on the disk.
pub inline fn Disk.contents(self, location: Location) -> Contents? {
  claim never panics except ["deep recursion"]
  claim terminates
  claim result == @use_of(location)

  proof laying.places_are_on_disk(@layout, location)
  @contents_of(try @layout.place_at(location))
}

inline fn Disk.contents_of(self, place: Place) -> Contents {
  proved require if place is :slot(slot) { slot < @layout.slot_count }
  claim result == match place {
    :slot(slot) => @use_of_slot(slot)
    :spare(spare) => @spares.use_of(spare)
  }

  if place is :slot(slot) and @blocks.index.block_if_plain(slot) is some(block) {
    return :block(block)
  }

  @search_for_contents(place)
}

fn Disk.search_for_contents(self, place: Place) -> Contents {
  proved require if place is :slot(slot) { slot < @layout.slot_count }
  claim result == match place {
    :slot(slot) => @use_of_slot(slot)
    :spare(spare) => @spares.use_of(spare)
  }

  match place {
    :slot(slot) => {
      found = @blocks.at_home_in(slot)
      proof slipping.slipping_is_reversible(@blocks.breaks(), found else 0, slot)
      block = found else return :factory_defect
      if @blocks.spare_of(block) is not none { :grown_defect } else { :block(block) }
    }
    :spare(spare) => @spares.contents(spare)
  }
}

pub fn Disk.free_spare_count(self) -> Int {
  claim result >= 0
  claim (result == 0) == every location: Location { @use_of(location) != :free_spare }

  proof free_spares_are_sectors(self)
  @layout.spare_count - @spares.taken_count()
}

// Records that a sector has failed. If it held a block, that moves to the first free spare on the
// cylinder nearest its home, or the outer one if two are equally near.
pub fn Disk.add_defect(edit self, location: Location) -> Repair fails NotOnDisk | NoFreeSpare {
  spec before = old self

  // It's refused just if it's off the disk, or if its block has nowhere to go.
  claim (fails NotOnDisk) == (before.use_of(location) is none)
  claim if fails NotOnDisk(error) { error.location == location }
  claim if fails NoFreeSpare(error) {
    before.block_at(location) == error.block
      and every other: Location { before.use_of(other) != :free_spare }
  }

  claim if fails { identical(self, before) }

  // It moves no other block, and changes no block's home.
  claim @has_same_homes(before)
  claim every block: Int {
    @locate(block) == before.locate(block) or before.block_at(location) == block
  }

  // It reports what the sector was used for.
  claim if succeeds {
    match result {
      :moved(move) => before.block_at(location) == move.block
      :spare_retired => before.use_of(location) == :free_spare
      :already_defective =>
        before.use_of(location) is some(:factory_defect | :grown_defect) and identical(self, before)
    }
  }

  // A new defect is recorded, which costs one spare. No other sector's use changes, except that of
  // the spare that gets the block.
  claim if succeeds and result is not :already_defective {
    @use_of(location) == :grown_defect and @free_spare_count() == before.free_spare_count() - 1
  }

  claim if succeeds {
    every other: Location {
      @use_of(other) == before.use_of(other)
        or other == location
        or (result is :moved(move) and other == move.to)
    }
  }

  // The block is at the place that's reported, which was the best of the free spares.
  claim if succeeds and result is :moved(move) {
    0 <= move.block < @block_count
      and @locate(move.block) == move.to
      and before.use_of(move.to) == :free_spare
      and every other: Location {
        if before.use_of(other) == :free_spare {
          pool.is_preferred(@layout, before.home(move.block).cylinder, move.to, other)
        }
      }
  }

  proof laying.places_are_on_disk(@layout, location)
  place = @layout.place_at(location) else fail NotOnDisk { location }
  repair: Repair = match @contents_of(place) {
    :factory_defect | :grown_defect => return :already_defective
    :free_spare => {
      :spare(spare) = place else never
      @retire(spare, proof_only(location))
      :spare_retired
    }
    :block(block) => {
      proof blocks_are_on_disk(self, block)
      spare = @best_spare(block) else fail NoFreeSpare { block }
      @move_to_spare(block, place, spare, proof_only(location))
      :moved(Move { block, to: spare.location })
    }
  }

  repair
}

fn Disk.best_spare(self, block: Size) -> Spare? {
  proved require block < @block_count
  claim if result is some(spare) {
    @layout.spare_at(spare.location) == spare.number and @use_of(spare.location) == :free_spare
  }

  claim every other: Location {
    if @use_of(other) == :free_spare {
      result is some(spare)
        and pool.is_preferred(@layout, @home(block).cylinder, spare.location, other)
    }
  }

  home = @home(block)
  prove every other: Location {
    (@use_of(other) == :free_spare) == @spares.is_free_at(@layout, other)
  } by {
    laying.places_are_on_disk(@layout, other)
  }

  @spares.nearest_free(@layout, home.cylinder)
}

fn Disk.retire(edit self, spare: Size, failed: ProofOnly<Location>) {
  spec before = old self
  proved require @layout.spare_at(failed) == spare and @use_of(failed) == :free_spare
  claim @has_same_homes(before) and @free_spare_count() == before.free_spare_count() - 1
  claim every other: Location {
    @use_of(other) == if other == failed { some(:grown_defect) } else { before.use_of(other) }
  }

  proof laying.places_are_on_disk(@layout, failed)
  @spares.set(spare, :grown_defect)
  prove every other: Location {
    @use_of(other) == if other == failed { some(:grown_defect) } else { before.use_of(other) }
  } by {
    laying.places_are_in_order(@layout, other, failed)
  }
}

fn Disk.move_to_spare(edit self, block: Size, from: Place, to: Spare, failed: ProofOnly<Location>) {
  spec before = old self
  proved require @layout.is_at(failed, from) and @use_of(failed) == :block(block)
  proved require @layout.spare_at(to.location) == to.number and @use_of(to.location) == :free_spare
  claim @has_same_homes(before) and @free_spare_count() == before.free_spare_count() - 1
  claim every other: Location {
    @is_use_after_move(before, other, block, failed, to.location)
  }

  proof block_is_where_tables_say(self, block, failed)
  proof laying.places_are_on_disk(@layout, failed)
  proof laying.places_are_on_disk(@layout, to.location)
  @spares.set(to.number, :block(block))
  if from is :spare(spare) { @spares.set(spare, :grown_defect) }
  @blocks.move(block, to.number)
  prove every other: Location {
    @is_use_after_move(before, other, block, failed, to.location)
  } by {
    laying.places_are_in_order(@layout, other, failed)
    laying.places_are_in_order(@layout, other, to.location)
    if @layout.slot_at(other) is some(slot) {
      slipping.slipping_is_reversible(@blocks.breaks(), block, slot)
    }
  }
}

// A sector that has a block is where that block is found.
pub proof fn sectors_translate_back(disk: Disk, location: Location) {
  claim if disk.block_at(location) is some(block) { disk.locate(block) == location }
}

// Whatever defects a disk has had, the blocks that aren't in spares lie in the order of their
// numbers.
pub proof fn blocks_are_in_order(disk: Disk, block: Int, later: Int) {
  require 0 <= block < later < disk.block_count
  claim if disk.locate(block) is some(first) and disk.locate(later) is some(second) {
    disk.is_spare(first) or disk.is_spare(second) or disk.comes_before(first, second)
  }

  if disk.locate(block) is some(first) and disk.locate(later) is some(second) {
    block_is_where_tables_say(disk, block, first)
    block_is_where_tables_say(disk, later, second)
    laying.places_are_in_order(disk.layout, first, second)
  }
}
