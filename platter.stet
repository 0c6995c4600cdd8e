// Translates block numbers to cylinders, heads and sectors on an invented zoned disk, and back.

pub module

import ./core/geometry as shape
import ./core/layout { Layout }
import ./core/motion { Motion }
import ./core/slips { Slips }

pub type Geometry = shape.Geometry
pub type Zone = shape.Zone
pub type Mechanics = shape.Mechanics
pub type Location = shape.Location
pub type GeometryError = shape.GeometryError

// What a sector is used for.
pub type Contents = block(Int) | free_spare | factory_defect

// A defect was given at a sector that the disk doesn't have.
pub data NotOnDisk { location: Location }

NotOnDisk is Shown {
  fn text(self) -> Text { "the disk has no {@location}" }
}

// Blocks are numbered from 0 to `block_count - 1`.
pub type Disk {
  pub readonly block_count: Size,
  layout: Layout,
  slips: Slips,
  used_spares: Map<Int, Contents>,
}

// The defects can be in any order, and repeats count once. Each costs the disk a block or a spare.
pub fn Disk.new(geometry: Geometry, factory_defects: [Location] = []) -> Disk
    fails GeometryError | NotOnDisk {
  shape.validate(geometry)
  layout = Layout(geometry, Motion(geometry))
  var slipped = List<Size>(), used_spares = Map<Int, Contents>()
  for location in factory_defects {
    place = layout.place_at(location) else fail NotOnDisk { location }
    match place {
      :slot(slot) => slipped.push(slot)
      :spare(spare) => used_spares[spare] = :factory_defect
    }
  }

  slips = Slips(slipped)
  Disk { block_count: layout.slot_count - slips.count(), layout, slips, used_spares }
}

// Returns where a block lies, or none if the disk has no such block.
pub fn Disk.locate(self, block: Int) -> Location? {
  if not (0 <= block < @block_count) { return none }
  @layout.locate_slot(@slips.slot_of(block))
}

// Returns the block that a sector holds, or none if it holds none or isn't on the disk.
pub fn Disk.block_at(self, location: Location) -> Int? {
  if @contents(location) is some(:block(block)) { block } else { none }
}

// Returns what a sector is used for, or none if it isn't on the disk.
pub fn Disk.contents(self, location: Location) -> Contents? {
  match try @layout.place_at(location) {
    :slot(slot) => if @slips.block_in(slot) is some(block) {
      :block(block)
    } else {
      :factory_defect
    }
    :spare(spare) => @used_spares.get(spare) else :free_spare
  }
}
