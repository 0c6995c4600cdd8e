// Translates block numbers to cylinders, heads and sectors on an invented zoned disk, and back.

pub module

import ./core/geometry as shape
import ./core/layout { Layout }
import ./core/motion { Motion }

pub type Geometry = shape.Geometry
pub type Zone = shape.Zone
pub type Mechanics = shape.Mechanics
pub type Location = shape.Location
pub type GeometryError = shape.GeometryError

// Blocks are numbered from 0 to `block_count - 1`.
pub type Disk { pub readonly block_count: Size, layout: Layout }

pub fn Disk.new(geometry: Geometry) -> Disk fails GeometryError {
  shape.validate(geometry)
  layout = Layout(geometry, Motion(geometry))
  Disk { block_count: layout.slot_count, layout }
}

// Returns where a block lies, or none if the disk has no such block.
pub fn Disk.locate(self, block: Int) -> Location? {
  if not (0 <= block < @block_count) { return none }
  @layout.locate_slot(block)
}

// Returns the block that a sector holds, or none if it holds none or isn't on the disk.
pub fn Disk.block_at(self, location: Location) -> Int? {
  match try @layout.place_at(location) {
    :slot(slot) => slot
    :spare(_) => none
  }
}
