// Makes the same changes to a disk and to a model of it, and compares the two.

import ../platter { Disk, Location, Move, NoFreeSpare, Repair }
import ./plain { PlainDisk }
import ./samples { Recipe }
import ./sparse { SparseDisk }

// The plain disk and the sparse one each have these, and share no code for them.
pub trait Model {
  add_defect(edit self, location: Location) -> Repair?
  add_track_defect(edit self, cylinder: Int, head: Int) -> List<Move> fails NoFreeSpare
}

pub PlainDisk is Model {
  fn add_defect(edit self, location: Location) -> Repair? { @add_defect(location) }

  fn add_track_defect(edit self, cylinder: Int, head: Int) -> List<Move> fails NoFreeSpare {
    @add_track_defect(cylinder, head)
  }
}

pub SparseDisk is Model {
  fn add_defect(edit self, location: Location) -> Repair? { @add_defect(location) }

  fn add_track_defect(edit self, cylinder: Int, head: Int) -> List<Move> fails NoFreeSpare {
    @add_track_defect(cylinder, head)
  }
}

// Turns any numbers into sectors of a recipe's disk.
pub fn picked_sectors(recipe: Recipe, picks: [u16]) -> List<Location> {
  flawless = PlainDisk(recipe.geometry())
  picks.map(number => flawless.pick(number))
}

// A recipe's disk and its model, with factory defects at the sectors that are picked.
pub fn plain_pair(recipe: Recipe, picks: [u16]) -> (Disk, PlainDisk) {
  defects = picked_sectors(recipe, picks)
  (Disk(recipe.geometry(), defects), PlainDisk(recipe.geometry(), defects))
}

// Returns the answer that both give, or none if both refuse it.
pub fn add_defect_to_both(edit disk: Disk, edit model: any Model, location: Location) -> Repair? {
  repair = model.add_defect(location) else {
    expect disk.add_defect(location) fails NoFreeSpare { .. }
    return none
  }

  expect disk.add_defect(location) == repair
  repair
}

// The whole of a sector's track fails.
pub fn add_track_defect_to_both(edit disk: Disk, edit model: any Model, location: Location) {
  Location { cylinder, head, .. } = location
  moves = model.add_track_defect(cylinder, head) catch refusal {
    expect disk.add_track_defect(cylinder, head) fails NoFreeSpare { block: refusal.block }
    return
  }

  expect disk.add_track_defect(cylinder, head) == moves
}

pub fn expect_same_map(disk: Disk, model: PlainDisk) {
  expect disk.block_count == model.blocks.size and disk.free_spare_count() == model.spares.size
  for block, location in model.blocks { expect disk.locate(block) == location }
  for location in model.sectors {
    expect disk.block_at(location) == model.blocks.find(location)
    expect disk.contents(location) == model.contents(location)
  }
}

pub fn expect_same_changes(disk: Disk, model: SparseDisk) {
  expect disk.block_count == model.block_count and disk.free_spare_count() == model.free_spare_count
  for location, contents in model.changed { expect disk.contents(location) == contents }
  for block, location in model.moved { expect disk.locate(block) == location }
}
