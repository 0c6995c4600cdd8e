// The package's promises that take several calls to state. Callers don't need to import this.

must not panic

import ./platter { Disk, Geometry, GeometryError, Location, NotOnDisk }

// After any defects, a block has a sector that was never accepted as failed, that no other block
// has, and that translates back to it.
pub fn block_stays_healthy(
  geometry: Geometry,
  factory_defects: [Location],
  later_defects: [Location],
  block: Int,
  other_block: Int,
) -> Bool fails GeometryError | NotOnDisk {
  claim if succeeds { result }

  var disk = Disk(geometry, factory_defects), failed = copy factory_defects
  capacity = disk.block_count
  for defect in later_defects {
    invariant every location in failed {
      disk.use_of(location) is some(:factory_defect | :grown_defect)
    }

    _ = disk.add_defect(defect) catch _ { continue }
    failed.push(defect)
  }

  if not (0 <= block < capacity) { return true }
  location = disk.locate(block) else return false
  not failed.has(location)
    and disk.block_at(location) == block
    and (other_block == block or disk.locate(other_block) != location)
}

// On a new disk, a later block comes later, and neither is on a factory defect or a spare.
pub fn slipping_keeps_order(
  geometry: Geometry,
  factory_defects: [Location],
  block: Int,
  later_block: Int,
) -> ProofOnly<Bool> fails GeometryError | NotOnDisk {
  claim if succeeds { result }

  disk = Disk(geometry, factory_defects)
  if not (0 <= block < later_block < disk.block_count) { return proof_only(true) }
  first = disk.locate(block) else return proof_only(false)
  second = disk.locate(later_block) else return proof_only(false)
  proof platter.blocks_are_in_order(disk, block, later_block)
  proof_only(
    disk.comes_before(first, second) and every location in [first, second] {
      not factory_defects.has(location) and not disk.is_spare(location)
    }
  )
}
