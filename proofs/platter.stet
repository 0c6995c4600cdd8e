// The lemmas behind platter.stet's claims.

part of platter

// True if the tables put a block in this sector.
spec fn Disk.lies_at(self, block: Int, location: Location) -> Bool {
  0 <= block < @block_count and match @blocks.moved_to(block) {
    some(spare) => @layout.spare_at(location) == spare
    none => @layout.slot_at(location) == slipping.home(@blocks.breaks(), block)
  }
}

spec fn Disk.is_use_after_move(
  self,
  before: Disk,
  location: Location,
  block: Size,
  from: Location,
  to: Location,
) -> Bool {
  if location == from { return @use_of(location) == :grown_defect }
  if location == to { return @use_of(location) == :block(block) }
  @use_of(location) == before.use_of(location)
}

proof fn block_is_where_tables_say(disk: Disk, block: Int, location: Location) {
  claim (disk.use_of(location) is some(:block(held)) and held == block)
    == disk.lies_at(block, location)

  unfold disk.use_of(location)
}

proof fn blocks_are_on_disk(disk: Disk, block: Int) {
  claim every location: Location {
    if disk.use_of(location) is some(:block(held)) and held == block {
      0 <= block < disk.block_count
    }
  }
}

proof fn block_has_one_sector(disk: Disk, block: Size, location: Location) {
  require disk.lies_at(block, location)
  claim disk.use_of(location) == :block(block)

  claim every other: Location { other == location or disk.use_of(other) != :block(block) } by {
    block_is_where_tables_say(disk, block, other)
    laying.places_are_in_order(disk.layout, location, other)
  }
}

proof fn free_spares_are_sectors(disk: Disk) {
  claim (every spare in 0..disk.layout.spare_count { disk.spares.use_of(spare) != :free_spare })
    == every location: Location { disk.use_of(location) != :free_spare }

  prove every location: Location {
    (disk.use_of(location) == :free_spare) == disk.spares.is_free_at(disk.layout, location)
      and (if disk.layout.spare_at(location) is some(spare) {
        0 <= spare < disk.layout.spare_count
      })
  } by {
    laying.places_are_on_disk(disk.layout, location)
  }

  prove every spare in 0..disk.layout.spare_count {
    any location: Location { disk.layout.spare_at(location) == spare }
  } by {
    prove disk.layout.spare_at(disk.layout.locate_spare(spare)) == spare
  }
}

// While a disk is being laid out, these say which factory defects it has been told of.
spec fn is_recorded(layout: Layout, slipped: [Int], spares: Spares, location: Location) -> Bool {
  if layout.slot_at(location) is some(slot) { return slipped.has(slot) }
  layout.spare_at(location) is some(spare) and spares.use_of(spare) == :factory_defect
}

spec fn are_recorded(layout: Layout, slipped: [Int], spares: Spares, defects: [Location]) -> Bool {
  every location: Location {
    is_recorded(layout, slipped, spares, location) == defects.has(location)
  }
}

spec fn is_new_use(disk: Disk, location: Location, is_defect: Bool) -> Bool {
  if not disk.layout.has(location) { return disk.use_of(location) is none }
  if is_defect { return disk.use_of(location) == :factory_defect }
  if disk.is_spare(location) { return disk.use_of(location) == :free_spare }
  disk.use_of(location) is some(:block(_))
}

proof fn new_disk_has_its_defects(disk: Disk, slipped: [Int], location: Location) {
  require every slot: Int {
    slipping.is_slipped(disk.blocks.breaks(), slot) == slipped.has(slot)
  }

  require every block: Int { disk.blocks.moved_to(block) is none }
  require every spare: Int { disk.spares.use_of(spare) is :free_spare | :factory_defect }
  claim is_new_use(disk, location, is_recorded(disk.layout, slipped, disk.spares, location))

  unfold disk.use_of(location)
  laying.places_are_on_disk(disk.layout, location)
}
