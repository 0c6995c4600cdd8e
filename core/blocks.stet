// Which slot is each block's home, and which spare holds it if it has moved.
//
// `slips` and `moved` have the whole truth, and are only asked what `index` can't tell.

import ./breaks as slipping
import ./index { Index }
import ./layout { Place }
import ./packed_map { PackedMap }
import ./slips { Slips }

pub type Blocks {
  pub readonly count: Size,
  pub readonly index: Index,
  slips: Slips,
  moved: PackedMap,  // From a block to its spare.
}

// Blocks that lie one after another, from a slot on, or just one that's in a spare.
pub data Stretch { place: Place, count: Size }

// The slipped slots can be in any order, and repeats count once.
pub fn Blocks.new(take slipped: List<Int>, slot_count: Size, spare_count: Size) -> Blocks {
  breaks = slipping.breaks_of(slipped, proof_only(slot_count))
  count = slot_count - breaks.size
  Blocks {
    count,
    index: Index(breaks, slot_count, mark_room: 0),
    slips: Slips(breaks, slot_count),
    moved: PackedMap(count, spare_count),
  }
}

pub fn Blocks.home_of(self, block: Size) -> Int {
  if @index.count(block, block) is some(passed) { block + passed } else { @slips.slot_of(block) }
}

// The block whose home is a slot, or none if the slot is slipped.
pub fn Blocks.at_home_in(self, slot: Size) -> Int? {
  @index.block_in(slot) else @slips.block_in(slot)
}

pub fn Blocks.spare_of(self, block: Size) -> Int? {
  if @index.may_have_moved(block, block) { @moved.get(block) } else { none }
}

// The longest stretch that starts with `block`, and stops before `end_block`.
pub fn Blocks.stretch(self, block: Size, end_block: Size) -> Stretch {
  require block < end_block

  (passed, next_break) = if @index.count(block, end_block - 1) is some(same_count) {
    (same_count, end_block)
  } else {
    count = @home_of(block) - block
    (count, @slips.next_break(block, count, end_block))
  }

  var end = next_break
  if @index.may_have_moved(block, end - 1) and @moved.first_in(block, end) is some(moved) {
    if moved.key == block { return Stretch { place: :spare(moved.value), count: 1 } }
    end = moved.key
  }

  Stretch { place: :slot(block + passed), count: end - block }
}

pub fn Blocks.move(edit self, block: Size, spare: Size) {
  @moved.put(block, spare)
  @index.mark_moved(block)
  if @index.is_crowded() {
    var larger = Index(@slips.unpack(), @count + @slips.count, mark_room: 2 * @moved.size())
    for moved in @moved.keys() { larger.mark_moved(moved) }
    @index = larger
  }
}
