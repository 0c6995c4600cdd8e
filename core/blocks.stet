// Which slot is each block's home, and which spare holds it if it has moved.
//
// `slips` and `moved` have the whole truth, and are only asked what `index` can't tell.

must not panic

import ./breaks as slipping { home, is_slipped }
import ./index { Index }
import ./layout { Place }
import ./packed_map { PackedMap }
import ./slips { Slips }

pub type Blocks {
  pub readonly count: Size,
  pub readonly index: Index,
  slips: Slips,
  moved: PackedMap,  // From a block to its spare.
  pub readonly spare_count: ProofOnly<Size>,
}
  claim @count == @slips.slot_count - @slips.count and @moved.has_room_for(@count, @spare_count)
  claim @index.breaks == @slips.breaks and @index.largest() == @slips.slot_count
  claim every block: Int {
    if @moved.at(block) is some(spare) {
      0 <= block < @count and 0 <= spare < @spare_count and @index.marked.has(block)
    }
  }

// Consecutive blocks in consecutive slots, from `place` on, or just one block that's in a spare.
// Unlike a caller's Run, they go on past the end of a track.
pub data PlacedBlocks { place: Place, count: Size }

pub spec fn Blocks.slot_count(self) -> Int { @slips.slot_count }

pub spec fn Blocks.breaks(self) -> [Int] { @slips.breaks }

pub spec fn Blocks.moved_to(self, block: Int) -> Int? { @moved.at(block) }

// The slipped slots can be in any order, and repeats count once.
pub fn Blocks.new(take slipped: List<Int>, slot_count: Size, spare_count: Size) -> Blocks {
  proved require every slot in slipped { 0 <= slot < slot_count }
  claim result.slot_count() == slot_count and result.spare_count == spare_count
  claim every slot: Int { is_slipped(result.breaks(), slot) == (old slipped).has(slot) }
  claim every block: Int { result.moved_to(block) is none }

  breaks = slipping.breaks_of(slipped, proof_only(slot_count))
  count = slot_count - breaks.size
  Blocks {
    count,
    index: Index(breaks, slot_count, wanted_marks: 0),
    slips: Slips(breaks, slot_count),
    moved: PackedMap(count, spare_count),
    spare_count: proof_only(spare_count),
  }
}

pub fn Blocks.home_of(self, block: Size) -> Int {
  proved require block < @count
  claim result == home(@breaks(), block) and block <= result < @slot_count()

  if @index.count(block, block) is some(count) { block + count } else { @slips.slot_of(block) }
}

// The block whose home is a slot, or none if the slot is slipped.
pub fn Blocks.at_home_in(self, slot: Size) -> Int? {
  proved require slot < @slot_count()
  claim if result is none { is_slipped(@breaks(), slot) }
  claim if result is some(block) { home(@breaks(), block) == slot and 0 <= block < @count }

  @index.block_in(slot) else @slips.block_in(slot)
}

pub fn Blocks.spare_of(self, block: Size) -> Int? {
  proved require block < @count
  claim result == @moved_to(block)

  if @index.may_have_moved(block, block) { @moved.get(block) } else { none }
}

// As many blocks as lie together from `block` on, stopping before `end_block`.
pub fn Blocks.placed_from(self, block: Size, end_block: Size) -> PlacedBlocks {
  proved require block < end_block <= @count
  claim 0 < result.count <= end_block - block
  claim if result.place is :spare(spare) { @moved_to(block) == spare and result.count == 1 }
  claim if result.place is :slot(slot) {
    slot + result.count <= @slot_count() and every other in block..block + result.count {
      @moved_to(other) is none and home(@breaks(), other) == slot + (other - block)
    }
  }

  claim if result.place is :slot(slot) and block + result.count < end_block {
    @moved_to(block + result.count) is not none
      or home(@breaks(), block + result.count) != slot + result.count
  }

  (count, next_break) = if @index.count(block, end_block - 1) is some(same_count) {
    (same_count, end_block)
  } else {
    count_here = @home_of(block) - block
    (count_here, @slips.next_break(block, count_here, end_block))
  }

  var end = next_break
  if @index.may_have_moved(block, end - 1) and @moved.first_in(block, end) is some(moved) {
    if moved.key == block { return PlacedBlocks { place: :spare(moved.value), count: 1 } }
    end = moved.key
  }

  PlacedBlocks { place: :slot(block + count), count: end - block }
}

pub fn Blocks.move(edit self, block: Size, spare: Size) {
  proved require block < @count and spare < @spare_count
  claim @count == old @count and @spare_count == old @spare_count
  claim @breaks() == (old self).breaks() and @slot_count() == (old self).slot_count()
  claim every other: Int {
    @moved_to(other) == if other == block { some(spare) } else { (old self).moved_to(other) }
  }

  @moved.put(block, spare)
  @index.mark_moved(block)
  if @index.is_crowded() { @index = larger_index(@slips, @count + @slips.count, @moved) }
}

fn larger_index(slips: Slips, slot_count: Size, moved: PackedMap) -> Index {
  proved require slot_count == slips.slot_count
  proved require every block: Int { moved.at(block) is none or 0 <= block < slot_count }
  claim result.breaks == slips.breaks and result.largest() == slot_count
  claim every block: Int { moved.at(block) is none or result.marked.has(block) }

  var index = Index(slips.unpack(), slot_count, wanted_marks: 2 * moved.size())
  for block in moved.keys() { index.mark_moved(block) }

  index
}
