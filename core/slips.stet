// Slides the numbering of blocks past the slots that have factory defects.

import ./ranks { Ranks }

// For each slipped slot, `next_blocks` has the first block that lies after it.
pub type Slips { slots: Ranks, next_blocks: Ranks }
  claim @next_blocks.values.size == @slots.values.size
  claim every index, slot in @slots.values { @next_blocks.values[index] == slot - index }

// The slots can be in any order, and repeats count once.
pub fn Slips.new(take slots: List<Size>) -> Slips {
  claim every slot: Size { result.slots.values.has(slot) == (old slots).has(slot) }

  slots.sort_by_int(slot => slot)
  slots.dedup()
  next_blocks = List<Size>.filled_by(slots.size, index => slots[index] - index)
  Slips { slots: Ranks(slots), next_blocks: Ranks(next_blocks) }
}

pub fn Slips.count(self) -> Size { @slots.values.size }

pub fn Slips.slot_of(self, block: Size) -> Int {
  claim not @slots.values.any(slot => slot == result)

  block + @next_blocks.count_at_most(block)
}

// Returns none if the slot is slipped.
pub fn Slips.block_in(self, slot: Size) -> Int? {
  claim (result is none) == @slots.values.has(slot)

  passed = @slots.count_at_most(slot)
  if passed > 0 and @slots.values[passed - 1] == slot { none } else { slot - passed }
}

// The first block after this one that has a slipped slot just before it.
pub fn Slips.next_break(self, block: Size) -> Size? {
  @next_blocks.values.get(@next_blocks.count_at_most(block))
}

// Each block has a slot of its own, and the blocks are in order.
pub proof fn blocks_translate_back(slips: Slips, block: Size, later: Size) {
  require block < later, slips.slot_of(block) <= 1 << 56
  claim slips.block_in(slips.slot_of(block)) == block
  claim slips.slot_of(block) < slips.slot_of(later)
}

// No healthy slot is passed over.
pub proof fn slots_translate_back(slips: Slips, slot: Size) {
  claim if slips.block_in(slot) is some(block) { block >= 0 and slips.slot_of(block) == slot }
}
