// What it means to slide the numbering of blocks past the slots that have factory defects.
//
// Each slipped slot has a *break*, which is the first block that lies after it. A block's *home* is
// the slot at its number plus the count of breaks up to it. Slips and Index both claim to give the
// answers that are defined here.

must not panic

import sorted/numbers

// The slots can be in any order, and repeats count once.
pub fn breaks_of(take slots: List<Int>, slot_count: ProofOnly<Size>) -> List<Int> {
  proved require every slot in slots { 0 <= slot < slot_count }
  claim are_breaks(result, slot_count)
  claim every slot: Int { is_slipped(result, slot) == (old slots).has(slot) }

  numbers.sort_ints(edit slots)
  slots.dedup()
  spec distinct = slots
  prove every slot: Int { distinct.has(slot) == (old slots).has(slot) }
  prove every slot in distinct { 0 <= slot < slot_count }
  proof slots_are_spread(distinct, slot_count)
  for index, edit slot in slots { slot -= index }

  prove every at in 0..slots.size { slots[at] + at == distinct[at] }
  slots
}

proof fn slots_are_spread(slots: [Int], slot_count: Int) {
  require 0 <= slot_count, every slot in slots { 0 <= slot < slot_count }
  require every at in 1..slots.size { slots[at - 1] < slots[at] }
  claim slots.size <= slot_count
  claim every later in 0..slots.size {
    every at in 0..later { slots[at] - at <= slots[later] - later }
  }

  claim every at in 0..slots.size { 0 <= slots[at] - at <= slot_count - slots.size }
}

pub spec fn are_breaks(breaks: [Int], slot_count: Int) -> Bool {
  breaks.size <= min(slot_count, 1 << 48)
    and (every block in breaks { 0 <= block <= slot_count - breaks.size })
    and is_in_order(breaks)
}

pub spec fn is_in_order(breaks: [Int]) -> Bool {
  every later in 0..breaks.size {
    every at in 0..later { breaks[at] <= breaks[later] }
  }
}

pub spec fn is_slipped(breaks: [Int], slot: Int) -> Bool {
  any at in 0..breaks.size { breaks[at] + at == slot }
}

// The count of breaks up to a block.
pub spec fn passed(breaks: [Int], block: Int) -> Int {
  opaque

  claim 0 <= result <= breaks.size
  claim if result > 0 { breaks[result - 1] <= block }
  claim if result < breaks.size { block < breaks[result] }

  breaks.find_where(later => later > block) else breaks.size
}

pub spec fn home(breaks: [Int], block: Int) -> Int { block + passed(breaks, block) }

// The block whose home is a slot, unless that's slipped.
pub spec fn block_with_home(breaks: [Int], slot: Int) -> Int? {
  opaque

  claim if result is some(block) { slot - breaks.size <= block <= slot }

  if is_slipped(breaks, slot) { none } else { slot - slipped_before(breaks, slot, breaks.size) }
}

// It only counts those of the first `count` breaks.
spec fn slipped_before(breaks: [Int], slot: Int, count: Int) -> Int {
  require 0 <= count <= breaks.size
  claim 0 <= result <= count
  claim result == 0 or breaks[result - 1] + (result - 1) < slot
  claim result == count or slot <= breaks[result] + result

  if count == 0 or breaks[count - 1] + (count - 1) < slot { return count }
  slipped_before(breaks, slot, count - 1)
}

pub proof fn homes_are_in_order(breaks: [Int], block: Int, other: Int) {
  require is_in_order(breaks)
  claim if block <= other { passed(breaks, block) <= passed(breaks, other) }
  claim if other <= block { passed(breaks, other) <= passed(breaks, block) }
}

// Every slot is either slipped or the home of just one block.
pub proof fn slipping_is_reversible(breaks: [Int], block: Int, slot: Int) {
  require is_in_order(breaks)
  claim (block_with_home(breaks, slot) is none) == is_slipped(breaks, slot)
  claim (block_with_home(breaks, slot) == block) == (home(breaks, block) == slot)
}
