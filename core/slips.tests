import random
import ../tests/slots { any_reach, any_slot_near, any_slots }
import ./breaks { breaks_of }

test "blocks take the slots that are left, in order" (defects: List<u8>) {
  slips = Slips(breaks_of(defects.map(slot => Int(slot)), proof_only(300)), 300)
  var block = 0
  for slot in 0..300 {
    if defects.any(defect => Int(defect) == slot) {
      expect slips.block_in(slot) is none
    } else {
      expect slips.block_in(slot) == block and slips.slot_of(block) == slot
      block += 1
    }
  }

  expect slips.count == 300 - block
}

test "it agrees with a search of a sorted list, however the slots are bunched" (seed: u64) {
  var rng = random.new(seed)
  slot_count = rng.between(1, 1 << rng.between(0, 56))
  defects = any_slots(edit rng, slot_count)
  breaks = breaks_of(defects, proof_only(slot_count))
  slips = Slips(breaks, slot_count)
  slots = Set.of(defects).keys().sorted()
  block_count = slot_count - slots.size
  expect slips.count == slots.size and slips.unpack() == breaks
  for _ in 0..100 {
    reach = any_reach(edit rng, slot_count)
    slot = any_slot_near(edit rng, slots, reach, slot_count)
    passed = slots.partition_point(slipped => slipped < slot)
    if slots.get(passed) == slot {
      expect slips.block_in(slot) is none
      continue
    }

    block = slot - passed
    expect slips.block_in(slot) == block and slips.slot_of(block) == slot
    wanted = min(rng.between(1, reach), block_count - block)
    count = min(wanted, (slots.get(passed) else slot_count) - slot)
    expect slips.next_break(block, passed, block + wanted) == block + count
  }
}
